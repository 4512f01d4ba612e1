// The terms and the lemma behind `any_mix_is_accepted`.
part of offers

// Whether the stretch has a trip at each end, its trips are in order, and `due` is inside it.
spec fn surrounds(stretch: Span, crews: Crews, round: Round, due: Day) -> Bool {
  round.is_due(stretch.first)
    and not round.clashes(crews, stretch.first)
    and round.is_due(stretch.last)
    and not round.clashes(crews, stretch.last)
    and stretch.is_orderly(crews, round)
    and round.is_due(due)
    and stretch.first < due < stretch.last
}

// Whether the room is after every earlier pickup's trip in the stretch, and before every later
// one's.
spec fn fits(room: Room, stretch: Span, crews: Crews, round: Round, due: Day) -> Bool {
  every other in stretch.first..=stretch.last {
    every day: Day {
      if round.goes_out(crews, other, day) {
        (other >= due or day < room.first) and (other <= due or room.last < day)
      }
    }
  }
}

spec fn is_sound(crews: Crews, round: Round, offer: Offer) -> Bool {
  if offer.opening is :room(room) {
    room.first <= room.nearest <= room.last
      and crews.can_collect_on(room.nearest)
      and every stretch: Span {
        if surrounds(stretch, crews, round, offer.due) {
          fits(room, stretch, crews, round, offer.due)
        }
      }
  }
}

spec fn are_apart(offers: [Offer]) -> Bool {
  every j in 0..offers.size {
    every i in 0..j {
      if offers[i].opening is :room(above) and offers[j].opening is :room(below) {
        above.last < below.first
      }
    }
  }
}

spec fn are_sound(crews: Crews, round: Round, dues: [Day], offers: [Offer]) -> Bool {
  offers.size == dues.size
    and (every at, offer in offers { offer.due == dues[at] and is_sound(crews, round, offer) })
    and are_apart(offers)
}

// Each new trip fits among the old ones, and the new ones are in order among themselves.
proof fn answers_settle(
  crews: Crews,
  round: Round,
  span: Span,
  stretch: Span,
  dues: [Day],
  offers: [Offer],
  answered: Round,
) {
  require stretch.encloses(crews, round, span), stretch.is_orderly(crews, round)
  require stretch.waits_on(crews, round, dues)
  require are_sound(crews, round, dues, offers), takes_up(crews, round, offers, answered)

  claim stretch.encloses(crews, answered, span)
  claim stretch.waits_on(crews, answered, [])
  claim stretch.is_orderly(crews, answered)

  prove every offer in offers {
    surrounds(stretch, crews, round, offer.due) and round.is_undecided(crews, offer.due)
  }

  prove every due: Day {
    every day: Day {
      if answered.goes_out(crews, due, day) {
        round.goes_out(crews, due, day)
          or any offer in offers { offer.due == due and offer.allows(crews, day) }
      }
    }
  }

  prove every one in offers {
    every other in offers {
      if one.due < other.due and one.opening is :room(a) and other.opening is :room(b) {
        a.last < b.first
      }
    }
  }
}
