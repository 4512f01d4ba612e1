// The terms and the lemmas behind `offers_for` and `any_mix_is_accepted`.
part of offers

// Whether the stretch has a trip at each end, its trips are in order, and `due` is inside it.
spec fn surrounds(stretch: Span, crews: Crews, round: Round, due: Day) -> Bool {
  round.is_due(stretch.first)
    and not round.clashes(crews, stretch.first)
    and round.is_due(stretch.last)
    and not round.clashes(crews, stretch.last)
    and stretch.is_orderly(crews, round)
    and round.is_due(due)
    and stretch.first < due < stretch.last
}

// Whether the room is after every earlier pickup's trip in the stretch, and before every later
// one's.
spec fn fits(room: Room, stretch: Span, crews: Crews, round: Round, due: Day) -> Bool {
  every other in stretch.first..=stretch.last {
    every day: Day {
      if round.goes_out(crews, other, day) {
        (other >= due or day < room.first) and (other <= due or room.last < day)
      }
    }
  }
}

spec fn has_no_trip(crews: Crews, round: Round, due: Day) -> Bool {
  if round.is_due(due) {
    round.clashes(crews, due) and round.choices.get(due) is not some(:move(_))
  }
}

spec fn are_rising(days: [Day]) -> Bool {
  every j in 0..days.size {
    every i in 0..j { days[i] < days[j] }
  }
}

spec fn are_free_days(crews: Crews, round: Round, before: Day, after: Day, free: [Day]) -> Bool {
  are_rising(free)
    and (every day in free {
      before < day < after and crews.can_collect_on(day) and not round.extras.has(day)
    })
    and every day in before + 1..after {
      if crews.can_collect_on(day) and is_listable(day) { round.extras.has(day) or free.has(day) }
    }
}

// Whether the gap has a trip at each end and none inside it, and lists just its free days.
spec fn Gap.is_right(self, crews: Crews, round: Round) -> Bool {
  round.goes_out(crews, @due_before, @before)
    and round.goes_out(crews, @due_after, @after)
    and (every due in @due_before + 1..@due_after { has_no_trip(crews, round, due) })
    and are_free_days(crews, round, @before, @after, @free)
}

spec fn is_sound(crews: Crews, round: Round, offer: Offer) -> Bool {
  if offer.opening is :room(room) {
    room.first <= room.nearest <= room.last
      and crews.can_collect_on(room.nearest)
      and not round.extras.has(room.nearest)
      and every stretch: Span {
        if surrounds(stretch, crews, round, offer.due) {
          fits(room, stretch, crews, round, offer.due)
        }
      }
  }
}

spec fn is_among(free: [Day], opening: Opening) -> Bool {
  match opening {
    :room(room) => room.first <= room.nearest <= room.last
      and free.has(room.first)
      and free.has(room.nearest)
      and free.has(room.last)
    :offered_above(day) => free.has(day)
    :no_day => free.is_empty()
  }
}

// The trips at the gap's ends are the only ones that a pickup inside it has to stay between.
proof fn opening_is_right(crews: Crews, round: Round, gap: Gap, offer: Offer) {
  require gap.is_right(crews, round), gap.due_before < offer.due < gap.due_after
  require is_among(gap.free, offer.opening)

  claim is_sound(crews, round, offer)
  claim if offer.opening is :no_day { has_no_day(crews, round, offer.due) }
}

spec fn are_apart(offers: [Offer]) -> Bool {
  every j in 0..offers.size {
    every i in 0..j {
      if offers[i].opening is :room(above) and offers[j].opening is :room(below) {
        above.last < below.first
      }
    }
  }
}

spec fn are_sound(crews: Crews, round: Round, dues: [Day], offers: [Offer]) -> Bool {
  offers.size == dues.size
    and (every at, offer in offers { offer.due == dues[at] and is_sound(crews, round, offer) })
    and are_apart(offers)
}

// Each new trip fits among the old ones, and the new ones are in order among themselves.
proof fn answers_settle(
  crews: Crews,
  round: Round,
  span: Span,
  stretch: Span,
  dues: [Day],
  offers: [Offer],
  answered: Round,
) {
  require stretch.is_settled_except(crews, round, span, dues)
  require are_sound(crews, round, dues, offers), takes_up(crews, round, offers, answered)

  claim stretch.is_settled_except(crews, answered, span, [])

  prove every offer in offers {
    surrounds(stretch, crews, round, offer.due) and round.is_undecided(crews, offer.due)
  }

  prove every due: Day {
    every day: Day {
      if answered.goes_out(crews, due, day) {
        round.goes_out(crews, due, day)
          or any offer in offers { offer.due == due and offer.allows(crews, round, day) }
      }
    }
  }

  prove every one in offers {
    every other in offers {
      if one.due < other.due and one.opening is :room(a) and other.opening is :room(b) {
        a.last < b.first
      }
    }
  }
}
