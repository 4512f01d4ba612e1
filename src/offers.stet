// Works out where the clerk may move the pickups whose delays would run into the next ones.
part proofs/offers

import ./crews { Crews }
import ./days { Day, YearNumber, date_of }
import ./plan { Problem, Span, trips_around }
import ./rounds { Round }
import ./year { first_of }

// Any open day from `first` to `last` would do for a trip, and `nearest` is the one to suggest.
pub data Room { first: Day, nearest: Day, last: Day }

// Where a pickup could have a trip of its own.
pub type Opening =
  | room(Room)
  | offered_above(Day)  // It can have this day, but an earlier pickup has been offered it too.
  | no_day

pub data Offer { due: Day, opening: Opening }

// Whether the clerk was told that this pickup may be moved to `day`, whatever else they choose.
spec fn Offer.allows(self, crews: Crews, day: Day) -> Bool {
  @opening is :room(room)
    and (day == room.nearest or room.first <= day <= room.last and crews.can_collect_on(day))
}

// Whether `answered` is `round` with one of the answers on offer for each pickup, and no other
// change.
spec fn takes_up(crews: Crews, round: Round, offers: [Offer], answered: Round) -> Bool {
  answered.rhythm == round.rhythm
    and answered.anchor == round.anchor
    and (every offer in offers {
      match answered.choices.get(offer.due) {
        some(:move(day)) => offer.allows(crews, day)
        some(:combine) => true
        none => false
      }
    })
    and every due: Day {
      (any offer in offers { offer.due == due })
        or answered.choices.get(due) == round.choices.get(due)
    }
}

// However the clerk mixes the answers on offer, the next run asks nothing and refuses nothing.
pub proof fn any_mix_is_accepted(crews: Crews, round: Round, span: Span, answered: Round) {
  claim if trips_around(crews, round, span) fails Problem.undecided(dues)
      and offers_for(crews, round, dues) returns offers
      and takes_up(crews, round, offers, answered) {
    trips_around(crews, answered, span) succeeds
  }

  if trips_around(crews, round, span) fails Problem.undecided(dues)
      and offers_for(crews, round, dues) returns offers
      and takes_up(crews, round, offers, answered) {
    prove every stretch: Span {
      if stretch.encloses(crews, round, span)
          and stretch.is_orderly(crews, round)
          and stretch.waits_on(crews, round, dues) {
        stretch.encloses(crews, answered, span)
          and stretch.is_orderly(crews, answered)
          and stretch.waits_on(crews, answered, [])
      }
    } by {
      answers_settle(crews, round, span, stretch, dues, offers, answered)
    }
  }
}

// Whether a trip on `day` would be on or past another pickup's, and so out of its turn.
spec fn is_out_of_turn(crews: Crews, round: Round, due: Day, day: Day) -> Bool {
  any other: Day {
    any other_day: Day {
      round.goes_out(crews, other, other_day)
        and (other < due and day <= other_day or due < other and other_day <= day)
    }
  }
}

// Whether every working day that a schedule can name would be refused for this pickup.
spec fn has_no_day(crews: Crews, round: Round, due: Day) -> Bool {
  every day in first_of(1, 1)..first_of(9999, 1) {
    if crews.can_collect_on(day) { is_out_of_turn(crews, round, due, day) }
  }
}

// No two rooms share a day, so the clerk can answer each one without looking at the others.
pub fn offers_for(crews: Crews, round: Round, dues: [Day]) -> List<Offer> {
  claim are_sound(crews, round, dues, result)

  // The clerk is never told that there's no day left while there is one.
  claim every offer in result {
    if offer.opening is :no_day and round.is_due(offer.due) { has_no_day(crews, round, offer.due) }
  }

  var offers = List<Offer>(), promised = Int.min_value()
  for at, due in dues {
    invariant every offer in offers {
      if offer.opening is :room(room) { room.last <= promised }
    }

    (_, before) = nearest_trip(crews, round, due, -round.period())
    (due_after, after) = nearest_trip(crews, round, due, round.period())
    shares_gap = dues.get(at + 1) is some(next) and next < due_after
    opening: Opening = match room_between(crews, max(before, promised), after, due, shares_gap) {
      some(room) => :room(room)
      none => if free_days(crews, before, after).last() is some(day) {
        :offered_above(day)
      } else {
        :no_day
      }
    }

    if opening is :room(room) { promised = room.last }
    offers.push(Offer { due, opening })
  }

  offers
}

// If a later pickup needs a day in the same gap, it's left all of those after the suggested one.
fn room_between(crews: Crews, before: Day, after: Day, due: Day, shares_gap: Bool) -> Room? {
  claim if result is some(room) {
    before < room.first <= room.nearest <= room.last < after and crews.can_collect_on(room.nearest)
  }

  free = free_days(crews, before, after)
  nearest = try free.min_by(day => (day - due).abs())
  Room { first: free[0], nearest, last: if shares_gap { nearest } else { free[free.size - 1] } }
}

// Returns the open days between these two, if a schedule can name them.
fn free_days(crews: Crews, before: Day, after: Day) -> List<Day> {
  claim every day in result { before < day < after and crews.can_collect_on(day) }
  claim every day in before + 1..after {
    if crews.can_collect_on(day) and first_of(1, 1) <= day < first_of(9999, 1) { result.has(day) }
  }

  claim every j in 0..result.size {
    every i in 0..j { result[i] < result[j] }
  }

  var free = List<Day>()
  for day in before + 1..after {
    if crews.is_open(day) and YearNumber.of(date_of(day).year) is not none { free.push(day) }
  }

  free
}

// Steps from pickup to pickup, until it comes to one that has a trip of its own. Returns the day
// that it's due, and the day of its trip.
fn nearest_trip(crews: Crews, round: Round, from: Day, step: Int) -> (Day, Day) {
  proved require step == round.period() or step == -round.period()

  claim if round.is_due(from) { round.goes_out(crews, result.0, result.1) }
  claim if step < 0 { result.0 < from } else { from < result.0 }
  claim every stretch: Span {
    if surrounds(stretch, crews, round, from) {
      every other in stretch.first..=stretch.last {
        every day: Day {
          if round.goes_out(crews, other, day) {
            if step < 0 {
              other >= from or day <= result.1
            } else {
              other <= from or result.1 <= day
            }
          }
        }
      }
    }
  }

  var due = from
  loop {
    invariant round.is_due(due) == round.is_due(from)

    // None of the pickups that have been passed has a trip of its own.
    invariant every other: Day {
      if round.is_due(from)
          and round.is_due(other)
          and (due <= other < from or from < other <= due) {
        round.clashes(crews, other) and round.choices.get(other) is not some(:move(_))
      }
    }

    due += step
    if round.fate(crews, due) is :by_rule(day) | :moved(day) { return (due, day) }
  }
}
