// Works out where the clerk may move the pickups whose delays would run into the next ones.
part proofs/offers

import ./crews { Crews }
import ./days { Day, can_be_listed, is_listable }
import ./plan { Problem, Span, trips_around }
import ./rounds { Round }

// Any open day from `first` to `last` would do for a trip, unless the round has an extra pickup on
// it. `nearest` is the one to suggest.
pub data Room { first: Day, nearest: Day, last: Day }

// Returns the days in the room that the round's extra pickups take, in order.
pub fn Room.taken_days(self, round: Round) -> List<Day> {
  claim every day: Day {
    result.has(day) == (@first <= day <= @last and round.extras.has(day))
  }

  var taken = List<Day>()
  for day in @first..@last + 1 {
    if round.extras.has(day) { taken.push(day) }
  }

  taken
}

// Where a pickup could have a trip of its own.
pub type Opening =
  | room(Room)
  | offered_above(Day)  // It can have this day, but an earlier pickup has been offered it too.
  | no_day

pub data Offer { due: Day, opening: Opening }

// Whether the clerk was told that this pickup may be moved to `day`, whatever else they choose.
spec fn Offer.allows(self, crews: Crews, round: Round, day: Day) -> Bool {
  @opening is :room(room)
    and (day == room.nearest
      or room.first <= day <= room.last and crews.can_collect_on(day) and not round.extras.has(day))
}

// Whether `answered` is `round` with one of the answers on offer for each pickup, and no other
// change.
spec fn takes_up(crews: Crews, round: Round, offers: [Offer], answered: Round) -> Bool {
  answered.rhythm == round.rhythm
    and answered.anchor == round.anchor
    and answered.extras == round.extras
    and (every offer in offers {
      match answered.choices.get(offer.due) {
        some(:move(day)) => offer.allows(crews, round, day)
        some(:combine) => true
        none => false
      }
    })
    and every due: Day {
      (any offer in offers { offer.due == due })
        or answered.choices.get(due) == round.choices.get(due)
    }
}

// However the clerk mixes the answers on offer, the next run asks nothing and refuses nothing.
pub proof fn any_mix_is_accepted(crews: Crews, round: Round, span: Span, answered: Round) {
  claim if trips_around(crews, round, span) fails Problem.undecided(dues)
      and offers_for(crews, round, dues) returns offers
      and takes_up(crews, round, offers, answered) {
    trips_around(crews, answered, span) succeeds
      and if round.extras_fit(crews) { answered.extras_fit(crews) }
  }

  if trips_around(crews, round, span) fails Problem.undecided(dues)
      and offers_for(crews, round, dues) returns offers
      and takes_up(crews, round, offers, answered) {
    prove every stretch: Span {
      if stretch.is_settled_except(crews, round, span, dues) {
        stretch.is_settled_except(crews, answered, span, [])
      }
    } by {
      answers_settle(crews, round, span, stretch, dues, offers, answered)
    }
  }
}

// Whether a trip on `day` would be on or past another pickup's, and so out of its turn.
spec fn is_out_of_turn(crews: Crews, round: Round, due: Day, day: Day) -> Bool {
  any other: Day {
    any other_day: Day {
      round.goes_out(crews, other, other_day)
        and (other < due and day <= other_day or due < other and other_day <= day)
    }
  }
}

// Whether every working day that a schedule can name would be refused for this pickup.
spec fn has_no_day(crews: Crews, round: Round, due: Day) -> Bool {
  every day: Day {
    if is_listable(day) and crews.can_collect_on(day) {
      round.extras.has(day) or is_out_of_turn(crews, round, due, day)
    }
  }
}

// No two rooms share a day, so the clerk can answer each one without looking at the others.
pub fn offers_for(crews: Crews, round: Round, dues: [Day]) -> List<Offer> {
  claim are_sound(crews, round, dues, result)

  // The clerk is never told that there's no day left while there is one.
  claim every offer in result {
    if offer.opening is :no_day and round.is_due(offer.due) { has_no_day(crews, round, offer.due) }
  }

  // Yearly rules can make a gap thousands of years long, so each is only searched once.
  first_due = dues.first() else return []
  var offers = List<Offer>(), promised = Int.min_value(), gap = gap_around(crews, round, first_due)
  for at, due in dues {
    // What's known of a gap doesn't depend on the pickup that it was found from.
    invariant gap.is_right(crews, round)
    invariant every offer in offers {
      if offer.opening is :room(room) { room.last <= promised }
    }

    if not (gap.due_before < due < gap.due_after) { gap = gap_around(crews, round, due) }
    shares_gap = dues.get(at + 1) is some(next) and next < gap.due_after
    opening = opening_among(gap.free, promised, due, shares_gap)
    proof opening_is_right(crews, round, gap, Offer { due, opening })
    if opening is :room(room) { promised = room.last }
    offers.push(Offer { due, opening })
  }

  offers
}

// The stretch from one of a round's trips to the next, and the free days in it.
data Gap { due_before: Day, before: Day, due_after: Day, after: Day, free: List<Day> }

fn gap_around(crews: Crews, round: Round, due: Day) -> Gap {
  require round.latest_due(due) == due, round.fate(crews, due) is :undecided

  claim result.is_right(crews, round) and result.due_before < due < result.due_after

  (due_before, before) = nearest_trip(crews, round, due, -round.period())
  (due_after, after) = nearest_trip(crews, round, due, round.period())
  Gap { due_before, before, due_after, after, free: free_days(crews, round, before, after) }
}

// If a later pickup needs a day in the same gap, it's left all of those after the suggested one.
fn opening_among(free: [Day], promised: Day, due: Day, shares_gap: Bool) -> Opening {
  proved require are_rising(free)

  claim is_among(free, result)
  claim if result is :room(room) { promised < room.first }

  last = free.last() else return :no_day
  left = free[free.partition_point(day => day <= promised)..]

  // The nearest is the last one before `due`, or the one after that.
  later = left.partition_point(day => day < due)
  nearest = left[max(later - 1, 0)..].first_items(2).min_by(day => (day - due).abs())
    else return :offered_above(last)
  :room(Room { first: left[0], nearest, last: if shares_gap { nearest } else { last } })
}

// Returns the open days between these two that have no extra pickup, if a schedule can name them.
fn free_days(crews: Crews, round: Round, before: Day, after: Day) -> List<Day> {
  claim are_free_days(crews, round, before, after, result)

  var free = List<Day>()
  for day in before + 1..after {
    if round.extras.has(day) { continue }
    if crews.is_open(day) and can_be_listed(day) { free.push(day) }
  }

  free
}

// Steps from pickup to pickup, until it comes to one that has a trip of its own. Returns the day
// that it's due, and the day of its trip.
fn nearest_trip(crews: Crews, round: Round, from: Day, step: Int) -> (Day, Day) {
  proved require step == round.period() or step == -round.period()

  claim if round.is_due(from) { round.goes_out(crews, result.0, result.1) }
  claim if step < 0 { result.0 < from } else { from < result.0 }
  claim every other: Day {
    if round.is_due(from) and (result.0 < other < from or from < other < result.0) {
      has_no_trip(crews, round, other)
    }
  }

  var due = from
  loop {
    invariant round.is_due(due) == round.is_due(from)

    // None of the pickups that have been passed has a trip of its own.
    invariant every other: Day {
      if round.is_due(from) and (due <= other < from or from < other <= due) {
        has_no_trip(crews, round, other)
      }
    }

    due += step
    if round.fate(crews, due) is :by_rule(day) | :moved(day) { return (due, day) }
  }
}
