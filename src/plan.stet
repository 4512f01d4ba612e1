// Expands a round into the trips that its crew makes.
import ./crews { Crews }
import ./days { Day }
import ./rounds { Round }

// The days that a calendar covers, including both ends.
pub data Span { first: Day, last: Day } where first <= last

pub fn Span.has(self, day: Day) -> Bool { @first <= day <= @last }

// One visit by the crew, for the pickup that's due on `due`. If the clerk combined earlier pickups
// with that one, it also collects those, back to the one that's due on `first_due`.
pub data Trip { first_due: Day, due: Day, day: Day }

pub type Problem =
  | undecided(dues: List<Day>)  // The clerk has to choose what becomes of these pickups.
  | day_off(Trip)  // The clerk moved a pickup to a day when crews don't work.
  | out_of_order(earlier: Trip, later: Trip)  // The clerk moved a pickup onto or past another.

spec fn follows_rules(crews: Crews, round: Round, trip: Trip) -> Bool {
  round.is_due(trip.first_due)
    and trip.first_due <= trip.due
    and round.goes_out(crews, trip.due, trip.day)
    and every due in trip.first_due..trip.due {
      if round.is_due(due) { round.has_fate(crews, due, :combined) }
    }
}

spec fn collects(trips: [Trip], due: Day) -> Bool {
  any trip in trips { trip.first_due <= due <= trip.due }
}

pub spec fn are_in_order(trips: [Trip]) -> Bool {
  every j in 0..trips.size {
    every i in 0..j {
      trips[i].due < trips[j].first_due and trips[i].day < trips[j].day
    }
  }
}

// Returns the first and last pickups that can matter to a span. A delay is shorter than the round's
// period, and neither end clashes, so no pickup beyond them can be carried into the span.
fn pickups_around(crews: Crews, round: Round, span: Span) -> Span {
  claim round.is_due(result.first) and not round.clashes(crews, result.first)
  claim round.is_due(result.last) and not round.clashes(crews, result.last)
  claim result.first + round.period() <= span.first and span.last < result.last
  claim every due, choice in round.choices {
    if choice is :move(day) and span.first <= day <= span.last {
      result.first <= due <= result.last
    }
  }

  var earliest = span.first - round.period(), latest = span.last
  for due, choice in round.choices {
    if choice is :move(day) and span.has(day) {
      earliest = min(earliest, due)
      latest = max(latest, due)
    }
  }

  var first = round.latest_due(earliest), last = round.latest_due(latest) + round.period()
  while round.fate(crews, first) is not :by_rule(_) { first -= round.period() }
  while round.fate(crews, last) is not :by_rule(_) { last += round.period() }

  Span { first, last }
}

// Returns every trip that's made in the span or collects a pickup that's due in it, along with a
// few on either side.
pub fn trips_around(crews: Crews, round: Round, span: Span) -> List<Trip> {
  // No pickup vanishes: neither one that's due in the span, nor one that's carried into it.
  claim if succeeds {
    every due in span.first..=span.last {
      if round.is_due(due) { collects(result, due) }
    }
  }

  claim if succeeds {
    every trip: Trip {
      if follows_rules(crews, round, trip) and span.first <= trip.day <= span.last {
        collects(result, trip.first_due) and collects(result, trip.due)
      }
    }
  }

  // Each day of the span on which the rules send the crew out has its trip.
  claim if succeeds {
    every due: Day {
      every day in span.first..=span.last {
        if round.goes_out(crews, due, day) {
          any trip in result { trip.due == due and trip.day == day }
        }
      }
    }
  }

  // No pickup is on two trips, and no two trips are on one day.
  claim if succeeds { are_in_order(result) }

  // Each trip keeps to the rhythm, is on the day that the holidays or the clerk gave it, and is
  // never on a day off.
  claim if succeeds {
    every trip in result {
      follows_rules(crews, round, trip) and crews.can_collect_on(trip.day)
    }
  }

  // The clerk is only asked about a real clash, and only a move can be refused.
  claim if fails Problem.undecided(dues) {
    dues.size > 0
      and every due in dues { round.is_due(due) and round.has_fate(crews, due, :undecided) }
  }

  claim if fails Problem.day_off(trip) {
    round.has_fate(crews, trip.due, :moved(trip.day)) and not crews.can_collect_on(trip.day)
  }

  claim if fails Problem.out_of_order(earlier, later) {
    earlier.due < later.due
      and earlier.day >= later.day
      and (round.has_fate(crews, earlier.due, :moved(earlier.day))
        or round.has_fate(crews, later.due, :moved(later.day)))
  }

  around = pickups_around(crews, round, span)
  var trips = List<Trip>(), undecided = List<Day>(), first_due = around.first, due = around.first
  while due <= around.last {
    invariant round.is_due(due) and round.is_due(first_due) and around.first <= first_due <= due
    invariant every trip in trips { trip.due + round.period() <= first_due }
    invariant every trip in trips {
      crews.can_collect_on(trip.day) and round.goes_out(crews, trip.due, trip.day)
    }

    invariant every done in around.first..first_due {
      if round.is_due(done) { collects(trips, done) }
    }

    invariant if undecided.is_empty() {
      (every trip in trips { follows_rules(crews, round, trip) })
        and every waiting in first_due..due {
          if round.is_due(waiting) { round.has_fate(crews, waiting, :combined) }
        }
    }

    match round.fate(crews, due) {
      :by_rule(day) | :moved(day) => {
        trip = Trip { first_due, due, day }
        if not crews.is_open(day) { fail Problem.day_off(trip) }
        if trips.last() is some(earlier) and earlier.day >= day {
          fail Problem.out_of_order(earlier, trip)
        }

        trips.push(trip)
        first_due = due + round.period()
      }
      :combined => {}
      :undecided => undecided.push(due)
    }

    due += round.period()
  }

  if not undecided.is_empty() { fail Problem.undecided(undecided) }
  trips
}
