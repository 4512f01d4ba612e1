// Expands a round into the trips that its crew makes.
part proofs/plan

import ./crews { Crews, is_reached_on_a_day }
import ./days { Day }
import ./rounds { Round }

// The days that a calendar covers, including both ends.
pub data Span { first: Day, last: Day } where first <= last

pub fn Span.has(self, day: Day) -> Bool { @first <= day <= @last }

// One visit by the crew, for the pickup that's due on `due`. If the clerk combined earlier pickups
// with that one, it also collects those, back to the one that's due on `first_due`.
pub data Trip { first_due: Day, due: Day, day: Day }

pub type Problem =
  | undecided(dues: List<Day>)  // The clerk has to choose what becomes of these pickups.
  | day_off(Trip)  // The clerk moved a pickup to a day when crews don't work.
  | out_of_order(earlier: Trip, later: Trip)  // The clerk moved a pickup onto or past another.

spec fn follows_rules(crews: Crews, round: Round, trip: Trip) -> Bool {
  round.is_due(trip.first_due)
    and trip.first_due <= trip.due
    and round.goes_out(crews, trip.due, trip.day)
    and every due in trip.first_due..trip.due {
      if round.is_due(due) { round.has_fate(crews, due, :combined) }
    }
}

spec fn collects(trips: [Trip], due: Day) -> Bool {
  any trip in trips { trip.first_due <= due <= trip.due }
}

pub spec fn are_in_order(trips: [Trip]) -> Bool {
  every j in 0..trips.size {
    every i in 0..j {
      trips[i].due < trips[j].first_due and trips[i].day < trips[j].day
    }
  }
}

// Whether every pickup that can matter to a span lies between these two. Neither end clashes, and
// both are collected outside the span, so no pickup beyond them can be carried into it.
pub spec fn Span.encloses(self, crews: Crews, round: Round, span: Span) -> Bool {
  round.is_done_before(crews, @first, span.first)
    and round.is_due(@last)
    and not round.clashes(crews, @last)
    and span.last < @last
    and every due, choice in round.choices {
      if choice is :move(day) and span.first <= day <= span.last { @first <= due < @last }
    }
}

// Whether the pickups that are due in this stretch go out on open days, each before the next.
pub spec fn Span.is_orderly(self, crews: Crews, round: Round) -> Bool {
  (every due in @first..=@last {
    every day: Day {
      if round.goes_out(crews, due, day) { crews.can_collect_on(day) }
    }
  })
    and every due in @first..=@last {
      every later in due + 1..=@last {
        every day: Day {
          every later_day: Day {
            if round.goes_out(crews, due, day) and round.goes_out(crews, later, later_day) {
              day < later_day
            }
          }
        }
      }
    }
}

// Whether `dues` lists, in order, just the pickups in this stretch that wait for the clerk.
pub spec fn Span.waits_on(self, crews: Crews, round: Round, dues: [Day]) -> Bool {
  (every j in 0..dues.size {
    every i in 0..j { dues[i] < dues[j] }
  })
    and (every due in dues { @first <= due <= @last and round.is_undecided(crews, due) })
    and every due in @first..=@last {
      if round.is_undecided(crews, due) { dues.has(due) }
    }
}

// Whether the answers for `dues` are all that the span's calendar lacks. This stretch has every
// pickup that can matter to the span, their trips are in order, and no others wait for the clerk.
pub spec fn Span.is_settled_except(
  self,
  crews: Crews,
  round: Round,
  span: Span,
  dues: [Day],
) -> Bool {
  @encloses(crews, round, span) and @is_orderly(crews, round) and @waits_on(crews, round, dues)
}

// Returns the first and last pickups that can matter to a span.
fn pickups_around(crews: Crews, round: Round, span: Span) -> Span {
  claim result.encloses(crews, round, span)
  claim every other: Span {
    if other.encloses(crews, round, span) {
      other.first <= result.first and result.last <= other.last
    }
  }

  var earliest = span.first - 1, latest = span.last
  for due, choice in round.choices {
    invariant earliest < span.first and span.last <= latest
    invariant every done, chosen in round.choices {
      if not _rest.has(done) and chosen is :move(day) and span.first <= day <= span.last {
        earliest <= done <= latest
      }
    }

    invariant every other: Span {
      if other.encloses(crews, round, span) { other.first <= earliest and latest < other.last }
    }

    if choice is :move(day) and span.has(day) {
      earliest = min(earliest, due)
      latest = max(latest, due)
    }
  }

  var first = round.latest_due(earliest), last = round.latest_due(latest) + round.period()
  while not (round.fate(crews, first) is :by_rule(day) and day < span.first) {
    invariant round.is_due(first) and first <= earliest
    invariant every other: Span {
      if other.encloses(crews, round, span) { other.first <= first }
    }

    first -= round.period()
  }

  while round.fate(crews, last) is not :by_rule(_) {
    invariant round.is_due(last) and latest < last

    last += round.period()
  }

  Span { first, last }
}

// Returns every trip that's made in the span or collects a pickup that's due in it, along with a
// few on either side.
pub fn trips_around(crews: Crews, round: Round, span: Span) -> List<Trip> {
  // No pickup vanishes: neither one that's due in the span, nor one that's carried into it.
  claim if succeeds {
    every due in span.first..=span.last {
      if round.is_due(due) { collects(result, due) }
    }
  }

  claim if succeeds {
    every trip: Trip {
      if follows_rules(crews, round, trip) and span.first <= trip.day <= span.last {
        collects(result, trip.first_due) and collects(result, trip.due)
      }
    }
  }

  // Each day of the span on which the rules send the crew out has its trip.
  claim if succeeds {
    every due: Day {
      every day in span.first..=span.last {
        if round.goes_out(crews, due, day) {
          any trip in result { trip.due == due and trip.day == day }
        }
      }
    }
  }

  // No pickup is on two trips, and no two trips are on one day.
  claim if succeeds { are_in_order(result) }

  // Each trip keeps to the rhythm, is on the day that the holidays or the clerk gave it, and is
  // never on a day off.
  claim if succeeds {
    every trip in result {
      follows_rules(crews, round, trip) and crews.can_collect_on(trip.day)
    }
  }

  // A clash isn't asked about once a later pickup with no clash is collected before the span.
  claim if fails Problem.undecided(dues) and round.choices_fit(crews) {
    every later: Day {
      if round.is_done_before(crews, later, span.first) {
        every due in dues { later < due }
      }
    }
  }

  // The clerk is only asked about real clashes, all at once, and when nothing else is in the way.
  claim if fails Problem.undecided(dues) {
    dues.size > 0 and any stretch: Span { stretch.is_settled_except(crews, round, span, dues) }
  }

  // There are no trips while a clash that can matter waits for the clerk.
  claim if succeeds {
    any stretch: Span { stretch.is_settled_except(crews, round, span, []) }
  }

  // Nothing that's further away holds the span up.
  claim every stretch: Span {
    if stretch.is_settled_except(crews, round, span, []) { succeeds }
  }

  // Only a move can be refused, and only for a day off or for being out of order.
  claim if fails Problem.day_off(trip) {
    round.has_fate(crews, trip.due, :moved(trip.day)) and not crews.can_collect_on(trip.day)
  }

  claim if fails Problem.out_of_order(earlier, later) {
    earlier.due < later.due
      and earlier.day >= later.day
      and round.goes_out(crews, earlier.due, earlier.day)
      and round.goes_out(crews, later.due, later.day)
      and (round.has_fate(crews, earlier.due, :moved(earlier.day))
        or round.has_fate(crews, later.due, :moved(later.day)))
  }

  around = pickups_around(crews, round, span)
  var trips = List<Trip>(), undecided = List<Day>(), first_due = around.first, due = around.first
  while due <= around.last {
    invariant round.is_due(due) and round.is_due(first_due) and around.first <= first_due <= due
    invariant are_trips_before(crews, round, around, first_due, trips)

    // Each pickup so far has its trip, will be asked about, or is combined with a later one.
    invariant is_none_missed_before(crews, round, around, due, trips, undecided)
    invariant if undecided.is_empty() { are_rules_kept(crews, round, trips, first_due, due) }

    match round.fate(crews, due) {
      :by_rule(day) | :moved(day) => {
        trip = Trip { first_due, due, day }
        if not crews.is_open(day) { fail Problem.day_off(trip) }
        if trips.last() is some(earlier) and earlier.day >= day {
          fail Problem.out_of_order(earlier, trip)
        }

        prove round.goes_out(crews, due, day)

        trips.push(trip)
        first_due = due + round.period()
      }
      :combined => {}
      :undecided => undecided.push(due)
    }

    due += round.period()
  }

  proof trips_show_order(crews, round, around, trips)
  prove around.waits_on(crews, round, undecided)
  prove every later: Day {
    if round.choices_fit(crews) and round.is_done_before(crews, later, span.first) {
      later <= around.first
    }
  } by {
    could_start_later(crews, round, span, around, later)
  }

  if not undecided.is_empty() { fail Problem.undecided(undecided) }
  trips
}

// Whether the span's calendar shows this pickup, because it's due or collected in the span.
spec fn is_shown(span: Span, trips: [Trip], due: Day) -> Bool {
  span.first <= due <= span.last or any trip in trips {
    trip.first_due <= due <= trip.due and span.first <= trip.day <= span.last
  }
}

// If any answers that would be accepted put a clash on the calendar, it isn't passed over.
pub proof fn clash_that_matters_is_asked(
  crews: Crews,
  round: Round,
  span: Span,
  due: Day,
  answered: Round,
) {
  require round.is_undecided(crews, due)
  require answered.rhythm == round.rhythm, answered.anchor == round.anchor

  claim if trips_around(crews, answered, span) returns trips and is_shown(span, trips, due) {
    not (trips_around(crews, round, span) succeeds)
      and if trips_around(crews, round, span) fails Problem.undecided(dues) { dues.has(due) }
  }

  if trips_around(crews, answered, span) returns trips and is_shown(span, trips, due) {
    prove every stretch: Span {
      if stretch.encloses(crews, round, span) { stretch.first <= due <= stretch.last }
    } by {
      shown_is_enclosed(crews, round, answered, span, stretch, trips, due)
    }
  }
}
