// The terms and the lemmas behind `trips_around` and `clash_that_matters_is_asked`.
part of plan

// Whether these are real trips from the stretch, which collect all of its pickups before `limit`.
spec fn are_trips_before(
  crews: Crews,
  round: Round,
  around: Span,
  limit: Day,
  trips: [Trip],
) -> Bool {
  (every trip in trips {
    trip.first_due <= trip.due
      and around.first <= trip.due <= around.last
      and trip.due + round.period() <= limit
      and crews.can_collect_on(trip.day)
      and round.goes_out(crews, trip.due, trip.day)
  })
    and every due in around.first..limit {
      if round.is_due(due) { collects(trips, due) }
    }
}

// Whether each pickup before `limit` has its trip if it goes out, and will be asked about if it
// waits for the clerk.
spec fn is_none_missed_before(
  crews: Crews,
  round: Round,
  around: Span,
  limit: Day,
  trips: [Trip],
  undecided: [Day],
) -> Bool {
  (every due in around.first..limit {
    every day: Day {
      if round.goes_out(crews, due, day) {
        any trip in trips { trip.due == due and trip.day == day }
      }
    }
  })
    and every due in around.first..limit {
      if round.is_undecided(crews, due) { undecided.has(due) }
    }
}

// Whether the trips follow the rules, and the pickups from `first_due` up to `limit`, which the
// next trip will collect, were all combined by the clerk.
spec fn are_rules_kept(
  crews: Crews,
  round: Round,
  trips: [Trip],
  first_due: Day,
  limit: Day,
) -> Bool {
  (every trip in trips { follows_rules(crews, round, trip) }) and every due in first_due..limit {
    if round.is_due(due) { round.has_fate(crews, due, :combined) }
  }
}

// Trips that are in order, and leave none out, show that their whole stretch is orderly.
proof fn trips_show_order(crews: Crews, round: Round, around: Span, trips: [Trip]) {
  require are_in_order(trips)
  require every trip in trips {
    trip.first_due <= trip.due and crews.can_collect_on(trip.day)
  }

  require every due in around.first..=around.last {
    every day: Day {
      if round.goes_out(crews, due, day) {
        any trip in trips { trip.due == due and trip.day == day }
      }
    }
  }

  claim around.is_orderly(crews, round)
}

// A move into the span from before `later` would be out of order, so there is none.
proof fn could_start_later(crews: Crews, round: Round, span: Span, around: Span, later: Day) {
  require around.encloses(crews, round, span), around.is_orderly(crews, round)
  require round.choices_fit(crews), round.is_done_before(crews, later, span.first)

  claim Span { first: later, last: around.last }.encloses(crews, round, span)

  prove every due, choice in round.choices {
    if choice is :move(day) { round.goes_out(crews, due, day) }
  }
}

// No pickup can be carried past one that has no clash.
proof fn shown_is_enclosed(
  crews: Crews,
  round: Round,
  answered: Round,
  span: Span,
  ends: Span,
  trips: [Trip],
  due: Day,
) {
  require ends.encloses(crews, round, span)
  require answered.rhythm == round.rhythm, answered.anchor == round.anchor
  require any stretch: Span {
    stretch.encloses(crews, answered, span) and stretch.is_orderly(crews, answered)
  }

  require every trip in trips { follows_rules(crews, answered, trip) }
  require is_shown(span, trips, due)

  claim ends.first <= due <= ends.last

  prove every day in ends.first..span.first {
    if round.has_fate(crews, ends.first, :by_rule(day)) {
      answered.goes_out(crews, ends.first, day)
    }
  }

  is_reached_on_a_day(crews, ends.last, ends.last + answered.period())
  prove every trip in trips {
    if ends.last < trip.due {
      any day in ends.last..trip.due { answered.goes_out(crews, ends.last, day) }
    }
  }

  prove every trip in trips {
    if span.first <= trip.day <= span.last { ends.first < trip.due < ends.last }
  }
}
