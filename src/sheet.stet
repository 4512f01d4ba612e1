// What one round's calendar says, apart from how it's laid out.
import ./crews { Crews }
import ./days { Day, date_of, full_date, short_date, weekday_of }
import ./plan { Span, Trip, are_in_order, trips_around }
import ./rounds { Round }

pub type Mark = plain | holiday | pickup | moved_pickup | extra_pickup

// The explanation for one pickup that isn't on its usual day.
pub data Note { from: Text, to: Text, reason: Text }

pub data Sheet {
  name: Text,
  summary: Text,
  span: Span,
  marks: List<Mark>,  // one for each day of the span
  notes: List<Note>,
  extras: List<Day>,  // the span's extra pickups, in order
}

// Says what a day's mark means to a resident, from the schedule alone.
spec fn is_right_mark(crews: Crews, round: Round, day: Day, mark: Mark) -> Bool {
  (mark is :pickup) == round.goes_out(crews, day, day)
    and (mark is :moved_pickup) == (any due: Day { due != day and round.goes_out(crews, due, day) })
    and (mark is :extra_pickup) == round.extras.has(day)
    and (mark is :holiday) == crews.holidays.has(day)
}

pub spec fn Sheet.is_marked_for(self, crews: Crews, round: Round, span: Span) -> Bool {
  @span == span
    and @marks.size == span.last - span.first + 1
    and every day in span.first..=span.last {
      is_right_mark(crews, round, day, @marks[day - span.first])
    }
}

pub fn Sheet.of(crews: Crews, round: Round, span: Span) -> Sheet {
  proved require round.extras_fit(crews)

  claim if succeeds {
    result.name == round.name and result.is_marked_for(crews, round, span)
  }

  // Nobody is told to put their bins out on a day off.
  claim if succeeds {
    every day in span.first..=span.last {
      if result.mark(day) is :pickup | :moved_pickup | :extra_pickup { crews.can_collect_on(day) }
    }
  }

  // The list has just the span's extra pickups, each once and in order.
  claim if succeeds {
    (every day: Day {
      result.extras.has(day) == (span.has(day) and round.extras.has(day))
    }) and every at in 1..result.extras.size { result.extras[at - 1] < result.extras[at] }
  }

  trips = trips_around(crews, round, span)
  extras = round.extras.keys().filter(day => span.has(day)).sorted()
  marks = marks_for(crews, trips, round.extras, span)
  often = match round.rhythm {
    :weekly => "Every"
    :alternate_weeks => "Every other"
  }

  total = trips.count(trip => span.has(trip.day)) + extras.size
  count = total.with_noun("collection day", "collection days")
  Sheet {
    name: round.name,
    summary: "{often} {weekday_of(round.anchor).title}, {count} in all",
    span,
    marks,
    notes: trips.flat_map(trip => notes_for(crews, round, trip, span)),
    extras,
  }
}

// Extra pickups only fill days that would be blank, so they never move or remove another pickup.
pub proof fn extras_only_add(crews: Crews, round: Round, span: Span) {
  require round.extras_fit(crews)

  claim if Sheet.of(crews, round, span) returns sheet
      and Sheet.of(crews, Round { ..round, extras: Set() }, span) returns usual {
    every day in span.first..=span.last {
      usual.mark(day) == if round.extras.has(day) { Mark.plain } else { sheet.mark(day) }
    }
  }
}

pub fn Sheet.mark(self, day: Day) -> Mark { @marks[day - @span.first] }

fn marks_for(crews: Crews, trips: [Trip], extras: Set<Day>, span: Span) -> List<Mark> {
  proved require are_in_order(trips)

  // A day is marked for a pickup exactly when the crew comes.
  claim result.size == span.last - span.first + 1
  claim every at, mark in result {
    (mark is :pickup | :moved_pickup) == any trip in trips { trip.day == span.first + at }
  }

  // It's a usual pickup if that trip is on the day that it's due, and otherwise a moved one.
  claim every at, mark in result {
    every trip in trips {
      if trip.day == span.first + at { (mark is :pickup) == (trip.due == trip.day) }
    }
  }

  claim every at, mark in result {
    if mark is not :pickup | :moved_pickup {
      (mark is :extra_pickup) == extras.has(span.first + at)
    }
  }

  claim every at, mark in result {
    if mark is :plain | :holiday { (mark is :holiday) == crews.holidays.has(span.first + at) }
  }

  var marks = List<Mark>()
  for day in span.first..span.last + 1 {
    marks.push(match trips.first_where(trip => trip.day == day) {
      some(trip) => if trip.due == day { :pickup } else { :moved_pickup }
      none if extras.has(day) => :extra_pickup
      none => if crews.holidays.has(day) { :holiday } else { :plain }
    })
  }

  marks
}

// A pickup that crosses New Year is marked on one year's sheet, and explained on both.
fn notes_for(crews: Crews, round: Round, trip: Trip, span: Span) -> List<Note> {
  var notes = List<Note>()
  for due in trip.first_due..=trip.due by round.period() {
    is_usual = due == trip.due and due == trip.day
    if is_usual or not (span.has(due) or span.has(trip.day)) { continue }

    var reason = reason_for(crews, round, trip, due, span)
    if not span.has(trip.day) {
      reason += " It's marked on the {date_of(trip.day).year} calendar."
    }

    notes.push(Note { from: date_for(due, span), to: date_for(trip.day, span), reason })
  }

  notes
}

fn reason_for(crews: Crews, round: Round, trip: Trip, due: Day, span: Span) -> Text {
  next_due = due + round.period()
  match round.fate(crews, due) {
    :by_rule(day) => "Delayed by {crews.cause_of_delay(due, day)}."
    :moved(_) => "Moved by the office because of {crews.cause_of_delay(due, next_due)}."
    :combined => "Combined with the {date_for(trip.due, span)} pickup because of "
      + "{crews.cause_of_delay(due, next_due)}."
    :undecided => panic("there are no trips until the clerk has chosen")
  }
}

fn date_for(day: Day, span: Span) -> Text {
  if span.has(day) { short_date(day) } else { full_date(day) }
}
