// Shorthand for the tests.
import time
import ./crews { Crews }
import ./days { Day, Weekday }
import ./plan { Span }
import ./rounds { Round }

pub fn on(date: Str) -> Day {
  (time.Date.parse(date) else panic("that's a date")).day_number()
}

// Crews that work from Monday to Saturday, apart from these holidays.
pub fn crews_off(holidays: [Str]) -> Crews {
  Crews {
    workdays: Set.of(Weekday.all[..6]),
    holidays: Map.of(holidays, date => (on(date), "Holiday")),
    week_start: :monday,
  }
}

// The same crews, with every day from `first` to `last` off.
pub fn crews_closed(first: Str, last: Str) -> Crews {
  var crews = crews_off([])
  for day in on(first)..=on(last) { crews.holidays[day] = "Shutdown" }
  crews
}

pub fn weekly(date: Str) -> Round { Round { name: "Trash", rhythm: :weekly, anchor: on(date) } }

pub fn alternating(date: Str) -> Round {
  Round { name: "Recycling", rhythm: :alternate_weeks, anchor: on(date) }
}

pub fn span(first: Str, last: Str) -> Span { Span { first: on(first), last: on(last) } }
