// Shorthand for the tests.
import time
import ./crews { Crews }
import ./days { Day, Weekday }

pub fn on(date: Str) -> Day {
  (time.Date.parse(date) else panic("that's a date")).day_number()
}

// Crews that work from Monday to Saturday, apart from these holidays.
pub fn crews_off(holidays: [Str]) -> Crews {
  Crews {
    workdays: Set.of(Weekday.all[..6]),
    holidays: Map.of(holidays, date => (on(date), "Holiday")),
    week_start: :monday,
  }
}
