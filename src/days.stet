// Days as plain numbers, so that a round's rhythm is simple arithmetic across months and years.
import time

// A count of days from Thursday, January 1, 1970.
pub type Day = Int

// The cases are in the order that Python numbers them.
pub table Weekday | title: Str {
  monday          | "Monday"
  tuesday         | "Tuesday"
  wednesday       | "Wednesday"
  thursday        | "Thursday"
  friday          | "Friday"
  saturday        | "Saturday"
  sunday          | "Sunday"
}

pub fn weekday_of(day: Day) -> Weekday {
  claim Int(result) == (day + 3).floor_mod(7)

  Weekday.all[(day.floor_mod(7) + 3) % 7]
}

// Returns the latest `weekday` that isn't after `day`.
pub fn on_or_before(day: Day, weekday: Weekday) -> Day {
  claim weekday_of(result) == weekday and day - 7 < result <= day

  day - (Int(weekday_of(day)) - Int(weekday)).floor_mod(7)
}

pub fn date_of(day: Day) -> time.Date { time.Date.from_day_number(day) }

test "weekdays agree with the standard library's" (date: time.Date) {
  expect Int(weekday_of(date.day_number())) + 1 == date.weekday()
}
