// Days as plain numbers, so that a round's rhythm is simple arithmetic across months and years.
import time
import ./year { first_of }

// A count of days from Thursday, January 1, 1970.
pub type Day = Int

// Python has no year 0, and a delay in December needs the year after it to have dates.
pub type YearNumber = Int where 1 <= it <= 9998, "has to be from 1 to 9998"

// The cases are in the order that Python numbers them.
pub table Weekday | title: Str {
  monday          | "Monday"
  tuesday         | "Tuesday"
  wednesday       | "Wednesday"
  thursday        | "Thursday"
  friday          | "Friday"
  saturday        | "Saturday"
  sunday          | "Sunday"
}

pub fn Weekday.short(self) -> Str { @title[..3] }

// Reads a name such as Monday or mon.
pub fn Weekday.parse(word: Str) -> Weekday? {
  for weekday in Weekday.all {
    if word.equals_no_case_ascii(weekday.title) or word.equals_no_case_ascii(weekday.short()) {
      return weekday
    }
  }

  none
}

pub fn weekday_of(day: Day) -> Weekday {
  claim Int(result) == (day + 3).floor_mod(7)

  Weekday.all[(day.floor_mod(7) + 3) % 7]
}

// Returns the latest `weekday` that isn't after `day`.
pub fn on_or_before(day: Day, weekday: Weekday) -> Day {
  claim weekday_of(result) == weekday and day - 7 < result <= day

  day - (Int(weekday_of(day)) - Int(weekday)).floor_mod(7)
}

pub fn date_of(day: Day) -> time.Date { time.Date.from_day_number(day) }

pub fn first_of_month(year: time.Year, month: time.Month) -> Day {
  claim result == first_of(year, month)

  first = time.Date.of(year, month, 1) else panic("every month has a 1st")
  proof time.day_number_matches_epoch_day(first)
  first.day_number()
}

// Such as Mon Jan 18.
pub fn short_date(day: Day) -> Text {
  date = date_of(day)
  "{weekday_of(day).short()} {time.month_names[date.month - 1][..3]} {date.day}"
}

// Such as Mon Jan 18, 2027.
pub fn full_date(day: Day) -> Text { "{short_date(day)}, {date_of(day).year}" }

test "weekdays agree with the standard library's" (date: time.Date) {
  expect Int(weekday_of(date.day_number())) + 1 == date.weekday()
}
