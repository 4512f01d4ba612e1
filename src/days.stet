// Days as plain numbers, so that a round's rhythm is simple arithmetic across months and years.
import time

// A count of days from Thursday, January 1, 1970.
pub type Day = Int

// Python has no year 0, and a delay in December needs the year after it to have dates.
pub type YearNumber = Int where 1 <= it <= 9998, "has to be from 1 to 9998"

// The cases are in the order that Python numbers them.
pub table Weekday | title: Str {
  monday          | "Monday"
  tuesday         | "Tuesday"
  wednesday       | "Wednesday"
  thursday        | "Thursday"
  friday          | "Friday"
  saturday        | "Saturday"
  sunday          | "Sunday"
}

pub fn Weekday.short(self) -> Str { @title[..3] }

// Reads a name such as Monday or mon.
pub fn Weekday.parse(word: Str) -> Weekday? {
  for weekday in Weekday.all {
    if word.equals_no_case_ascii(weekday.title) or word.equals_no_case_ascii(weekday.short()) {
      return weekday
    }
  }

  none
}

// A day's weekday, from 0 for Monday to 6 for Sunday. Day 0 is a Thursday, whose number is 3.
pub spec fn weekday_number(day: Day) -> Int { (day + 3).floor_mod(7) }

pub fn weekday_of(day: Day) -> Weekday {
  claim Int(result) == weekday_number(day)

  days_since_thursday = day.floor_mod(7)
  Weekday.all[(Int(Weekday.thursday) + days_since_thursday) % 7]
}

// How far `day` is from the latest `weekday` that isn't after it.
pub spec fn days_since(weekday: Weekday, day: Day) -> Int {
  (weekday_number(day) - Int(weekday)).floor_mod(7)
}

// Returns the latest `weekday` that isn't after `day`.
pub fn on_or_before(day: Day, weekday: Weekday) -> Day {
  claim weekday_of(result) == weekday and day - 7 < result <= day

  day - (Int(weekday_of(day)) - Int(weekday)).floor_mod(7)
}

pub fn date_of(day: Day) -> time.Date { time.Date.from_day_number(day) }

// The day count of a month's 1st, by the standard library's definition of the calendar.
pub spec fn first_of(year: Int, month: Int) -> Int {
  time.day_number(year, month, 1) - time.day_number(1970, 1, 1)
}

pub fn first_of_month(year: time.Year, month: time.Month) -> Day {
  claim result == first_of(year, month)

  first = time.Date.of(year, month, 1) else panic("every month has a 1st")
  proof time.day_number_matches_epoch_day(first)
  first.day_number()
}

// Whether a schedule can name this day, which it can in the years 1 to 9998.
pub spec fn is_listable(day: Day) -> Bool { first_of(1, 1) <= day < first_of(9999, 1) }

const listable_start = first_of_month(1, 1)
const listable_end = first_of_month(9999, 1)

pub fn can_be_listed(day: Day) -> Bool {
  claim result == is_listable(day)

  listable_start <= day < listable_end
}

// Such as Mon Jan 18.
pub fn short_date(day: Day) -> Text {
  date = date_of(day)
  "{weekday_of(day).short()} {time.month_names[date.month - 1][..3]} {date.day}"
}

// Such as Mon Jan 18, 2027.
pub fn full_date(day: Day) -> Text { "{short_date(day)}, {date_of(day).year}" }

test "weekdays agree with the standard library's" (date: time.Date) {
  expect Int(weekday_of(date.day_number())) + 1 == date.weekday()
}

test "the days that can be listed are those of the years that can be printed" {
  day = first_of_month(each(1, 9999), 1) + each(-1, 0)
  expect can_be_listed(day) == (YearNumber.of(date_of(day).year) is not none)
}
