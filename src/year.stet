// A year of month grids. Nothing can be proved about the Python that makes them, so they're checked
// here, and the claims say what's true of any Year that passes.
import time
import ./days {
  Day, Weekday, YearNumber, days_since, first_of, first_of_month, on_or_before, weekday_of,
}
import ./grids { Cell, Grid, Grids }
import ./plan { Span }

pub data Month { grid: Grid, first: Day, length: Int }

pub type Year {
  pub readonly number: YearNumber,
  pub readonly week_start: Weekday,
  pub readonly months: List<Month>,
}
  claim @months.size == 12
  claim every at, month in @months {
    month.grid.month == at + 1
      and month.first == first_of(@number, at + 1)
      and month.length == time.month_length(@number, at + 1)
      and shows_days(month.grid, month.first, month.length, @week_start)
  }

  // Each month takes up where the one before it left off.
  claim every at in 1..@months.size {
    @months[at].first == @months[at - 1].first + @months[at - 1].length
  }

// Read like a book, the grid has blanks up to the weekday of `first`, then each date from 1 to
// `length`, and then blanks to the end of that week. Its columns run on from `week_start`.
spec fn shows_days(grid: Grid, first: Day, length: Int, week_start: Weekday) -> Bool {
  blanks = days_since(week_start, first)
  7 * (grid.weeks.size - 1) < blanks + length <= 7 * grid.weeks.size
    and (every week in grid.weeks { week.size == 7 })
    and every row, week in grid.weeks {
      every column, cell in week {
        Int(cell.weekday) == (Int(week_start) + column) % 7
          and shows_date(cell, 7 * row + column - blanks + 1, length)
      }
    }
}

spec fn shows_date(cell: Cell, date: Int, length: Int) -> Bool {
  if 1 <= date <= length { cell.day is some(shown) and shown == date } else { cell.day is none }
}

pub table Fault | message: Str {
  wrong_months  | "it's missing or out of place"
  wrong_shape   | "its weeks don't fit the month"
  wrong_weekday | "its weekdays don't follow on"
  wrong_date    | "its dates don't follow on"
}

pub data BrokenGrid { month: time.Month, fault: Fault }

pub fn Year.load(number: YearNumber, week_start: Weekday) -> Year {
  claim if succeeds { result.number == number and result.week_start == week_start }

  :ok(grids) = Grids.months_of(number, week_start) else fail NoAnswer {}
  Year.checked(number, week_start, grids)
}

// The days are counted on from January 1, through each grid in turn.
fn Year.checked(number: YearNumber, week_start: Weekday, grids: [Grid]) -> Year {
  // Sound grids are never refused.
  claim succeeds
    == (grids.size == 12 and every at, grid in grids {
      grid.month == at + 1
        and shows_days(
          grid,
          first_of(number, at + 1),
          time.month_length(number, at + 1),
          week_start,
        )
    })

  claim if succeeds { result.number == number and result.week_start == week_start }

  var months = List<Month>(), first = first_of_month(number, 1)
  for at in 0..12 {
    invariant at <= grids.size and months.size == at
    invariant first == first_of(number, at + 1)

    if at >= grids.size or grids[at].month != at + 1 {
      fail BrokenGrid { month: at + 1, fault: :wrong_months }
    }

    month = Month { grid: grids[at], first, length: time.days_in_month(number, at + 1) }
    if fault_in(month, week_start) is some(fault) { fail BrokenGrid { month: at + 1, fault } }
    first += month.length
    months.push(month)
  }

  if grids.size > 12 {
    fail BrokenGrid { month: grids[12].month, fault: :wrong_months }
  }

  Year { number, week_start, months }
}

// Compares each cell with the day that falls in its place.
fn fault_in(month: Month, week_start: Weekday) -> Fault? {
  claim (result is none) == shows_days(month.grid, month.first, month.length, week_start)

  weeks = month.grid.weeks
  top_left = on_or_before(month.first, week_start)
  weeks_needed = (month.first + month.length - top_left).ceil_div(7)
  if weeks.size != weeks_needed or weeks.any(week => week.size != 7) { return :wrong_shape }

  for row, week in weeks {
    for column, cell in week {
      day = top_left + 7 * row + column
      if cell.weekday != weekday_of(day) { return :wrong_weekday }
      date = day - month.first + 1
      is_right = match cell.day {
        some(shown) => shown == date and date <= month.length
        none => date < 1 or date > month.length
      }

      if not is_right { return :wrong_date }
    }
  }

  none
}

pub fn Year.span(self) -> Span {
  claim result.first == first_of(@number, 1) and result.last + 1 == first_of(@number + 1, 1)

  december = @months[11]
  Span { first: @months[0].first, last: december.first + december.length - 1 }
}

// No date is missing or shown twice. Each is under its real weekday, and stands for the right day.
pub proof fn each_date_is_shown_once(year: Year, date: time.Date) {
  require date.year == year.number

  spec month = year.months[date.month - 1]
  spec weeks = month.grid.weeks
  claim any week in weeks {
    any cell in week { cell.day == date.day }
  }

  claim every row, week in weeks {
    every column, cell in week {
      if cell.day == date.day {
        Int(cell.weekday) + 1 == time.weekday_of(date)
          and month.day_in(cell) is some(day)
          and day == time.epoch_day(date)
          and every other_row, other_week in weeks {
            every other_column, other in other_week {
              if other.day == date.day { other_row == row and other_column == column }
            }
          }
      }
    }
  }

  time.day_number_matches_epoch_day(date)
  prove time.epoch_day(date) == month.first + date.day - 1
  prove shows_days(month.grid, month.first, month.length, year.week_start)
  spec place = days_since(year.week_start, month.first) + date.day - 1
  prove weeks[place / 7][place % 7].day == date.day
}

pub fn Month.title(self) -> Str { time.month_names[@grid.month - 1] }

// Returns the day that one of this month's cells stands for, or none if it's blank.
pub fn Month.day_in(self, cell: Cell) -> Day? { cell.day.map(date => @first + date - 1) }

pub fn Month.columns(self) -> List<Weekday> { @grid.weeks[0].map(cell => cell.weekday) }
