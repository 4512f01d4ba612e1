// A year of month grids. Nothing can be proved about the Python that makes them, so they're checked
// here, and the claims say that no Year can skip the check.
import time
import ./days { Day, Weekday, YearNumber, on_or_before, weekday_of }
import ./grids { Cell, Grid, Grids }
import ./plan { Span }

pub data Month { grid: Grid, first: Day, length: Int }

pub type Year {
  pub readonly number: YearNumber,
  pub readonly week_start: Weekday,
  pub readonly months: List<Month>,
}
  claim @months.size == 12
  claim every at, month in @months {
    month.grid.month == at + 1
      and month.length == time.days_in_month(@number, month.grid.month)
      and fault_in(month, @week_start) is none
  }

  // Each month takes up where the one before it left off.
  claim every at in 1..@months.size {
    @months[at].first == @months[at - 1].first + @months[at - 1].length
  }

pub table Fault | message: Str {
  wrong_months  | "it's missing or out of place"
  wrong_shape   | "its weeks don't fit the month"
  wrong_weekday | "its weekdays don't follow on"
  wrong_date    | "its dates don't follow on"
}

pub data BrokenGrid { month: time.Month, fault: Fault }

pub fn Year.load(number: YearNumber, week_start: Weekday) -> Year {
  :ok(grids) = Grids.months_of(number, week_start) else fail NoAnswer {}
  Year.checked(number, week_start, grids)
}

// The days are counted on from January 1, through each grid in turn.
fn Year.checked(number: YearNumber, week_start: Weekday, grids: [Grid]) -> Year {
  new_year = time.Date.of(number, 1, 1) else panic("every year has a January 1")
  var months = List<Month>(), first: Day = new_year.day_number()
  for at in 0..12 {
    if at >= grids.size or grids[at].month != at + 1 {
      fail BrokenGrid { month: at + 1, fault: :wrong_months }
    }

    month = Month { grid: grids[at], first, length: time.days_in_month(number, at + 1) }
    if fault_in(month, week_start) is some(fault) { fail BrokenGrid { month: at + 1, fault } }
    first += month.length
    months.push(month)
  }

  if grids.size > 12 {
    fail BrokenGrid { month: grids[12].month, fault: :wrong_months }
  }

  Year { number, week_start, months }
}

// Compares each cell with the day that falls in its place.
fn fault_in(month: Month, week_start: Weekday) -> Fault? {
  weeks = month.grid.weeks
  top_left = on_or_before(month.first, week_start)
  weeks_needed = (month.first + month.length - top_left).ceil_div(7)
  if weeks.size != weeks_needed or weeks.any(week => week.size != 7) { return :wrong_shape }

  for row, week in weeks {
    for column, cell in week {
      day = top_left + 7 * row + column
      if cell.weekday != weekday_of(day) { return :wrong_weekday }
      date = day - month.first + 1
      is_right = match cell.day {
        some(shown) => shown == date and date <= month.length
        none => date < 1 or date > month.length
      }

      if not is_right { return :wrong_date }
    }
  }

  none
}

pub fn Year.span(self) -> Span {
  december = @months[11]
  Span { first: @months[0].first, last: december.first + december.length - 1 }
}

pub fn Month.title(self) -> Str { time.month_names[@grid.month - 1] }

// Returns the day that one of this month's cells stands for, or none if it's blank.
pub fn Month.day_in(self, cell: Cell) -> Day? { cell.day.map(date => @first + date - 1) }

pub fn Month.columns(self) -> List<Weekday> { @grid.weeks[0].map(cell => cell.weekday) }
