// Decides when to warn the clerk that holidays may be missing from the schedule, and what to say.
import time
import ./days { YearNumber, date_of }
import ./schedule { Schedule }

// A year whose list of holidays looks forgotten.
pub data Warning {
  year: YearNumber,
  only_month: time.Month?,  // the month that all of its holidays are in, unless it has none
}

// Whether every holiday that's listed for the year is in this month, as is true if it has none.
pub spec fn lists_only(schedule: Schedule, year: Int, month: Int) -> Bool {
  every day, _ in schedule.crews.holidays {
    if time.date_of_epoch_day(day).year == year { time.date_of_epoch_day(day).month == month }
  }
}

spec fn lists_none(schedule: Schedule, year: Int) -> Bool {
  every day, _ in schedule.crews.holidays { time.date_of_epoch_day(day).year != year }
}

// Delays cross New Year, so a year's calendar depends on three years' holidays. A year that has
// none is more likely forgotten than free of them. So is the year itself if it has only January's
// or only December's, which the schedule for the year before or after would list.
pub fn warnings_for(schedule: Schedule, year: YearNumber) -> List<Warning> {
  // The year itself is warned of exactly when another year's schedule could account for its list.
  claim (any warning in result { warning.year == year })
    == (lists_only(schedule, year, 1) or lists_only(schedule, year, 12))

  // Any other year is warned of exactly when it's next to this one, could have holidays listed, and
  // has none.
  claim every other: Int {
    if other != year {
      (any warning in result { warning.year == other })
        == (year - 1 <= other <= year + 1 and 1 <= other <= 9998 and lists_none(schedule, other))
    }
  }

  // What a warning says of its year is true.
  claim every warning in result {
    match warning.only_month {
      some(month) =>
        lists_only(schedule, warning.year, month) and not lists_none(schedule, warning.year)
      none => lists_none(schedule, warning.year)
    }
  }

  var warnings = List<Warning>()
  for other in year - 1..=year + 1 {
    if YearNumber.of(other) is none { continue }  // A schedule can't list its holidays.
    months = holiday_months(schedule, other)
    if months.is_empty() {
      warnings.push(Warning { year: other, only_month: none })
    } else if other == year and months[0] is 1 | 12 and months.all(month => month == months[0]) {
      warnings.push(Warning { year, only_month: months[0] })
    }
  }

  warnings
}

// Returns the month of each holiday that's listed for the year, whether or not crews work that day.
fn holiday_months(schedule: Schedule, year: Int) -> List<time.Month> {
  claim result.is_empty() == lists_none(schedule, year)
  claim every month: Int {
    lists_only(schedule, year, month) == every listed in result { listed == month }
  }

  var months = List<time.Month>()
  for day, _ in schedule.crews.holidays {
    date = date_of(day)
    if date.year == year { months.push(date.month) }
  }

  months
}

pub fn Warning.message(self, printed_year: YearNumber) -> Text {
  harm = if @year < printed_year {
    "a delay from its December may be missing"
  } else if @year > printed_year {
    "a delay into its January may be wrong"
  } else {
    "their delays are missing"
  }

  month = @only_month else return "no holidays are listed for {@year}. If it has any, {harm}"
  name = time.month_names[month - 1]
  "the only holidays listed for {@year} are in {name}. If it has others, {harm}"
}
