// Runs the real main on schedules whose lists of holidays may be incomplete.
import time { Date }
import server/scenarios { run_command }
import ./command { elm, maple_falls, printed, saved, with_schedule }

test "the clerk is warned of a year with no holidays, and still gets calendars" with scenarios {
  with_schedule("crews work: Mon\nround A: every Monday", () => {
    result = run_command("town 2027")
    expect result.exit_code == 0 and result.stdout.ends_with("No pickups are moved.\n")
    expect result.stderr.lines().map(line => line.trim_prefix("pickups: warning: ")) == [
      "no holidays are listed for 2026. If it has any, a delay from its December may be missing.",
      "no holidays are listed for 2027. If it has any, their delays are missing.",
      "no holidays are listed for 2028. If it has any, a delay into its January may be wrong.",
    ]
  })
}

test "the example town is warned about 2028 if it reuses 2027's schedule" with scenarios {
  with_schedule(maple_falls, () => {
    result = run_command("town 2028")
    expect result.exit_code == 0 and result.stdout.contains("North trash, 2028")
    expect result.stderr.lines().map(line => line.trim_prefix("pickups: warning: ")) == [
      "the only holidays listed for 2028 are in January. If it has others, their delays are missing.",
      "no holidays are listed for 2029. If it has any, a delay into its January may be wrong.",
    ]
  })
}

test "a schedule that's reused for the year after or before still gives calendars" with scenarios {
  schedule = """
    {elm}
    round South trash: every Friday
    holiday 2026-12-25: Christmas Day
    holiday 2027-01-01: New Year's Day
    holiday 2027-05-31: Memorial Day
    holiday 2027-11-25: Thanksgiving
    holiday 2027-12-25: Christmas Day
    holiday 2028-01-01: New Year's Day
    """

  with_schedule(schedule, () => {
    expect run_command("town 2028")
      == printed(saved("reused-2028.out"), warnings: only_in(2028, "January") + none_after(2029))

    expect run_command("town 2026")
      == printed(saved("reused-2026.out"), warnings: none_before(2025) + only_in(2026, "December"))
  })
}

test "several holidays that are all in January are warned of" with scenarios {
  schedule = """
    {elm}
    round North recycling: every other Monday including 2027-01-04
    holiday 2027-12-24: Christmas Eve
    holiday 2028-01-03: New Year's Day (observed)
    holiday 2028-01-31: Founders' Day
    holiday 2029-01-01: New Year's Day
    """

  with_schedule(schedule, () => {
    expect run_command("town 2028")
      == printed(saved("january-2028.out"), warnings: only_in(2028, "January"))
  })
}

test "a year with holidays in both January and December isn't warned of" with scenarios {
  schedule = """
    {elm}
    round South trash: every Friday
    holiday 2026-12-25: Christmas Day
    holiday 2027-01-01: New Year's Day
    holiday 2027-12-25: Christmas Day
    holiday 2028-01-01: New Year's Day
    """

  with_schedule(schedule, () => {
    expect run_command("town 2027") == printed(saved("winter-2027.out"))
  })
}

test "the last year isn't warned about 9999" with scenarios {
  schedule = """
    {elm}
    round South trash: every Friday
    holiday 9997-12-25: Christmas Day
    holiday 9998-07-04: Independence Day
    holiday 9998-12-25: Christmas Day
    """

  with_schedule(schedule, () => {
    expect run_command("town 9998") == printed(saved("last-9998.out"))
  })
}

test "the first year is warned about year 2, but not about year 0" with scenarios {
  with_schedule("{elm}\nround A: every Friday\nholiday 0001-07-04: Off", () => {
    result = run_command("town 1")
    expect result.exit_code == 0 and result.stderr == none_after(2)
  })
}

// Holidays are drawn from these, so that a year's are often all in one month.
table Place     | month: Int | day: Int {
  new_year      | 1          | 1
  january_end   | 1          | 31
  february      | 2          | 1
  summer        | 7          | 4
  november      | 11         | 30
  december      | 12         | 1
  new_years_eve | 12         | 31
}

type Year = Int where 1 <= it <= 9998
type YearsAway = Int where -2 <= it <= 2
data Holiday { years_away: YearsAway, place: Place }

fn expected_warnings(dates: [Date], year: Int) -> Text {
  var text = ""
  if year > 1 and not dates.any(date => date.year == year - 1) { text += none_before(year - 1) }

  own = dates.filter(date => date.year == year)
  if own.is_empty() {
    text += warning("no holidays are listed for {year}. If it has any, their delays are missing")
  } else if own.all(date => date.month == 1) {
    text += only_in(year, "January")
  } else if own.all(date => date.month == 12) {
    text += only_in(year, "December")
  }

  if year < 9998 and not dates.any(date => date.year == year + 1) { text += none_after(year + 1) }
  text
}

// Some of the holidays fall on days when crews don't work, and they count all the same.
test "the warnings agree with a model" (year: Year, holidays: List<Holiday>) with scenarios {
  var schedule = "crews work: Mon Tue Wed Thu\nround A: every Monday", dates = List<Date>()
  for holiday in holidays {
    listed_year = Year.of(year + holiday.years_away) else continue
    date = Date.of(listed_year, holiday.place.month, holiday.place.day) else panic("that's a date")
    dates.push_unique(date)
  }

  for date in dates { schedule += "\nholiday {date}: Off" }
  with_schedule(schedule, () => {
    result = run_command("town {year}")
    expect result.exit_code == 0 and result.stdout.starts_with("A, {year}\n")
    expect result.stderr == expected_warnings(dates, year)
  })
}

fn warning(message: Str) -> Text { "pickups: warning: {message}.\n" }

fn only_in(year: Int, month: Str) -> Text {
  warning(
    "the only holidays listed for {year} are in {month}. If it has others, their delays are missing"
  )
}

fn none_before(year: Int) -> Text {
  warning(
    "no holidays are listed for {year}. If it has any, a delay from its December may be missing"
  )
}

fn none_after(year: Int) -> Text {
  warning("no holidays are listed for {year}. If it has any, a delay into its January may be wrong")
}
