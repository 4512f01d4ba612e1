import ./days { YearNumber, date_of }
import ./schedule { Schedule }

// Returns a year's holidays, each as its month, day and name, from a schedule with these lines.
fn listed(year: YearNumber, lines: [Str]) -> List<Text> {
  schedule = Schedule.parse("crews work: Mon\nround A: every Monday\n{lines.join("\n")}")
  schedule.holidays_in(year).map(((day, name)) => "{"{date_of(day)}"[5..]} {name}")
}

test "Easter is on its published dates, including the earliest, the latest and the special cases" {
  for date in [
    "1818-03-22", "1943-04-25", "1954-04-18", "1981-04-19", "2000-04-23", "2027-03-28",
    "2038-04-25", "2049-04-18", "2076-04-19", "2100-03-28", "2285-03-22",
  ] {
    expect "{date_of(easter(date[..4].to_int() else panic("that's a year")))}" == date
  }
}

// This is the formula that Nature printed in 1876, which uses no epacts or day counts.
test "Easter agrees with another method in every year" {
  for year in 0..10_000 {
    (a, b, c) = (year % 19, year / 100, year % 100)
    h = (19 * a + b - b / 4 - (b - (b + 8) / 25 + 1) / 3 + 15) % 30
    l = (32 + 2 * (b % 4) + 2 * (c / 4) - h - c % 4) % 7
    n = h + l - 7 * ((a + 11 * h + 22 * l) / 451) + 114
    expect date_of(easter(year)) == time.Date.of(year, n / 31, n % 31 + 1)
  }
}

test "the last weekday of a month is its fourth or its fifth" {
  lines = ["holiday every last Tue in Feb: Last", "holiday every fourth Tue in Feb: Fourth"]
  expect listed(2027, lines) == ["02-23 Last"]
  expect listed(2028, lines) == ["02-22 Fourth", "02-29 Last"]
}

test "a rule's days cross New Year, even from the years 0 and 9999" {
  lines = ["holiday 1 day before every January 1: Eve", "holiday 60 days after every Dec 31: Late"]
  expect listed(each(1, 2027, 9998), lines) == ["03-01 Late", "12-31 Eve"]
  expect listed(2028, lines) == ["02-29 Late", "12-31 Eve"]
}

test "days outside the years 1 to 9998 are dropped" {
  var holidays = Map<Day, Text>()
  add_rule_days(edit holidays, [Rule { anchor: :easter, name: "Easter" }])
  expect holidays.size == 9998 and holidays.all((day, _) => 1 <= date_of(day).year <= 9998)
}

test "a day that's given twice is named by its dated line, or else by the earliest rule" {
  lines = [
    "holiday 1 day before every January 1: Eve",
    "holiday every December 31: Last day",
    "holiday 2027-12-31: Dated",
  ]

  expect listed(2026, lines) == ["12-31 Eve"] and listed(2027, lines) == ["12-31 Dated"]
  expect listed(2026, lines.reversed()) == ["12-31 Last day"]
}

// July 4 is a Friday in 2025, a Saturday in 2026 and a Sunday in 2027.
test "a holiday on a weekend keeps its own date, and may add a second day" {
  (observance, saturday, sunday) = each(
    ("nearest weekday", "07-03 A (observed), 07-04 A", "07-04 A, 07-05 A (observed)"),
    ("Monday if Sunday", "07-04 A", "07-04 A, 07-05 A (observed)"),
    ("next free weekday", "07-04 A, 07-06 A (observed)", "07-04 A, 07-05 A (observed)"),
  )

  lines = ["holiday every July 4 observed {observance}: A"]
  expect listed(2025, lines) == ["07-04 A"]
  expect listed(2026, lines).join(", ") == saturday and listed(2027, lines).join(", ") == sunday
}

test "a rule's own date is named before an earlier rule's observed day" {
  lines = ["holiday every Dec 25 observed nearest weekday: Day", "holiday every Dec 24: Eve"]
  expect listed(2027, lines) == ["12-24 Eve", "12-25 Day"]
}

test "free weekdays are handed out in date order, even across New Year" {
  lines = [
    "holiday every January 1 observed next free weekday: Day",
    "holiday every December 31 observed next free weekday: Eve",
  ]

  expect listed(2023, lines)
    == ["01-01 Day", "01-02 Eve (observed)", "01-03 Day (observed)", "12-31 Eve"]

  // December 31 of the year 0 is a Sunday.
  expect listed(1, lines) == ["01-01 Day", "01-02 Eve (observed)", "12-31 Eve"]
}

test "a free weekday is found after the other observed days, and only in the coming week" {
  var lines: List<Text> = [
    "holiday every July 3 observed next free weekday: A",
    "holiday every July 4 observed Monday if Sunday: B",
    "holiday every July 10 observed nearest weekday: C",
    "holiday every July 6: D",
    "holiday 2027-07-07: E",
  ]

  expect listed(2027, lines).filter(line => line.contains("A")) == ["07-03 A", "07-08 A (observed)"]
  lines.push("holiday 2027-07-08: F")
  expect listed(2027, lines).filter(line => line.contains("A")) == ["07-03 A"]
}

test "an exception takes out one day, and moves no observed day" {
  lines = [
    "holiday every Dec 25 observed next free weekday: A",
    "holiday every Dec 26 observed next free weekday: B",
  ]

  expect listed(2027, ["no holiday: 2027-12-25", lines[0], lines[1]])
    == ["12-26 B", "12-27 A (observed)", "12-28 B (observed)"]
  expect listed(2027, ["no holiday: 2027-12-27", lines[0], lines[1]])
    == ["12-25 A", "12-26 B", "12-28 B (observed)"]
}
