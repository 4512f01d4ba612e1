import ./days { YearNumber, date_of }
import ./schedule { Schedule }

// Returns a year's holidays, each as its month, day and name, from a schedule with these lines.
fn listed(year: YearNumber, lines: [Str]) -> List<Text> {
  schedule = Schedule.parse("crews work: Mon\nround A: every Monday\n{lines.join("\n")}")
  schedule.holidays_in(year).map(((day, name)) => "{"{date_of(day)}"[5..]} {name}")
}

test "Easter is on its published dates, including the earliest, the latest and the special cases" {
  for date in [
    "1818-03-22", "1943-04-25", "1954-04-18", "1981-04-19", "2000-04-23", "2027-03-28",
    "2038-04-25", "2049-04-18", "2076-04-19", "2100-03-28", "2285-03-22",
  ] {
    expect "{date_of(easter(date[..4].to_int() else panic("that's a year")))}" == date
  }
}

// This is the formula that Nature printed in 1876, which uses no epacts or day counts.
test "Easter agrees with another method in every year" {
  for year in 0..10_000 {
    (a, b, c) = (year % 19, year / 100, year % 100)
    h = (19 * a + b - b / 4 - (b - (b + 8) / 25 + 1) / 3 + 15) % 30
    l = (32 + 2 * (b % 4) + 2 * (c / 4) - h - c % 4) % 7
    n = h + l - 7 * ((a + 11 * h + 22 * l) / 451) + 114
    expect date_of(easter(year)) == time.Date.of(year, n / 31, n % 31 + 1)
  }
}

test "the last weekday of a month is its fourth or its fifth" {
  lines = ["holiday every last Tue in Feb: Last", "holiday every fourth Tue in Feb: Fourth"]
  expect listed(2027, lines) == ["02-23 Last"]
  expect listed(2028, lines) == ["02-22 Fourth", "02-29 Last"]
}

test "a rule's days cross New Year, even from the years 0 and 9999" {
  lines = ["holiday 1 day before every January 1: Eve", "holiday 60 days after every Dec 31: Late"]
  expect listed(each(1, 2027, 9998), lines) == ["03-01 Late", "12-31 Eve"]
  expect listed(2028, lines) == ["02-29 Late", "12-31 Eve"]
}

test "days outside the years 1 to 9998 are dropped" {
  var holidays = Map<Day, Text>()
  add_rule_days(edit holidays, [Rule { anchor: :easter, name: "Easter" }])
  expect holidays.size == 9998 and holidays.all((day, _) => 1 <= date_of(day).year <= 9998)
}

test "a day that's given twice is named by its dated line, or else by the earliest rule" {
  lines = [
    "holiday 1 day before every January 1: Eve",
    "holiday every December 31: Last day",
    "holiday 2027-12-31: Dated",
  ]

  expect listed(2026, lines) == ["12-31 Eve"] and listed(2027, lines) == ["12-31 Dated"]
  expect listed(2026, lines.reversed()) == ["12-31 Last day"]
}
