// Makes up holiday rules that crowd around a New Year, and runs them through the real main. The
// model asks of each date whether a rule falls on it, and calls none of the program's code.
import time { Date }
import server/scenarios { run_command, write_file }
import ./command { with_schedule }
import ./towns { new_year, plus, weekday_name }

type Year = Int where 1 <= it <= 9998
type DaysFromNewYear = Int where -9 <= it <= 8
type Shift = Int where -60 <= it <= 60
type Nth = Int where 1 <= it <= 5  // 5 stands for the last.

table Observed | words: Str {
  not_at_all   | ""
  nearest      | " observed nearest weekday"
  if_sunday    | " observed Monday if Sunday"
  next_free    | " observed next free weekday"
}

// A small number stands for a month and day near New Year, or for that day's weekday in 2027.
type Rule =
  | plain(DaysFromNewYear, Observed)
  | shifted(DaysFromNewYear, Shift)
  | weekday(Nth, DaysFromNewYear, time.Month, Shift)

type Rules = List<Rule> where it.size <= 12

data Town {
  year: Year,
  rules: Rules,
  crowd: [Observed?; 10],  // more rules, for days in a row, since drawn ones seldom share a weekend
  dated: List<DaysFromNewYear>,
  exceptions: List<u8>,
}

fn sample(days: Int) -> Date { plus(new_year(2027), days) }

fn shift_words(shift: Int) -> Text {
  if shift == 0 {
    ""
  } else {
    "{shift.abs()} days {if shift < 0 { "before" } else { "after" }} "
  }
}

// Returns its words, up to any "observed".
fn Rule.timing(self) -> Text {
  match self {
    :plain(days, _) => Rule.shifted(days, 0).timing()
    :shifted(days, shift) =>
      "{shift_words(shift)}every {time.month_names[sample(days).month - 1]} {sample(days).day}"
    :weekday(nth, days, month, shift) => {
      ordinal = ["first", "second", "third", "fourth", "last"][nth - 1]
      weekday = weekday_name(sample(days))
      "{shift_words(shift)}every {ordinal} {weekday} in {time.month_names[month - 1]}"
    }
  }
}

fn Rule.observed(self) -> Observed {
  if self is :plain(_, observed) { observed } else { :not_at_all }
}

fn Rule.falls_on(self, date: Date) -> Bool {
  match self {
    :plain(days, _) => date.month == sample(days).month and date.day == sample(days).day
    :shifted(days, shift) => Rule.plain(days, :not_at_all).falls_on(plus(date, -shift))
    :weekday(nth, days, month, shift) => {
      anchor = plus(date, -shift)
      is_nth = if nth == 5 { plus(anchor, 7).month != month } else { (anchor.day + 6) / 7 == nth }
      anchor.month == month and anchor.weekday() == sample(days).weekday() and is_nth
    }
  }
}

fn Rule.observes(self, date: Date) -> Bool {
  match date.weekday() {
    1 => @observed() is :nearest | :if_sunday and @falls_on(plus(date, -1))
    5 => @observed() is :nearest and @falls_on(plus(date, 1))
    else => false
  }
}

// Returns the holidays from a little before the town's year to a little after it.
fn model(year: Year, rules: [Rule], dated: [Date]) -> Map<Date, Text> {
  dates = plus(new_year(year), -20).through(plus(new_year(year + 1), 20))
  var names = Map<Date, Text>()
  for date in dates {
    if dated.has(date) {
      names[date] = "Dated"
    } else if rules.find_where(rule => rule.falls_on(date)) is some(at) {
      names[date] = "Rule {at}"
    } else if rules.find_where(rule => rule.observes(date)) is some(at) {
      names[date] = "Rule {at} (observed)"
    }
  }

  for date in dates.filter(date => date.weekday() >= 6) {
    at = rules.find_where(rule => rule.observed() is :next_free and rule.falls_on(date))
      else continue
    week = plus(date, 1).through(plus(date, 6)).filter(day => day.weekday() <= 5)
    if week.first_where(day => not names.has(day)) is some(free) {
      names[free] = "Rule {at} (observed)"
    }
  }

  names
}

// Returns the town's `holiday` and `no holiday` lines, and what --holidays should print for them.
fn Town.lines_and_list(self) -> (Text, Text) {
  var lines = "", rules = List<Rule>(), dated = List<Date>()
  var drawn: List<Rule> = @rules
  for at, observed in @crowd {
    if observed is some(how) { drawn.insert(at * 7 % (drawn.size + 1), :plain(at - 7, how)) }
  }

  for rule in drawn {
    if rules.any(earlier => earlier.timing() == rule.timing()) { continue }
    lines += "holiday {rule.timing()}{rule.observed().words}: Rule {rules.size}\n"
    rules.push(rule)
  }

  for days in @dated { dated.push_unique(plus(new_year(@year), days)) }
  dated.retain(date => date.year >= 1)
  for date in dated { lines += "holiday {date}: Dated\n" }

  names = model(@year, rules, dated)
  var kept = names.keys().filter(date => date.year == @year).sorted()
  for pick in @exceptions.first_items(2) {
    if kept.is_empty() or dated.has(kept[Int(pick) % kept.size]) { continue }
    lines += "no holiday: {kept.remove(Int(pick) % kept.size)}\n"
  }

  (lines, kept.map(date => "holiday {date}: {names[date]}\n").join(""))
}

// With these crews, clashes are common.
const rounds = """
  crews work: Mon Tue Fri
  round A: every Monday
  round B: every other Friday including 2027-01-01
  """

test "the list of holidays agrees with a model" (town: Town) with scenarios {
  (lines, list) = town.lines_and_list()
  with_schedule("{rounds}\n{lines}", () => {
    result = run_command("town {town.year} --holidays")
    expect result.exit_code == 0 and result.stdout == list and result.stderr == ""
  })
}

// So few rules can't make a run of clashes that's a year long, so three years' lists are enough.
test "rules give the same results as their lists do" (town: Town) with scenarios {
  (lines, _) = town.lines_and_list()
  with_schedule("{rounds}\n{lines}", () => {
    var lists = ""
    for year in max(town.year - 1, 1)..=min(town.year + 1, 9998) {
      lists += run_command("town {year} --holidays").stdout
    }

    write_file("lists", "{rounds}\n{lists}")
    result = run_command("town {town.year}")
    expect result.exit_code is 0 | 3 and result == run_command("lists {town.year}")
  })
}
