// Holidays that are given by a yearly rule, and the days that they come to.
import time
import ./days {
  Day, Weekday, can_be_listed, first_of, first_of_month, is_listable, on_or_before, weekday_number,
  weekday_of,
}

// Which of a month's Mondays, say, is meant.
pub type Ordinal = first | second | third | fourth | last

// A date that every year has, so it's never February 29.
pub data MonthDay { month: time.Month, day: time.Day } where day <= time.days_in_month(1, month)

// What comes after "every".
pub type Anchor = date(MonthDay) | weekday_in(Ordinal, Weekday, time.Month) | easter

// It's negative for days before.
pub type Shift = Int where -60 <= it <= 60

// How a second day is found for a holiday that's on a weekend.
pub type Observance = nearest_weekday | monday_if_sunday | next_free_weekday

pub data Rule { anchor: Anchor, shift: Shift = 0, observance: Observance? = none, name: Text }

fn weekday_in(ordinal: Ordinal, weekday: Weekday, year: time.Year, month: time.Month) -> Day {
  // It's that weekday, it's in the month, and the right number of others come before or after it.
  spec start = first_of(year, month)
  spec end = start + time.month_length(year, month)
  claim weekday_of(result) == weekday and start <= result < end
  claim if ordinal is :last { result + 7 >= end } else { (result - start) / 7 == Int(ordinal) }

  latest_date = match ordinal {
    :first => 7
    :second => 14
    :third => 21
    :fourth => 28
    :last => time.days_in_month(year, month)
  }

  on_or_before(first_of_month(year, month) + latest_date - 1, weekday)
}

// Western Easter is the Sunday after the first full moon from March 21 on, by the Gregorian
// calendar's table of moons. This follows Knuth, The Art of Computer Programming, section 1.3.2.
fn easter(year: time.Year) -> Day {
  // It's a Sunday from March 22 to April 25.
  claim weekday_of(result) == :sunday and first_of(year, 3) + 21 <= result <= first_of(year, 4) + 24

  golden_number = year % 19 + 1
  century = year / 100 + 1
  dropped_leap_days = 3 * century / 4 - 12
  moon_correction = (8 * century + 5) / 25 - 5
  var epact = (11 * golden_number + 20 + moon_correction - dropped_leap_days).floor_mod(30)
  if epact == 24 or epact == 25 and golden_number > 11 { epact += 1 }

  full_moon = first_of_month(year, 3) + 20 + (23 - epact).floor_mod(30)
  on_or_before(full_moon + 7, :sunday)
}

// A shift can take the day into the year before or after.
fn Rule.own_day(self, year: time.Year) -> Day {
  anchor_day = match @anchor {
    :date(date) => first_of_month(year, date.month) + date.day - 1
    :weekday_in(ordinal, weekday, month) => weekday_in(ordinal, weekday, year, month)
    :easter => easter(year)
  }

  anchor_day + @shift
}

fn Rule.observed_name(self) -> Text { "{@name} (observed)" }

// Whether a holiday that's on `day` may be observed on `second`. Monday is 0.
spec fn is_observed_on(observance: Observance, day: Day, second: Day) -> Bool {
  weekday = weekday_number(day)
  match observance {
    :nearest_weekday => weekday == 5 and second == day - 1 or weekday == 6 and second == day + 1
    :monday_if_sunday => weekday == 6 and second == day + 1
    :next_free_weekday => weekday >= 5 and day < second < day + 7 and weekday_number(second) < 5
  }
}

// Returns the second day for a holiday that's on `day`, given the holidays so far.
fn observed_day(observance: Observance, day: Day, holidays: Map<Day, Text>) -> Day? {
  claim if result is some(second) { is_observed_on(observance, day, second) }

  // A free weekday is the first that there is.
  claim if observance is :next_free_weekday {
    (result is not some(second) or not holidays.has(second)) and every other: Day {
      if is_observed_on(observance, day, other) and not holidays.has(other) {
        result is some(first) and first <= other
      }
    }
  } else {
    every other: Day {
      if is_observed_on(observance, day, other) { result == other }
    }
  }

  weekday = weekday_of(day)
  if weekday is not :saturday | :sunday { return none }

  monday = on_or_before(day + 2, :monday)
  match observance {
    :nearest_weekday => if weekday is :saturday { day - 1 } else { monday }
    :monday_if_sunday => if weekday is :saturday { none } else { monday }
    :next_free_weekday => {
      for free in monday..monday + 5 {
        if not holidays.has(free) { return free }
      }

      none
    }
  }
}

// A day keeps the first name that it's given.
fn add_day(edit holidays: Map<Day, Text>, day: Day, name: Str) {
  claim every other: Day {
    holidays.has(other) == ((old holidays).has(other) or other == day and is_listable(day))
  }

  claim every other, kept in old holidays { holidays.get(other) == kept }

  if can_be_listed(day) and not holidays.has(day) { holidays[day] = name }
}

// Adds the rules' days to the dated holidays. It adds every year's, since a choice or a run of
// clashes can depend on any of them. The years 0 and 9999 count for the days that cross New Year.
pub fn add_rule_days(edit holidays: Map<Day, Text>, rules: [Rule]) {
  // A dated holiday is never lost or renamed.
  claim every day, name in old holidays { holidays.get(day) == name }

  // No rule misses a year.
  claim every rule in rules {
    every year in 0..10_000 {
      if is_listable(rule.own_day(year)) { holidays.has(rule.own_day(year)) }
    }
  }

  // Crews are never given a day off that no line accounts for.
  claim are_accounted_for(holidays, old holidays, rules)

  for rule in rules {
    invariant are_accounted_for(holidays, old holidays, rules)

    for year in 0..10_000 { add_day(edit holidays, rule.own_day(year), rule.name) }
  }

  // Those that look for a free day go last, in order of their own dates.
  var waiting = List<(Day, Size)>()
  for at, rule in rules {
    invariant are_accounted_for(holidays, old holidays, rules) and are_waiting(waiting, rules)

    observance = rule.observance else continue
    for year in 0..10_000 {
      day = rule.own_day(year)
      if observance is :next_free_weekday {
        waiting.push((day, at))
      } else if observed_day(observance, day, holidays) is some(second) {
        add_day(edit holidays, second, rule.observed_name())
      }
    }
  }

  waiting.sort()
  for (day, at) in waiting {
    if observed_day(:next_free_weekday, day, holidays) is some(second) {
      add_day(edit holidays, second, rules[at].observed_name())
    }
  }
}

// Whether each holiday is a dated one, or a rule's own day, or a day that a rule may observe.
spec fn are_accounted_for(holidays: Map<Day, Text>, dated: Map<Day, Text>, rules: [Rule]) -> Bool {
  every day, _ in holidays {
    dated.has(day)
      or is_listable(day) and any rule in rules {
        any year in 0..10_000 {
          day == rule.own_day(year)
            or rule.observance is some(how) and is_observed_on(how, rule.own_day(year), day)
        }
      }
  }
}

spec fn are_waiting(waiting: [(Day, Size)], rules: [Rule]) -> Bool {
  every entry in waiting {
    entry.1 < rules.size
      and rules[entry.1].observance is some(:next_free_weekday)
      and any year in 0..10_000 { entry.0 == rules[entry.1].own_day(year) }
  }
}
