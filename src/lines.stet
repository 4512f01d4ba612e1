// Reads one line of the clerk's schedule. README.md describes the format.
import time
import unicode
import ./days { Day, Weekday, can_be_listed, on_or_before, weekday_of }
import ./holidays { Anchor, MonthDay, Observance, Ordinal, Rule, Shift }
import ./rounds { Choice, Round }

pub type Line =
  | blank
  | town(Text)
  | crews_work(Set<Weekday>)
  | week_starts(Weekday)
  | round(Round)
  | holiday(day: Day, name: Text)
  | holiday_rule(Rule)
  | no_holiday(Day)
  | choice(round: Text, due: Day, choice: Choice)
  | extra(round: Text, day: Day)

pub data BadLine { message: Text }

pub fn parse(raw: Str) -> Line {
  claim if succeeds and result is :round(round) {
    round.choices.is_empty() and round.extras.is_empty()
  }

  spaced = raw.replace("\t", " ")
  line = unicode.trim(spaced)

  // A comment is never printed, but it mustn't take in what an editor shows as the next line.
  is_comment = line.starts_with("#")
  if line.chars.any(char => ends_a_line(char) or not is_comment and char.is_unsafe_to_print()) {
    fail BadLine { message: "the line has a control character in it" }
  }

  if line.is_empty() or is_comment { return :blank }

  (head, some(rest)) = line.cut(':') else fail unknown_line()
  value = unicode.trim(rest)
  (_, subject) = head.cut(' ')
  label = head.lower_ascii()
  match label.words().list() {
    ["town"] => :town(parse_final_name(value, "town"))
    ["crews", "work"] => :crews_work(parse_workdays(value))
    ["week", "starts"] => :week_starts(parse_weekday(value))
    ["holiday", "every", ..] | ["holiday", _, "day" | "days", ..] =>
      :holiday_rule(parse_rule(subject else "", parse_final_name(value, "holiday")))
    ["holiday", date] => :holiday(parse_day(date), parse_final_name(value, "holiday"))
    ["holiday", ..] => fail expected("holiday 2027-01-01: New Year's Day")
    ["no", "holiday"] => :no_holiday(parse_day(value))
    ["no", "holiday", ..] => fail expected("no holiday: 2027-12-24")
    ["round", ..] => :round(parse_round(parse_name(subject else "", "round"), value))
    ["combine", ..] => :choice(parse_name(subject else "", "round"), parse_day(value), :combine)
    ["move", ..] => match value.words().list() {
      [due, keyword, day] if keyword.equals_no_case_ascii("to") =>
        :choice(parse_name(subject else "", "round"), parse_day(due), :move(parse_day(day)))
      else => fail expected("move NAME: 2027-12-27 to 2027-12-24")
    }
    ["extra", ..] => :extra(parse_name(subject else "", "round"), parse_day(value))
    else => fail unknown_line()
  }
}

fn ends_a_line(char: Char) -> Bool { char is '\n'..='\r' | '\u{85}' | '\u{2028}' | '\u{2029}' }

fn unknown_line() -> BadLine {
  expected(
    "town:, crews work:, week starts:, round NAME:, holiday DATE:, holiday RULE:, no holiday:, "
      + "combine NAME:, move NAME: or extra NAME:"
  )
}

fn expected(form: Str) -> BadLine { BadLine { message: "expected {form}" } }

fn parse_name(text: Str, owner: Str) -> Text {
  name = unicode.trim(text)
  if name.is_empty() { fail BadLine { message: "the {owner} needs a name" } }
  name
}

// A name that runs to the end of its line mustn't take in a comment, or the next line, which would
// have a colon. A comment may have one too, so it's looked for first.
fn parse_final_name(text: Str, owner: Str) -> Text {
  for at, byte in text.bytes {
    if byte == '#' and text.get(at + 1) is not some('0'..='9') {
      fail BadLine {
        message: "a comment needs its own line. In the {owner}'s name, a # needs a digit right after it",
      }
    }
  }

  if text.has(':') {
    fail BadLine { message: "the {owner}'s name can't contain a colon. Is a line break missing?" }
  }

  parse_name(text, owner)
}

fn parse_day(word: Str) -> Day {
  date = time.Date.parse(word) else fail expected("a real date such as 2027-01-31, not \"{word}\"")
  day = date.day_number()
  if not can_be_listed(day) { fail expected("a year from 1 to 9998, not {date.year}") }
  day
}

fn parse_weekday(word: Str) -> Weekday {
  Weekday.parse(word) else fail expected("a weekday such as Monday or Mon, not \"{word}\"")
}

// Reads a name such as December or dec.
fn parse_month(word: Str) -> time.Month {
  at = time.month_names.find_where(
    name => word.equals_no_case_ascii(name) or word.equals_no_case_ascii(name[..3])
  ) else fail expected("a month such as December or Dec, not \"{word}\"")
  at + 1
}

fn parse_workdays(text: Str) -> Set<Weekday> {
  var workdays = Set<Weekday>()
  spaced = text.replace(",", " ")
  for word in spaced.words() {
    if not workdays.add(parse_weekday(word)) { fail BadLine { message: "{word} is listed twice" } }
  }

  if workdays.is_empty() { fail expected("crews work: Mon Tue Wed Thu Fri Sat") }
  workdays
}

fn parse_round(name: Str, rule: Str) -> Round {
  lowered = rule.lower_ascii()
  match lowered.words().list() {
    ["every", word] => Round { name, rhythm: :weekly, anchor: on_or_before(0, parse_weekday(word)) }
    ["every", "other", word, "including", date] => {
      // Naming both catches a slip in the date, which would move the round for the whole year.
      weekday = parse_weekday(word)
      anchor = parse_day(date)
      if weekday_of(anchor) != weekday {
        fail BadLine { message: "{date} is a {weekday_of(anchor).title}, not a {weekday.title}" }
      }

      Round { name, rhythm: :alternate_weeks, anchor }
    }
    else => fail expected("\"every Monday\" or \"every other Monday including 2027-01-04\"")
  }
}

fn parse_rule(text: Str, name: Str) -> Rule {
  lowered = text.lower_ascii()
  words = lowered.words().list()
  match words {
    ["every", month, day, "observed", ..] => Rule {
      anchor: :date(parse_month_day(parse_month(month), day)),
      observance: parse_observance(words[4..]),
      name,
    }
    _ if words.has("observed") => fail BadLine {
      message: "only a month and day, with no days before or after, can be observed",
    }
    ["every", ..] => Rule { anchor: parse_anchor(words[1..]), name }
    [count, "day" | "days", "before", "every", ..] => Rule {
      anchor: parse_anchor(words[4..]),
      shift: -parse_day_count(count),
      name,
    }
    [count, "day" | "days", "after", "every", ..] => Rule {
      anchor: parse_anchor(words[4..]),
      shift: parse_day_count(count),
      name,
    }
    else => fail expected("a rule such as \"2 days before every Easter\"")
  }
}

fn parse_observance(words: [Str]) -> Observance {
  match words {
    ["nearest", "weekday"] => :nearest_weekday
    ["monday", "if", "sunday"] => :monday_if_sunday
    ["next", "free", "weekday"] => :next_free_weekday
    else =>
      fail expected("observed \"nearest weekday\", \"Monday if Sunday\" or \"next free weekday\"")
  }
}

fn parse_day_count(word: Str) -> Shift {
  if word.parse_digits(10) is some(count) and 1 <= count <= 60 { return count }
  fail expected("from 1 to 60 days, not \"{word}\"")
}

fn parse_anchor(words: [Str]) -> Anchor {
  match words {
    ["easter"] => :easter
    [month, day] => :date(parse_month_day(parse_month(month), day))
    [word, weekday, "in", month] => {
      ordinal = Ordinal.from_name(word)
        else fail expected("first, second, third, fourth or last, not \"{word}\"")
      :weekday_in(ordinal, parse_weekday(weekday), parse_month(month))
    }
    else => fail expected("\"every December 24\", \"every last Monday in May\" or \"every Easter\"")
  }
}

fn parse_month_day(month: time.Month, word: Str) -> MonthDay {
  if word.parse_digits(10) is some(day) and 1 <= day <= time.days_in_month(1, month) {
    return MonthDay { month, day }
  }

  fail expected("a day that {time.month_names[month - 1]} has every year, not \"{word}\"")
}
