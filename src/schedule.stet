// The clerk's schedule: its lines, in any order, put together and checked against one another.
import unicode
import ./crews { Crews }
import ./days { Day, Weekday, YearNumber, date_of, first_of, first_of_month, weekday_of }
import ./holidays { Anchor, Rule, Shift, add_rule_days }
import ./lines
import ./rounds { Choice, Round }

pub data Schedule { town: Text?, crews: Crews, rounds: List<Round> }

// The line number is none if the mistake is a line that's missing.
pub data Mistake { line_number: Int?, message: Text }

// A schedule that's being put together. Its lines come in any order, so those that depend on others
// wait here until all have been read.
data Draft {
  town: Text? = none,
  crews: Crews = Crews { workdays: Set(), holidays: Map(), week_start: :monday },
  rounds: List<Round> = [],
  rules: List<Rule> = [],
  exceptions: List<ExceptionLine> = [],
  extras: List<ExtraLine> = [],
  choices: List<ChoiceLine> = [],
  round_positions: Map<Text, Int> = Map(),  // by the round's key
  line_numbers: Map<Subject, Int> = Map(),
}

data ExceptionLine { line_number: Int, day: Day }
data ChoiceLine { line_number: Int, round: Text, due: Day, choice: Choice }
data ExtraLine { line_number: Int, round: Text, day: Day }

// The round is due on a day that crews work, so only a holiday can delay it. Each of its choices
// settles a clash, so none is ignored.
spec fn fits_crews(crews: Crews, round: Round) -> Bool {
  crews.work_on(round.anchor) and round.choices_fit(crews)
}

pub fn Schedule.parse(text: Str) -> Schedule {
  claim if succeeds {
    every round in result.rounds { fits_crews(result.crews, round) }
  }

  claim if succeeds {
    every round in result.rounds { round.extras_fit(result.crews) }
  }

  // Each pass stops at its first mistake, so their order decides which one the clerk is told of.
  var draft = Draft.read(text)
  draft.check_required_lines()
  draft.apply_holiday_rules()
  draft.check_round_weekdays()
  draft.add_extras()
  draft.add_choices()
  Schedule { town: draft.town, crews: draft.crews, rounds: draft.rounds }
}

// Returns the year's holidays in date order, whether or not crews work on their days.
pub fn Schedule.holidays_in(self, year: YearNumber) -> List<(Day, Text)> {
  claim every day in first_of(year, 1)..first_of(year + 1, 1) {
    if @crews.holidays.has(day) {
      any entry in result { entry.0 == day }
    }
  }

  claim every entry in result {
    first_of(year, 1) <= entry.0 < first_of(year + 1, 1) and @crews.holidays.get(entry.0) == entry.1
  }

  claim every at in 1..result.size { result[at - 1].0 < result[at].0 }

  var listed = List<(Day, Text)>()
  for day in first_of_month(year, 1)..first_of_month(year + 1, 1) {
    if @crews.holidays.get(day) is some(name) { listed.push((day, name)) }
  }

  listed
}

// Refuses a line that can't be read, or that repeats another.
fn Draft.read(text: Str) -> Draft {
  claim if succeeds {
    every round in result.rounds { round.choices.is_empty() and round.extras.is_empty() }
  }

  var draft = Draft {}
  for at, raw in text.trim_prefix("\u{feff}").lines() {
    line_number = at + 1
    line = lines.parse(raw) catch e { fail mistake_on(line_number, e.message) }
    subject = subject_of(line) else continue
    if draft.line_numbers.get(subject) is some(earlier) {
      fail mistake_on(line_number, "line {earlier} already gives {subject.description()}")
    }

    draft.line_numbers[subject] = line_number
    draft.add_line(line, line_number)
  }

  draft
}

fn Draft.add_line(edit self, take line: lines.Line, line_number: Int) {
  match take line {
    :blank => {}
    :town(name) => @town = name
    :crews_work(workdays) => @crews.workdays = workdays
    :week_starts(weekday) => @crews.week_start = weekday
    :round(round) => {
      @round_positions[round_key(round.name)] = @rounds.size
      @rounds.push(round)
    }
    :holiday(day, name) => @crews.holidays[day] = name
    :holiday_rule(rule) => @rules.push(rule)
    :no_holiday(day) => @exceptions.push(ExceptionLine { line_number, day })
    :choice(round, due, choice) => @choices.push(ChoiceLine { line_number, round, due, choice })
    :extra(round, day) => @extras.push(ExtraLine { line_number, round, day })
  }
}

fn Draft.check_required_lines(self) {
  if @crews.workdays.is_empty() { fail missing("crews work: Mon Tue Wed Thu Fri Sat") }
  if @rounds.is_empty() { fail missing("round Trash: every Monday") }
}

// Adds the rules' days to the dated holidays, and then takes out the exceptions.
fn Draft.apply_holiday_rules(edit self) {
  add_rule_days(edit @crews.holidays, @rules)
  for line in @exceptions {
    line.apply(edit @crews.holidays, dated_line: @line_numbers.get(:holiday(line.day)))
  }
}

// An exception that takes out no rule's day is refused, since its date is likely to be a slip.
fn ExceptionLine.apply(self, edit holidays: Map<Day, Text>, dated_line: Int?) {
  // It takes out its own day, and changes no other.
  claim succeeds == (dated_line is none and (old holidays).has(@day))
  claim if succeeds { not holidays.has(@day) }
  claim every day: Day { day == @day or holidays.get(day) == (old holidays).get(day) }

  if dated_line is some(number) {
    fail mistake_on(@line_number, "line {number} lists a holiday on this date")
  }

  if holidays.swap_remove(@day) is none {
    fail mistake_on(@line_number, "no rule gives a holiday on this date")
  }
}

fn Draft.check_round_weekdays(self) {
  claim succeeds == every round in @rounds { @crews.work_on(round.anchor) }

  for round in @rounds {
    if not @crews.is_workday(round.anchor) {
      fail mistake_on(@line_numbers[:round(round_key(round.name))], no_work_on(round.anchor))
    }
  }
}

// No pickup has been moved yet, so a move to an extra pickup's day is left to `ChoiceLine.check`.
fn Draft.add_extras(edit self) {
  proved require every round in @rounds { round.choices.is_empty() and round.extras.is_empty() }
  proved require every round in @rounds { @crews.work_on(round.anchor) }

  claim every round in @rounds { fits_crews(@crews, round) and round.extras_fit(@crews) }

  for line in @extras {
    at = @find_round(line.round, line.line_number)
    line.check(@crews, @rounds[at])
    @rounds[at].extras.add(line.day)
  }
}

// Nothing moves an extra pickup, and it moves no other, so it needs an open day to itself.
fn ExtraLine.check(self, crews: Crews, round: Round) {
  claim succeeds
    == (crews.can_collect_on(@day) and every due: Day {
      not (round.is_due(due) and round.has_fate(crews, due, :by_rule(@day)))
    })

  if not crews.is_workday(@day) { fail mistake_on(@line_number, no_work_on(@day)) }
  if crews.holidays.get(@day) is some(name) {
    fail mistake_on(@line_number, "crews are off that day, for {name}")
  }

  // A delay ends before the next pickup is due, so no earlier one can reach this day.
  due = round.latest_due(@day)
  if round.fate(crews, due) is :by_rule(day) and day == @day {
    fail mistake_on(
      @line_number,
      "{round.name} already goes out that day, for the pickup due {date_of(due)}",
    )
  }
}

fn Draft.add_choices(edit self) {
  proved require every round in @rounds { fits_crews(@crews, round) and round.extras_fit(@crews) }

  claim every round in @rounds { fits_crews(@crews, round) and round.extras_fit(@crews) }

  for line in @choices {
    invariant every round in @rounds { round.extras_fit(@crews) }

    at = @find_round(line.round, line.line_number)
    line.check(@crews, @rounds[at], @line_numbers)
    @rounds[at].choices[line.due] = line.choice
  }
}

// A choice that settles no clash is refused, or the clerk would think that it had been followed.
// So is a move to an extra pickup's day, though that mistake is reported on the `extra` line.
fn ChoiceLine.check(self, crews: Crews, round: Round, line_numbers: Map<Subject, Int>) {
  claim succeeds
    == (round.is_due(@due)
      and round.clashes(crews, @due)
      and not (@choice is :move(day) and round.extras.has(day)))

  if round.latest_due(@due) != @due {
    fail mistake_on(@line_number, "{round.name} has no pickup that's due on {date_of(@due)}")
  }

  if round.fate(crews, @due) is :by_rule(_) {
    fail mistake_on(
      @line_number,
      "this pickup doesn't run into the next one, so there's nothing to choose",
    )
  }

  if @choice is :move(day) and round.extras.has(day) {
    fail mistake_on(
      line_numbers[:extra(round_key(@round), day)],
      "line {@line_number} already moves one of this round's pickups to this date",
    )
  }
}

fn Draft.find_round(self, name: Str, line_number: Int) -> Int {
  @round_positions.get(round_key(name))
    else fail mistake_on(line_number, "there's no round named {name}")
}

// What a line gives. No two lines may give the same thing, since one of them would be ignored.
type Subject =
  | town
  | crews_work
  | week_starts
  | round(Text)
  | holiday(Day)
  | holiday_rule(Anchor, Shift)
  | no_holiday(Day)
  | choice(Text, Day)
  | extra(Text, Day)

fn subject_of(line: lines.Line) -> Subject? {
  match line {
    :blank => none
    :town(_) => :town
    :crews_work(_) => :crews_work
    :week_starts(_) => :week_starts
    :round(round) => :round(round_key(round.name))
    :holiday(day, _) => :holiday(day)
    :holiday_rule(rule) => :holiday_rule(rule.anchor, rule.shift)
    :no_holiday(day) => :no_holiday(day)
    :choice(round, due, _) => :choice(round_key(round), due)
    :extra(round, day) => :extra(round_key(round), day)
  }
}

fn Subject.description(self) -> Str {
  match self {
    :town => "the town"
    :crews_work => "the days that crews work"
    :week_starts => "the start of the week"
    :round(_) => "a round with this name"
    :holiday(_) => "a holiday on this date"
    :holiday_rule(_, _) => "a holiday by this rule"
    :no_holiday(_) => "an exception for this date"
    :choice(_, _) => "a choice for this pickup"
    :extra(_, _) => "this round an extra pickup on this date"
  }
}

fn mistake_on(line_number: Int, message: Str) -> Mistake { Mistake { line_number, message } }

fn missing(example: Str) -> Mistake {
  Mistake { line_number: none, message: "the schedule needs a line such as \"{example}\"" }
}

fn no_work_on(day: Day) -> Text { "crews don't work on {weekday_of(day).title}s" }

// Two names are the same round's if they have the same key. Their tabs are already spaces.
fn round_key(name: Str) -> Text {
  spaced = name.replace("\u{a0}", " ").replace("\u{2007}", " ").replace("\u{202f}", " ")
  unicode.name_key(spaced.words().list().join(" "))
}
