// Plays a clerk who answers all of a made-up town's questions at once, in any of the ways that they
// allow, and checks each question against a model that calls none of the program's code.
import time { Date }
import server/scenarios { run_command, write_file }
import ./command { with_files }
import ./towns { Answers, Route, Town, plus, spelled }

data Question {
  route: Route,
  due: Date,
  combine_line: Text,
  move_line: Text?,
  days: List<Date>,  // the working days that it says will do, or else just the offered one
  spare_day: Date?,  // the one that it can have if the pickups above leave it free
}

type Reply = combine | offered_move | first_day | last_day | some_day(u8) | not_yet
type Replies = List<Reply> where it.size > 0

fn dates_in(line: Str) -> List<Date> { line.words().filter_map(word => Date.parse(word)) }

fn days_in_range(town: Town, range: Str, excepted: [Date]) -> List<Date> {
  [first, last] = dates_in(range) else panic("a range has two ends")
  expect first < last and town.is_open(first) and town.is_open(last)
  expect excepted.all(date => first < date < last)
  first.through(last).filter(date => town.is_open(date) and not excepted.has(date))
}

fn read_question(town: Town, text: Str) -> Question {
  [problem, cause, _, combine_line, ..] = text.lines() else panic("a question has these lines")
  route = town.routes().first_where(route => problem.starts_with("{route.name}:"))
    else panic("a question names its round")
  due = dates_in(combine_line)[0]
  expect problem == "{route.name}: the pickup due {spelled(due)} would run into the next one."
  expect cause
    == "That's due {spelled(plus(due, route.period))}, and the delay is from {town.blame(route, due)}."

  var spare_day: Date? = none
  (move_line, days): (Text?, List<Date>) = match text.lines()[4..] {
    ["There's no working day left for a trip of its own."] => (none, [])
    [first_line, line] if first_line.starts_with("The moves offered above") => {
      spare_day = dates_in(line)[0]
      (none, [])
    }
    [_, line] => (copy line, [dates_in(line)[1]])
    [_, line, range] => (copy line, days_in_range(town, range, []))
    [_, line, range, exceptions] => {
      excepted = dates_in(exceptions.replace(",", "").trim_suffix("."))
      expect not excepted.is_empty()
      (copy line, days_in_range(town, range, excepted))
    }
    else => panic("a question ends in one of those ways")
  }

  Question { route, due, combine_line, move_line, days, spare_day }
}

// Returns no questions if the calendars were printed.
fn ask(town: Town, schedule: Str) -> List<Question> {
  write_file("town", schedule)
  result = run_command("town {town.year}")
  if result.exit_code == 0 { return [] }
  expect result.exit_code == 3 and result.stdout == ""
  expect not result.stderr.contains("remove it to see the choices")
  result.stderr.split_text("\n\n").list()[1..].map(text => read_question(town, text))
}

// The working days after all of the round's earlier trips, and before all of its later ones, apart
// from those of its extra pickups.
fn free_days(town: Town, answers: Answers, route: Route, due: Date) -> List<Date> {
  var earlier = List<Date>(), later = List<Date>()
  for other in route.dues() {
    day = town.trip_day(answers, route, other) else continue
    if other < due { earlier.push(day) } else { later.push(day) }
  }

  (some(before), some(after)) = (earlier.max(), later.min()) else panic("the holidays end")
  extras = town.extra_days(route)
  before.through(after)
    .filter(date => before < date < after and town.is_open(date) and not extras.has(date))
}

// Each offer is the nearest day that's free if the offers above it are taken. Every free day is
// said to do, for this pickup or else for the round's next one that's asked about.
fn check_offers(town: Town, take answers: Answers, questions: [Question]) {
  for at, question in questions {
    Question { route, due, .. } = question
    free = free_days(town, answers, route, due)
    nearest = free.min_by(date => ((date.day_number() - due.day_number()).abs(), date))
    expect question.move_line == nearest.map(day => "    move {route.name}: {due} to {day}")
    if nearest is some(day) { answers[(route.name, due)] = day }

    below = questions[at + 1..].first_where(next => next.route == route)
    left_over = below.map(next => free_days(town, answers, route, next.due)) else []
    expect question.days == free.filter(date => not left_over.has(date))
  }
}

// Only the lines that the clerk has really added can use up a pickup's last day.
fn check_none_is_hidden(town: Town, answers: Answers, questions: [Question]) {
  for question in questions {
    free = free_days(town, answers, question.route, question.due)
    expect (question.days.is_empty() and question.spare_day is none) == free.is_empty()
    if question.spare_day is some(day) { expect day == free.last() }
  }
}

fn line_for(question: Question, reply: Reply) -> Text {
  offered = question.move_line else return question.combine_line
  days = question.days
  day = match reply {
    :combine | :not_yet => return question.combine_line
    :offered_move => return offered
    :first_day => days[0]
    :last_day => days[days.size - 1]
    :some_day(at) => days[Int(at) % days.size]
  }

  "move {question.route.name}: {question.due} to {day}"
}

fn subjects(questions: [Question]) -> List<(Text, Date)> {
  questions.map(question => (question.route.name, question.due))
}

test "the clerk is asked about just the clashes that could reach the year" (town: Town)
    with scenarios {
  var expected = List<(Text, Date)>()
  for route in town.routes() {
    collected = route.dues()
        .last_where(due => not town.clashes(route, due) and town.delay(due).day.year < town.year)
      else panic("the holidays begin")
    for due in route.dues() {
      if due > collected and town.clashes(route, due) { expected.push((route.name, due)) }
    }
  }

  with_files([], () => { expect subjects(ask(town, town.schedule())) == expected })
}

test "any mix of the answers on offer is accepted" (town: Town, replies: Replies) with scenarios {
  with_files([], () => {
    var schedule = town.schedule(), answers = Answers(), questions = ask(town, schedule), turn = 0
    while not questions.is_empty() {
      check_offers(town, answers, questions)
      check_none_is_hidden(town, answers, questions)
      var put_off = List<Question>()
      for at, question in questions {
        reply = replies[turn % replies.size]
        turn += 1

        // One question is always answered, so that this ends.
        if reply is :not_yet and put_off.size < questions.size - 1 {
          put_off.push(question)
          continue
        }

        line = line_for(question, reply)
        schedule += "\n{line}"
        answers[(question.route.name, question.due)] = dates_in(line).get(1)
      }

      questions = ask(town, schedule)
      expect subjects(questions) == subjects(put_off)
    }
  })
}

test "each day that's said to do is accepted by itself" (town: Town) with scenarios {
  with_files([], () => {
    schedule = town.schedule()
    questions = ask(town, schedule)
    for at, question in questions {
      others = subjects(questions[..at]) + subjects(questions[at + 1..])
      for day in question.days {
        line = "move {question.route.name}: {question.due} to {day}"
        expect subjects(ask(town, "{schedule}\n{line}")) == others
      }
    }
  })
}

test "a day that's offered above is accepted if the pickups above leave it" (town: Town)
    with scenarios {
  with_files([], () => {
    schedule = town.schedule()
    questions = ask(town, schedule)
    for at, question in questions {
      day = question.spare_day else continue
      above = questions[..at].map(earlier => earlier.combine_line).join("\n")
      line = "move {question.route.name}: {question.due} to {day}"
      expect subjects(ask(town, "{schedule}\n{above}\n{line}")) == subjects(questions[at + 1..])
    }
  })
}
