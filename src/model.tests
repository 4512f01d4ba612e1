// Runs made-up towns through the real main, for the years on both sides of a New Year. It answers
// questions as a clerk would, reads the printed calendars back, and compares every date, mark and
// explanation with a model that calls none of the program's code.
import time { Date }
import server/scenarios { run_command, write_file }
import ./command { with_files }
import ./printout { read_calendars }
import ./towns { Answers, Route, Town, new_year, plus, spelled, weekday_name }

// What a resident reads on one round's calendar, however many pages it takes.
data Calendar {
  title: Text,
  summary: Text,
  dates: List<Text>,  // such as "2027-01-19 Tu <>", with the column's heading and the brackets
  notes: List<Text>,
  key: Text,
  extras: List<Text>,
}

fn read_calendar(printed: Str, year: Int) -> Calendar {
  (body, extras) = printed.cut_text("\nExtra pickups\n")
  blocks = body.split_text("\n\n").list()
  [heading, key, .., moved] = blocks else panic("a calendar has a heading, a key and notes")
  [title, summary] = heading.lines() else panic("a heading has two lines")
  var dates = List<Text>()
  for pair in blocks[2..blocks.size - 1] {
    rows: List<Text> = pair.lines().map(line => line.pad_end(64))
    dates.append(read_month(rows.map(row => row[..32]), year))
    dates.append(read_month(rows.map(row => row[32..]), year))
  }

  notes = moved.replace("\n      ", " ")
  Calendar {
    title,
    summary,
    dates,
    notes: notes.lines().map(line => copy line.trim()),
    key,
    extras: (extras else "").lines().map(line => copy line),
  }
}

fn read_month(lines: [Str], year: Int) -> List<Text> {
  month = time.month_names.find(lines[0].trim()) else panic("a grid starts with its month")
  var dates = List<Text>()
  for week in lines[2..] {
    for at in 0..28 by 4 {
      cell = week[at..at + 4]
      if cell.is_blank() { continue }
      day = cell[1..3].trim().to_int() else panic("a cell has a number")
      date = Date.of(year, month + 1, day) else panic("a cell is a date")
      dates.push("{date} {lines[1][at + 1..at + 3]} {cell[..1]}{cell[3..]}")
    }
  }

  dates
}

// Pastes one suggested line at a time into the schedule, until the calendars print.
fn print_year(year: Int, edit schedule: Text, edit answers: Answers, moves: u8) -> Text {
  loop {
    write_file("town", schedule)
    result = run_command("town {year}")
    if result.exit_code == 0 { return result.stdout }
    expect result.exit_code == 3 and result.stdout == ""

    question = result.stderr.split_text("\n\n").get(1) else panic("there's a question")
    offers = question.lines().filter(line => line.starts_with("    "))
    offer = offers[if (moves >> (answers.size % 8)) % 2 == 1 { offers.size - 1 } else { 0 }]
    dates = offer.words().filter_map(word => Date.parse(word))
    answers[(question.cut(':').0, dates[0])] = dates.get(1)
    schedule += "\n{offer}"
  }
}

// A pickup that's due on `due` is collected on `day`, by the trip for the one due on `trip_due`.
data Pickup { due: Date, trip_due: Date, day: Date }

fn pickups(town: Town, route: Route, answers: Answers) -> List<Pickup> {
  var collected = List<Pickup>(), waiting = List<Date>()
  for due in route.dues() {
    waiting.push(due)
    day = town.trip_day(answers, route, due) else continue
    collected.append(waiting.map(usual => Pickup { due: usual, trip_due: due, day }))
    waiting.clear()
  }

  collected
}

fn expected_note(town: Town, route: Route, pickup: Pickup, year: Int) -> Text {
  blame = town.blame(route, pickup.due)
  var reason = if pickup.due != pickup.trip_due {
    "Combined with the {spelled(pickup.trip_due, year)} pickup because of {blame}."
  } else if town.clashes(route, pickup.due) {
    "Moved by the office because of {blame}."
  } else {
    "Delayed by {blame}."
  }

  if pickup.day.year != year { reason += " It's marked on the {pickup.day.year} calendar." }
  "{spelled(pickup.due, year)} -> {spelled(pickup.day, year)}: {reason}"
}

fn expected_calendar(town: Town, route: Route, collected: [Pickup], year: Int) -> Calendar {
  var brackets = Map<Date, Text>(), notes = List<Text>()
  for pickup in collected {
    is_usual = pickup.due == pickup.trip_due and pickup.due == pickup.day
    if pickup.day.year == year {
      brackets[pickup.day] = if pickup.trip_due == pickup.day { "[]" } else { "<>" }
    }

    if not is_usual and (pickup.due.year == year or pickup.day.year == year) {
      notes.push(expected_note(town, route, pickup, year))
    }
  }

  // Each extra pickup has a day to itself, so it adds one to the count.
  extras = town.extra_days(route).filter(date => date.year == year).sorted()
  count = brackets.size + extras.size
  for date in extras { brackets[date] = `{}` }

  var key = "[  ] pickup    <  > moved pickup    (  ) holiday"
  if not extras.is_empty() { key += `    {  } extra pickup` }
  often = if route.period == 14 { "Every other" } else { "Every" }
  notes.insert(0, if notes.is_empty() { "No pickups are moved." } else { "Moved pickups" })
  Calendar {
    title: "{route.name}, {year}",
    summary: "{often} {weekday_name(route.anchor)}, {count} collection days in all",
    dates: new_year(year).through(plus(new_year(year + 1), -1)).map(date => {
      unmarked = if town.holiday_on(date) is none { "  " } else { "()" }
      "{date} {weekday_name(date)[..2]} {brackets.get(date) else unmarked}"
    }),
    notes,
    key,
    extras: extras.map(date => "  {spelled(date, year)}"),
  }
}

test "two years' printed calendars agree with a model" (town: Town, moves: u8) with scenarios {
  with_files([], () => {
    var schedule = town.schedule(), answers = Answers(), printed = Map<Int, List<Text>>()
    for year in [town.year - 1, town.year] {
      output = print_year(year, edit schedule, edit answers, moves)
      printed[year] = read_calendars(output, has_town: false)
      expect printed[year].size == town.routes().size
    }

    for at, route in town.routes() {
      // The clerk was asked about every clash, and about nothing else.
      expect route.dues().filter(due => answers.has((route.name, due)))
        == route.dues().filter(due => town.clashes(route, due))

      collected = pickups(town, route, answers)
      expect collected.all(pickup => town.is_open(pickup.day))
      expect not town.extra_days(route).any(date => collected.any(pickup => pickup.day == date))
      for year, calendars in printed {
        calendar = read_calendar(calendars[at], year)
        expected = expected_calendar(town, route, collected, year)
        expect (calendar.title, calendar.summary) == (expected.title, expected.summary)
        expect calendar.notes == expected.notes
        expect calendar.dates == expected.dates
        expect (calendar.key, calendar.extras) == (expected.key, expected.extras)
      }
    }
  })
}

test "answers that a year didn't ask for don't change its calendars" (town: Town, moves: u8)
    with scenarios {
  with_files([], () => {
    for (year, other) in [(town.year, town.year - 1), (town.year - 1, town.year)] {
      var schedule = town.schedule(), answers = Answers()
      calendars = print_year(year, edit schedule, edit answers, moves)
      _ = print_year(other, edit schedule, edit answers, moves)
      expect run_command("town {year}").stdout == calendars
    }
  })
}

test "an extra line is accepted just if its day is open and free" (town: Town, moves: u8)
    with scenarios {
  with_files([], () => {
    var schedule = town.schedule(), answers = Answers()
    for year in [town.year - 1, town.year] {
      _ = print_year(year, edit schedule, edit answers, moves)
    }

    route = town.routes()[0]
    taken = pickups(town, route, answers).map(pickup => pickup.day) + town.extra_days(route)
    for date in plus(new_year(town.year), -14).through(plus(new_year(town.year), 14)) {
      write_file("town", "{schedule}\nextra {route.name}: {date}")
      result = run_command("town 2000 --holidays")
      if town.is_open(date) and not taken.has(date) {
        expect result.exit_code == 0
      } else {
        expect result.exit_code == 1
        expect result.stderr.starts_with("pickups: line {schedule.lines().size + 1}: ")
      }
    }
  })
}
