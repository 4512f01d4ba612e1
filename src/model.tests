// Runs made-up towns through the real main, for the years on both sides of a New Year that's
// crowded with holidays. It answers questions as a clerk would, reads the printed calendars back,
// and compares them with a model that calls none of the program's code.
import time { Date }
import server/scenarios { run_command, write_file }
import ./main

type WeekdayNumber = Int where 1 <= it <= 7
type Offset = Int where -28 <= it <= 21
type Length = Int where 1 <= it <= 16
type Year = Int where 2020 <= it <= 2048  // These have every arrangement of weekdays and leap days.

data Break { days_from_new_year: Offset, length: Length }

data Town {
  year: Year,
  days_off: List<WeekdayNumber>,
  week_start: WeekdayNumber,
  first_due: Offset,
  is_alternating: Bool,
  breaks: List<Break>,
}

const names: [Str; 7] = ["Mon", "Tue", "Wed", "Thu", "Fri", "Sat", "Sun"]

fn plus(date: Date, days: Int) -> Date { date.plus_days(days) else panic("that's in range") }
fn Town.new_year(self) -> Date { Date.of(@year, 1, 1) else panic("that's a date") }
fn Town.anchor(self) -> Date { plus(@new_year(), @first_due) }

fn Town.period(self) -> Int {
  if @is_alternating { 14 } else { 7 }
}

fn Town.works(self, weekday: Int) -> Bool {
  weekday == @anchor().weekday() or not @days_off.any(off => off == weekday)
}

fn Town.holidays(self) -> Set<Date> {
  Set.of(
    @breaks.flat_map(
      gap => List.filled_by(gap.length, day => plus(@new_year(), gap.days_from_new_year + day))
    )
  )
}

fn Town.schedule(self) -> Text {
  weekday = names[@anchor().weekday() - 1]
  rule = if @is_alternating { "other {weekday} including {@anchor()}" } else { "{weekday}" }
  var text = "round A: every {rule}\nweek starts: {names[@week_start - 1]}\ncrews work:"
  for at, name in names {
    if @works(at + 1) { text += " {name}" }
  }

  for date in @holidays() { text += "\nholiday {date}: Off" }
  text
}

// Each workday of the week joins a queue, and the crews clear one from it on each day they're out.
fn Town.delayed(self, holidays: Set<Date>, due: Date) -> Date {
  var today = due, queue = Deque<Date>()
  while today.weekday() != @week_start { today = plus(today, -1) }
  loop {
    if @works(today.weekday()) {
      if today <= due { queue.push_back(today) }
      if not holidays.has(today) and queue.pop_front() == due { return today }
    }

    today = plus(today, 1)
  }
}

// Reads the days that are marked for a pickup from a printed calendar.
fn marked_days(printed: Str, year: Int) -> List<Date> {
  var marked = List<Date>(), left_month = -1
  below_key = printed.lines()[4..]
  for line in below_key {
    if line == "Moved pickups" { break }
    if time.month_names.any(name => line.contains(name)) { left_month += 2 }
    for at, byte in line.bytes {
      if byte is not '[' | '<' { continue }
      day = line[at + 1..at + 3].trim().to_int() else panic("a mark is on a number")
      date = Date.of(year, left_month + at / 32, day) else panic("a mark is on a date")
      marked.push(date)
    }
  }

  marked.sorted()
}

// The clerk's answers: the day that each pickup was moved to, or none if it was combined.
type Answers = Map<Date, Date?>

// Pastes one suggested line at a time into the schedule, until the calendar prints.
fn print_year(year: Int, edit schedule: Text, edit answers: Answers, moves: u8) -> Text {
  loop {
    write_file("town", schedule)
    result = run_command("town {year}")
    if result.exit_code == 0 { return result.stdout }
    expect result.exit_code == 3 and result.stdout == ""

    question = result.stderr.split_text("\n\n").get(1) else panic("there's a question")
    offers = question.lines().filter(line => line.starts_with("    "))
    offer = offers[if (moves >> (answers.size % 8)) % 2 == 1 { offers.size - 1 } else { 0 }]
    dates = offer.words().filter_map(word => Date.parse(word))
    answers[dates[0]] = dates.get(1)
    schedule += "\n{offer}"
  }
}

test "two years' printed calendars agree with a model" (town: Town, moves: u8) with scenarios {
  scenarios.run(main.main, autostart: false, () => {
    var schedule = town.schedule(), answers = Answers()
    years = [town.year - 1, town.year]
    var pages = List<Text>()
    for year in years {
      pages.push(print_year(year, edit schedule, edit answers, moves))
    }

    holidays = town.holidays()
    var expected = List<Date>(), waiting = List<Date>(), explained = [0, 0]
    for turn in -60..60 {
      due = plus(town.anchor(), turn * town.period())
      delayed = town.delayed(holidays, due)
      clashes = delayed >= plus(due, town.period())

      // The clerk was asked about every clash, and about nothing else.
      expect answers.has(due) == clashes
      waiting.push(due)
      chosen: Date? = if answers.get(due) is some(answer) { answer } else { delayed }
      day = chosen else continue
      expect town.works(day.weekday()) and not holidays.has(day)
      if years.has(day.year) { expected.push(day) }
      for usual in waiting {
        for at, year in years {
          is_moved = usual != day or usual != due
          if is_moved and (usual.year == year or day.year == year) { explained[at] += 1 }
        }
      }

      waiting.clear()
    }

    expect marked_days(pages[0], years[0]) + marked_days(pages[1], years[1]) == expected
    expect pages[0].count("->") == explained[0] and pages[1].count("->") == explained[1]
  })
}
