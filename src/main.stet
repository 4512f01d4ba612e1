// pickups SCHEDULE YEAR [--holidays]
//
// Prints a year's calendar for each of a town's collection rounds, with holiday delays explained.
import cli
import io
import time
import ./days { YearNumber, date_of }
import ./questions
import ./schedule { Schedule }
import ./sheet { Sheet }
import ./text_layout
import ./warnings { Warning, lists_only, warnings_for }
import ./year { BrokenGrid, Year }

// Prints a year's calendar for each trash or recycling round, with holiday delays.
data Options {
  schedule: cli.File,  // the rounds, the holidays and the days that crews work
  year: YearNumber,    // the year to print, from 1 to 9998
  holidays: Bool,      // print YEAR's holidays, as schedule lines, instead of calendars
}

Options is cli.Cli { schedule as "SCHEDULE", year as "YEAR" }

table Cause     | exit_code: u8 {
  mistake       | 1
  unreadable    | 2
  choice_needed | 3
  breakdown     | 4
}

data Failure { cause: Cause, message: Text }

fn read_schedule(file: cli.File) -> Schedule {
  text = io.read_text(file.path()) catch e { fail Failure { cause: :unreadable, message: "{e}" } }
  Schedule.parse(text) catch e {
    place = if e.line_number is some(number) { "line {number}: " } else { "" }
    fail Failure { cause: :mistake, message: "{place}{e.message}" }
  }
}

fn load_year(number: YearNumber, schedule: Schedule) -> Year {
  Year.load(number, schedule.crews.week_start) catch e {
    message: Text = match e {
      BrokenGrid(broken) =>
        "Python's grid for {time.month_names[broken.month - 1]} is wrong: {broken.fault.message}"
      NoAnswer(_) => "Python didn't return the month grids"
    }

    fail Failure { cause: :breakdown, message }
  }
}

// Makes every round's sheet, or else asks all of the questions at once.
fn make_sheets(schedule: Schedule, year: Year) -> List<Sheet> {
  proved require every round in schedule.rounds { round.extras_fit(schedule.crews) }

  // No round is left out, or given another's marks.
  claim if succeeds {
    result.size == schedule.rounds.size and every at, round in schedule.rounds {
      result[at].name == round.name and result[at].is_marked_for(schedule.crews, round, year.span())
    }
  }

  var sheets = List<Sheet>(), asked = List<Text>()
  for done, round in schedule.rounds {
    invariant if asked.is_empty() {
      sheets.size == done and every at, sheet in sheets {
        sheet.name == schedule.rounds[at].name
          and sheet.is_marked_for(schedule.crews, schedule.rounds[at], year.span())
      }
    }

    sheet = Sheet.of(schedule.crews, round, year.span()) catch problem {
      asked.append(questions.ask_about(schedule.crews, round, problem))
      continue
    }

    sheets.push(sheet)
  }

  if not asked.is_empty() {
    heading = "no calendars were printed, because you have a choice to make."
    fail Failure { cause: :choice_needed, message: "{heading}\n\n{asked.join("\n\n")}" }
  }

  sheets
}

fn warn(warning: Warning, year: YearNumber) {
  claim io.print_error called

  io.print_error("pickups: warning: {warning.message(year)}.")
}

// Each is written as a line that a schedule accepts.
fn list_holidays(schedule: Schedule, year: YearNumber) -> Text {
  schedule.holidays_in(year).map(((day, name)) => "holiday {date_of(day)}: {name}\n").join("")
}

fn print_output(output: Str) {
  io.with_stdout(print => print(output)) catch e {
    fail Failure { cause: :breakdown, message: "the output is incomplete: {e.text()}" }
  }
}

fn run(options: Options) {
  // If the year's holidays may be left over from another's schedule, the clerk is warned first.
  claim before io.with_stdout(_) {
    options.holidays or any read_schedule(_) returned listed {
      if lists_only(listed, options.year, 1) or lists_only(listed, options.year, 12) {
        any warn(warning, _) returned _ { warning.year == options.year }
      }
    }
  }

  // The list of holidays comes with no calendar, question or warning.
  claim if options.holidays {
    text_layout.calendars never called and make_sheets never called and warn never called
  }

  // There's no other way for a calendar to be printed.
  claim never uses Stdout except [io.with_stdout]
  claim never uses Console except [io.with_stdout]

  schedule = read_schedule(options.schedule)
  if options.holidays {
    print_output(list_holidays(schedule, options.year))
    return
  }

  year = load_year(options.year, schedule)
  sheets = make_sheets(schedule, year)
  warnings = warnings_for(schedule, year.number)
  for at, warning in warnings {
    invariant every done in warnings[..at] { warn(done, _) returned _ }

    warn(warning, year.number)
  }

  print_output(text_layout.calendars(schedule.town, year, sheets))
}

fn main() -> u8 {
  options = cli.read<Options>("pickups") catch e { return cli.report(e) }
  run(options) catch failure {
    io.print_error("pickups: {failure.message}")
    return failure.cause.exit_code
  }

  0
}
