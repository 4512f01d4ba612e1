// Asks the clerk what to do about a pickup whose delay would run into the next one.
import ./crews { Crews }
import ./days { Day, YearNumber, date_of, full_date }
import ./plan { Problem }
import ./rounds { Round }

// Returns a paragraph for each thing that the clerk has to settle.
pub fn ask_about(crews: Crews, round: Round, problem: Problem) -> List<Text> {
  claim result.size == if problem is :undecided(dues) { dues.size } else { 1 }

  match problem {
    :undecided(dues) => questions_for(crews, round, dues)
    :day_off(trip) => [
      """
        {round.name}: the pickup due {full_date(trip.due)} can't be moved to {full_date(trip.day)}.
        Crews are off that day. Change its "move" line, or remove it to see the choices.
        """,
    ]
    :out_of_order(earlier, later) => [
      """
        {round.name}: each pickup has to come before the next, but these wouldn't:
          due {full_date(earlier.due)}, collected {full_date(earlier.day)}
          due {full_date(later.due)}, collected {full_date(later.day)}
        Change the "move" line, or remove it to see the choices.
        """,
    ]
  }
}

// Each question supposes that the moves offered before it were taken, so that the clerk can add any
// mix of the offered lines at once.
fn questions_for(crews: Crews, take round: Round, dues: [Day]) -> List<Text> {
  var questions = List<Text>()
  for due in dues {
    free = free_days(crews, round, due)
    nearest = free.min_by(day => (day - due).abs())
    questions.push(question(crews, round, due, free, nearest))
    if nearest is some(day) { round.choices[due] = :move(day) }
  }

  questions
}

fn question(crews: Crews, round: Round, due: Day, free: [Day], nearest: Day?) -> Text {
  next_due = due + round.period()
  var text = """
    {round.name}: the pickup due {full_date(due)} would run into the next one.
    That's due {full_date(next_due)}, and the delay is from {crews.cause_of_delay(due, next_due)}.
    To collect both on one trip, add this line to the schedule:
        combine {round.name}: {date_of(due)}
    """

  day = nearest else return text + "\nThere's no working day left for a trip of its own."
  text += "\nOr to give it a trip of its own, add this one:"
  text += "\n    move {round.name}: {date_of(due)} to {date_of(day)}"
  if free is [first, .., last] {
    text += "\nAny working day from {date_of(first)} to {date_of(last)} will do."
  }

  text
}

// Returns the open days between the trips before and after this pickup, if a schedule can name
// them.
fn free_days(crews: Crews, round: Round, due: Day) -> List<Day> {
  before = nearest_trip_day(crews, round, due, -round.period())
  after = nearest_trip_day(crews, round, due, round.period())
  var free = List<Day>()
  for day in before + 1..after {
    if crews.is_open(day) and YearNumber.of(date_of(day).year) is not none { free.push(day) }
  }

  free
}

// Steps from pickup to pickup, until it comes to one that has a day of its own.
fn nearest_trip_day(crews: Crews, round: Round, from: Day, step: Int) -> Day {
  var due = from
  loop {
    due += step
    if round.fate(crews, due) is :by_rule(day) | :moved(day) { return day }
  }
}
