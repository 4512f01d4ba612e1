// Asks the clerk what to do about a pickup whose delay would run into the next one.
import ./crews { Crews }
import ./days { date_of, full_date }
import ./offers { Offer, Room, offers_for }
import ./plan { Problem }
import ./rounds { Round }

// Returns a paragraph for each thing that the clerk has to settle.
pub fn ask_about(crews: Crews, round: Round, problem: Problem) -> List<Text> {
  claim result.size == if problem is :undecided(dues) { dues.size } else { 1 }

  match problem {
    :undecided(dues) => offers_for(crews, round, dues).map(offer => question(crews, round, offer))
    :day_off(trip) => [
      """
        {round.name}: the pickup due {full_date(trip.due)} can't be moved to {full_date(trip.day)}.
        Crews are off that day. Change its "move" line, or remove it to see the choices.
        """,
    ]
    :out_of_order(earlier, later) => [
      """
        {round.name}: each pickup has to come before the next, but these wouldn't:
          due {full_date(earlier.due)}, collected {full_date(earlier.day)}
          due {full_date(later.due)}, collected {full_date(later.day)}
        Change the "move" line, or remove it to see the choices.
        """,
    ]
  }
}

fn question(crews: Crews, round: Round, offer: Offer) -> Text {
  due = offer.due
  next_due = due + round.period()
  var text = """
    {round.name}: the pickup due {full_date(due)} would run into the next one.
    That's due {full_date(next_due)}, and the delay is from {crews.cause_of_delay(due, next_due)}.
    To collect both on one trip, add this line to the schedule:
        combine {round.name}: {date_of(due)}
    """

  match offer.opening {
    :room(room) => {
      text += "\nOr to give it a trip of its own, add this one:"
      text += "\n    move {round.name}: {date_of(due)} to {date_of(room.nearest)}"
      if room.first < room.last { text += "\n{other_days(round, room)}" }
    }
    :offered_above(day) => {
      text += "\nThe moves offered above leave no day for a trip of its own. It can be moved to"
      text += "\n{date_of(day)} only if the round's earlier pickups are combined or go out before then."
    }
    :no_day => text += "\nThere's no working day left for a trip of its own."
  }

  text
}

fn other_days(round: Round, room: Room) -> Text {
  range = "Any working day from {date_of(room.first)} to {date_of(room.last)} will do"
  taken = room.taken_days(round).map(day => "{date_of(day)}")
  if taken.is_empty() { return "{range}." }
  "{range}, except where the round\nhas an extra pickup: {taken.join(", ")}."
}
