// Works out where the clerk may move the pickups whose delays would run into the next ones.
import ./crews { Crews }
import ./days { Day, YearNumber, date_of }
import ./rounds { Round }

// Any open day from `first` to `last` would do for a trip, and `nearest` is the one to suggest.
pub data Room { first: Day, nearest: Day, last: Day }

// The room is none if there's no day left, and then the pickup can only be combined.
pub data Offer { due: Day, room: Room? }

// No two offers share a day, so the clerk can answer each one without looking at the others.
pub fn offers_for(crews: Crews, round: Round, dues: [Day]) -> List<Offer> {
  var offers = List<Offer>(), promised = Int.min_value()
  for at, due in dues {
    (_, before) = nearest_trip(crews, round, due, -round.period())
    (due_after, after) = nearest_trip(crews, round, due, round.period())
    shares_gap = dues.get(at + 1) is some(next) and next < due_after
    room = room_between(crews, max(before, promised), after, due, shares_gap)
    if room is some(found) { promised = found.last }
    offers.push(Offer { due, room })
  }

  offers
}

// If a later pickup needs a day in the same gap, it's left all of those after the suggested one.
fn room_between(crews: Crews, before: Day, after: Day, due: Day, shares_gap: Bool) -> Room? {
  free = free_days(crews, before, after)
  nearest = try free.min_by(day => (day - due).abs())
  Room { first: free[0], nearest, last: if shares_gap { nearest } else { free[free.size - 1] } }
}

// Returns the open days between these two, if a schedule can name them.
fn free_days(crews: Crews, before: Day, after: Day) -> List<Day> {
  var free = List<Day>()
  for day in before + 1..after {
    if crews.is_open(day) and YearNumber.of(date_of(day).year) is not none { free.push(day) }
  }

  free
}

// Steps from pickup to pickup, until it comes to one that has a trip of its own. Returns the day
// that it's due, and the day of its trip.
fn nearest_trip(crews: Crews, round: Round, from: Day, step: Int) -> (Day, Day) {
  var due = from
  loop {
    due += step
    if round.fate(crews, due) is :by_rule(day) | :moved(day) { return (due, day) }
  }
}
