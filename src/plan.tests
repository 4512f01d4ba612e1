import ./days { date_of }
import ./samples { alternating, crews_closed, crews_off, on, span, weekly }

fn trip(first_due: Str, due: Str, day: Str) -> Trip {
  Trip { first_due: on(first_due), due: on(due), day: on(day) }
}

fn collection_days(crews: Crews, round: Round, days: Span) -> Text {
  trips = trips_around(crews, round, days).filter(trip => days.has(trip.day))
  trips.map(trip => "{date_of(trip.day)}").join(" ")
}

test "recycling weeks don't flip when a delay spills into the week between" {
  crews = crews_off(["2027-11-25", "2027-11-26"])
  expect collection_days(crews, alternating("2027-11-12"), span("2027-11-01", "2027-12-31"))
    == "2027-11-12 2027-11-29 2027-12-10 2027-12-24"
}

test "a delay that crosses into January is collected in the new year alone" {
  crews = crews_off(["2027-12-31", "2028-01-01"])
  round = weekly("2027-12-31")
  expect collection_days(crews, round, span("2027-12-20", "2027-12-31")) == "2027-12-24"
  expect collection_days(crews, round, span("2028-01-01", "2028-01-09")) == "2028-01-03 2028-01-07"
}

test "the clerk is asked about every clash, even those just before the span" {
  crews = crews_closed("2027-12-13", "2028-01-01")
  expect trips_around(
    crews,
    weekly("2027-12-13"),
    span("2028-01-01", "2028-12-31"),
  ) fails Problem.undecided([on("2027-12-13"), on("2027-12-20"), on("2027-12-27")])
}

test "a clash in another year doesn't hold up this one" {
  crews = crews_closed("2027-08-02", "2027-08-07")
  expect collection_days(crews, weekly("2027-08-02"), span("2028-01-01", "2028-01-09"))
    == "2028-01-03"
}

test "pickups that are combined one after another share a trip" {
  crews = crews_closed("2027-12-13", "2028-01-01")
  var round = weekly("2027-12-13")
  for due in ["2027-12-13", "2027-12-20", "2027-12-27"] { round.choices[on(due)] = :combine }
  expect trips_around(crews, round, span("2028-01-01", "2028-12-31"))
    .has(trip("2027-12-13", "2028-01-03", "2028-01-03"))
}

test "a pickup can be moved back into December" {
  crews = crews_closed("2028-01-03", "2028-01-15")
  var round = weekly("2028-01-03")
  round.choices[on("2028-01-03")] = :combine
  round.choices[on("2028-01-10")] = :move(on("2027-12-31"))
  expect collection_days(crews, round, span("2027-12-25", "2027-12-31")) == "2027-12-27 2027-12-31"
  expect collection_days(crews, round, span("2028-01-01", "2028-01-20")) == "2028-01-17"
}

test "a move to a day off, or onto or past another pickup, is refused" {
  crews = crews_closed("2027-08-02", "2027-08-07")
  year = span("2027-01-01", "2027-12-31")
  day = each("2027-08-01", "2027-08-03", "2027-07-26", "2027-07-20", "2027-08-09", "2028-08-09")
  var round = weekly("2027-08-02")
  round.choices[on("2027-08-02")] = :move(on(day))
  moved = trip("2027-08-02", "2027-08-02", day)
  expected: Problem = match day {
    "2027-08-01" | "2027-08-03" => :day_off(moved)
    "2027-07-26" | "2027-07-20" =>
      :out_of_order(trip("2027-07-26", "2027-07-26", "2027-07-26"), moved)
    else => :out_of_order(moved, trip("2027-08-09", "2027-08-09", "2027-08-09"))
  }

  expect trips_around(crews, round, year) fails expected
}
