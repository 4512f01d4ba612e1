import ./samples { alternating, crews_closed, on, weekly }

test "a rhythm runs both ways from its anchor, through a year of 53 weeks" {
  round = alternating("2026-06-04")
  expect round.latest_due(on("2026-01-14")) == on("2026-01-01")
  expect round.latest_due(on("2027-01-13")) == on("2026-12-31")
  expect round.latest_due(on("2027-01-14")) == on("2027-01-14")
}

test "a week's shutdown is a clash for a weekly round, and a delay for an alternating one" {
  crews = crews_closed("2027-08-02", "2027-08-07")
  due = on("2027-08-02")
  expect weekly("2027-08-02").fate(crews, due) == :undecided
  expect alternating("2027-08-02").fate(crews, due) == :by_rule(on("2027-08-09"))
}

test "a delay that stops short of the next pickup isn't a clash" {
  crews = crews_closed("2027-08-03", "2027-08-07")
  expect weekly("2027-08-03").fate(crews, on("2027-08-03")) == :by_rule(on("2027-08-09"))
}

test "the clerk's choice settles a clash, and nothing else" {
  crews = crews_closed("2027-08-02", "2027-08-14")
  var round = weekly("2027-08-02")
  round.choices[on("2027-08-02")] = :move(on("2027-07-31"))
  round.choices[on("2027-08-09")] = :combine
  round.choices[on("2027-08-16")] = :combine
  expect round.fate(crews, on("2027-08-02")) == :moved(on("2027-07-31"))
  expect round.fate(crews, on("2027-08-09")) == :combined
  expect round.fate(crews, on("2027-08-16")) == :by_rule(on("2027-08-16"))
}
