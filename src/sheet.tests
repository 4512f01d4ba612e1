import ./samples { alternating, crews_closed, crews_off, on, span, weekly }

fn sheet_for(year: Int, crews: Crews, round: Round) -> Sheet {
  Sheet.of(crews, round, span("{year}-01-01", "{year}-12-31"))
}

test "a delay names the holidays that caused it, and no others" {
  var crews = crews_off([])
  crews.holidays = Map.of_pairs([
    (on("2027-01-15"), "Last week"),
    (on("2027-01-18"), "A"),
    (on("2027-01-20"), "B"),
    (on("2027-01-23"), "C"),
    (on("2027-01-24"), "Sunday"),
    (on("2027-01-26"), "Too late"),
  ])

  sheet = sheet_for(2027, crews, alternating("2027-01-21"))
  expect sheet.summary == "Every other Thursday, 26 collection days in all"
  expect sheet.notes
    == [Note { from: "Thu Jan 21", to: "Mon Jan 25", reason: "Delayed by A, B and C." }]
  expect ["2027-01-07", "2027-01-20", "2027-01-21", "2027-01-25"].map(date => sheet.mark(on(date)))
    == [:pickup, :holiday, :plain, :moved_pickup]
}

test "a delay into January is explained in both years, and counted in one" {
  crews = crews_off(["2027-12-31"])
  before = sheet_for(2027, crews, weekly("2027-12-31"))
  expect before.summary == "Every Friday, 52 collection days in all"
  expect before.notes == [
    Note {
      from: "Fri Dec 31",
      to: "Sat Jan 1, 2028",
      reason: "Delayed by Holiday. It's marked on the 2028 calendar.",
    },
  ]

  after = sheet_for(2028, crews, weekly("2027-12-31"))
  expect after.summary == "Every Friday, 53 collection days in all"
  expect after.notes
    == [Note { from: "Fri Dec 31, 2027", to: "Sat Jan 1", reason: "Delayed by Holiday." }]
  expect after.mark(on("2028-01-01")) == :moved_pickup
}

test "the clerk's choices are explained" {
  var round = weekly("2027-08-02")
  round.choices[on("2027-08-02")] = :move(on("2027-07-31"))
  round.choices[on("2027-08-09")] = :combine
  expect sheet_for(2027, crews_closed("2027-08-02", "2027-08-14"), round).notes == [
    Note {
      from: "Mon Aug 2",
      to: "Sat Jul 31",
      reason: "Moved by the office because of Shutdown.",
    },
    Note {
      from: "Mon Aug 9",
      to: "Mon Aug 16",
      reason: "Combined with the Mon Aug 16 pickup because of Shutdown.",
    },
  ]
}

test "a pickup that the clerk keeps on its usual day looks like any other" {
  var crews = crews_closed("2027-08-02", "2027-08-13"), round = weekly("2027-08-07")
  _ = crews.holidays.swap_remove(on("2027-08-07"))
  expect round.fate(crews, on("2027-08-07")) == :undecided

  round.choices[on("2027-08-07")] = :move(on("2027-08-07"))
  sheet = sheet_for(2027, crews, round)
  expect sheet.mark(on("2027-08-07")) == :pickup
  expect sheet.notes.map(note => note.from) == ["Sat Aug 14"]
}

test "an extra pickup can be on the usual day of a delayed one, which stays delayed" {
  crews = crews_off(["2027-05-31"])
  usual = sheet_for(2027, crews, weekly("2027-06-01"))
  sheet =
    sheet_for(2027, crews, Round { ..weekly("2027-06-01"), extras: Set.of([on("2027-06-01")]) })
  expect sheet.summary == "Every Tuesday, 53 collection days in all"
  expect sheet.notes == usual.notes
  expect ["2027-06-01", "2027-06-02"].map(date => sheet.mark(on(date)))
    == [:extra_pickup, :moved_pickup]
}
