import ./samples { alternating, on }

test "each kind of line" {
  expect parse(" \t") == :blank and parse("  # holiday 2027-01-01: Off") == :blank
  expect parse("Town:\tSt. Émile ") == :town("St. Émile")
  expect parse("crews work: mon, Tuesday SAT")
    == :crews_work(Set.of([Weekday.monday, :tuesday, :saturday]))
  expect parse("week starts: Sunday") == :week_starts(:sunday)
  expect parse("holiday 2027-11-02: Vote; town") == :holiday(on("2027-11-02"), "Vote; town")
  expect parse("round Recycling: every other Mon including 2027-01-04")
    == :round(alternating("2027-01-04"))
  expect parse("combine Route #3: 2027-12-27") == :choice("Route #3", on("2027-12-27"), :combine)
  expect parse("move Trash: 2027-12-27 to 2027-12-24")
    == :choice("Trash", on("2027-12-27"), :move(on("2027-12-24")))
  expect parse("extra North recycling: 2027-12-27") == :extra("North recycling", on("2027-12-27"))
}

test "a move line can be in capitals" {
  expect parse("MOVE A: 2027-08-02 TO 2027-07-31")
    == :choice("A", on("2027-08-02"), :move(on("2027-07-31")))
}

// Every form that a line can have. A name goes in place of the *.
const forms: List<Text> = [
  "town: *",
  "crews work: mon, tuesday wed",
  "week starts: sunday",
  "round *: every friday",
  "round *: every other mon including 2027-01-04",
  "holiday 2027-01-01: *",
  "holiday every december 24: *",
  "holiday 1 day after every fourth thursday in nov: *",
  "holiday 2 days before every easter: *",
  "holiday every jul 4 observed nearest weekday: *",
  "holiday every jul 4 observed monday if sunday: *",
  "holiday every jul 4 observed next free weekday: *",
  "no holiday: 2027-12-24",
  "combine *: 2027-08-02",
  "move *: 2027-08-02 to 2027-07-31",
  "extra *: 2027-12-27",
]

// Each bit of `capitals` gives the case of one character.
test "every keyword can be in any case" (capitals: u64) {
  for form in forms {
    var typed = ""
    for at in 0..form.size {
      letter = form[at..at + 1]
      typed += if (capitals >> at) % 2 == 1 { letter.upper_ascii() } else { letter }
    }

    expect parse(typed.replace("*", "Elm TO Oak")) == parse(form.replace("*", "Elm TO Oak"))
  }
}

test "two lines are never read as one" {
  first = each(forms).replace("*", "Elm")
  expect parse(first) is not :blank
  for second in forms {
    for between in ["", " ", "\t", "\u{a0}", ", "] {
      expect parse("{first}{between}{second.replace("*", "Oak")}") fails BadLine { .. }
    }
  }
}

// No piece starts with a digit from 0 to 9, so none changes what the one before it means.
table Piece    | text: Str  | starts_comment: Bool {
  space        | " "        | false
  word         | "é5"       | false
  number_zero  | "#0"       | false
  number_nine  | "#9"       | false
  hash         | "#"        | true
  spaced_digit | "# 2"      | true
  arabic_digit | "#\u{662}" | true
}

test "no line takes in a comment, and a name can have a number" (pieces: List<Piece>) {
  ending = pieces.map(piece => piece.text).join("")
  for form in forms {
    // A round's name is followed by the rest of its line, so it can have any #.
    if form.contains("*:") { expect parse(form.replace("*", "Elm{ending}")) succeeds }

    line = form.replace("*", "Elm") + ending
    if pieces.any(piece => piece.starts_comment) {
      expect parse(line) fails BadLine { .. }
    } else if form.ends_with("*") {
      expect parse(line) is :town(name) | :holiday(_, name) | :holiday_rule(Rule { name, .. })
        and name == "Elm{ending.trim_end()}"
    }
  }
}

test "a weekly round falls on its weekday" {
  weekday = each(Weekday.all)
  expect parse("round Trash: every {weekday.title}") is :round(round)
    and round.rhythm == :weekly
    and weekday_of(round.anchor) == weekday
}

test "a mistake is explained" {
  (line, message) = each(
    ("Monday", unknown_line().message),
    ("rounds: every Monday", unknown_line().message),
    ("town:", "the town needs a name"),
    ("town: \x1b[2J", "the line has a control character in it"),
    ("crews work:", "expected crews work: Mon Tue Wed Thu Fri Sat"),
    ("crews work: Mon Tue Tue", "Tue is listed twice"),
    ("crews work: Mon-Fri", `expected a weekday such as Monday or Mon, not "Mon-Fri"`),
    ("holiday: Christmas", "expected holiday 2027-01-01: New Year's Day"),
    ("holiday 2027-02-29: Leap", `expected a real date such as 2027-01-31, not "2027-02-29"`),
    ("holiday 9999-12-31: Last", "expected a year from 1 to 9998, not 9999"),
    ("holiday 2027-01-01:", "the holiday needs a name"),
    ("no holiday 2027-12-24: Open", "expected no holiday: 2027-12-24"),
    ("no holiday: December 24", `expected a real date such as 2027-01-31, not "December 24"`),
    ("round: every Monday", "the round needs a name"),
    (
      "round A: every other Monday",
      `expected "every Monday" or "every other Monday including 2027-01-04"`,
    ),
    ("round A: every other Monday including 2027-01-05", "2027-01-05 is a Tuesday, not a Monday"),
    ("move A: 2027-01-04", "expected move NAME: 2027-12-27 to 2027-12-24"),
    ("move A: 2027-01-04 AT 2027-01-02", "expected move NAME: 2027-12-27 to 2027-12-24"),
    ("extra: 2027-12-27", "the round needs a name"),
    ("extra A:", `expected a real date such as 2027-01-31, not ""`),
    ("extra A: 9999-01-01", "expected a year from 1 to 9998, not 9999"),
    (
      "extra A: 2027-12-27 2027-12-28",
      `expected a real date such as 2027-01-31, not "2027-12-27 2027-12-28"`,
    ),
  )

  expect parse(line) fails BadLine { message }
}

test "each kind of rule" {
  expect parse("holiday every  Feb\t28: Vote; town")
    == :holiday_rule(Rule { anchor: :date(MonthDay { month: 2, day: 28 }), name: "Vote; town" })
  expect parse("holiday 60 days after every last Mon in May: A")
    == :holiday_rule(Rule { anchor: :weekday_in(:last, :monday, 5), shift: 60, name: "A" })
  expect parse("holiday 1 day before every Easter: A")
    == :holiday_rule(Rule { anchor: :easter, shift: -1, name: "A" })
}

test "a mistake in a rule is explained" {
  anchors = `"every December 24", "every last Monday in May" or "every Easter"`
  shifted = `a rule such as "2 days before every Easter"`
  observances = `observed "nearest weekday", "Monday if Sunday" or "next free weekday"`
  (rule, form) = each(
    ("every", anchors),
    ("every December", anchors),
    ("every December 24 2027", anchors),
    ("every last Monday of May", anchors),
    ("every February 29", `a day that February has every year, not "29"`),
    ("every April 31", `a day that April has every year, not "31"`),
    ("every May 0", `a day that May has every year, not "0"`),
    ("every May +1", `a day that May has every year, not "+1"`),
    ("every July 4th", `a day that July has every year, not "4th"`),
    ("every Sept 1", `a month such as December or Dec, not "sept"`),
    ("every fifth Monday in May", `first, second, third, fourth or last, not "fifth"`),
    ("every last day in May", `a weekday such as Monday or Mon, not "day"`),
    ("0 days after every Easter", `from 1 to 60 days, not "0"`),
    ("61 days before every Easter", `from 1 to 60 days, not "61"`),
    ("-1 day after every Easter", `from 1 to 60 days, not "-1"`),
    (
      "99999999999999999999 days after every Easter",
      `from 1 to 60 days, not "99999999999999999999"`,
    ),
    ("every July 4 observed", observances),
    ("every July 4 observed Friday if Saturday", observances),
    ("every July 4 observed nearest weekday observed next free weekday", observances),
    ("every Feb 29 observed nearest weekday", `a day that February has every year, not "29"`),
    ("1 day after Easter", shifted),
    ("1 day after 1 day after every Easter", shifted),
  )

  expect parse("holiday {rule}: Off") fails expected(form)
  expect parse("holiday every Easter:") fails BadLine { message: "the holiday needs a name" }
}

test "only a plain month and day can be observed" {
  rule = each("every Easter", "every last Sunday in May", "1 day after every July 4")
  expect parse("holiday {rule} observed nearest weekday: Off") fails BadLine {
    message: "only a month and day, with no days before or after, can be observed",
  }
}
