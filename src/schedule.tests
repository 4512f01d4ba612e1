import ./samples { alternating, crews_off, on }

// Crews work on one day, so the holiday makes the pickup run into the next.
const one_clash = """
  crews work: Mon
  round Trash: every Monday
  holiday 2027-01-18: Off
  """

test "a schedule from Notepad, with its lines in any order" {
  text = "\u{feff}round Recycling: every other Monday including 2027-01-04\r\n\r\n"
    + "holiday 2027-01-18: Holiday\r\ncrews work: Mon Tue Wed Thu Fri Sat\r\ntown: Elm"
  expect Schedule.parse(text) == Schedule {
    town: "Elm",
    crews: crews_off(["2027-01-18"]),
    rounds: [alternating("2027-01-04")],
  }
}

test "a comment that ends in a lone carriage return doesn't hide the next line" {
  expect Schedule.parse(
    "{one_clash}\n# Winter\rholiday 2027-02-15: Presidents' Day"
  ) fails Mistake { line_number: 4, message: "the line has a control character in it" }
}

// Everything that Unicode counts as the end of a line.
table Ending          | text: Str {
  lf                  | "\n"
  cr_lf               | "\r\n"
  cr                  | "\r"
  vertical_tab        | "\x0b"
  form_feed           | "\x0c"
  next_line           | "\u{85}"
  line_separator      | "\u{2028}"
  paragraph_separator | "\u{2029}"
}

table Filler       | text: Str {
  blank            | ""
  comment          | "# Winter"
  indented_comment | "\t#\tcopied from the council's \u{200e}list"
}

test "no line is lost, however the ones before it end" (fillers: List<(u8, Filler, Ending)>) {
  wanted = "{one_clash}\ntown: Elm\nweek starts: Sun\ncombine Trash: 2027-01-18"
  lines = wanted.lines()
  var text = ""
  for at, line in lines {
    for (place, filler, ending) in fillers {
      if Int(place) % lines.size == at { text += "{filler.text}{ending.text}" }
    }

    text += "{line}\n"
  }

  schedule = Schedule.parse(text) catch e {
    expect e.message == "the line has a control character in it"
    expect fillers.any(((_, _, ending)) => ending is not :lf | :cr_lf)
    return
  }

  expect schedule == Schedule.parse(wanted)
}

test "a choice finds its round, however the name is capitalized" {
  schedule = Schedule.parse("combine TRASH: 2027-01-18\n{one_clash}")
  expect schedule.rounds[0].choices.get(on("2027-01-18")) == :combine
}

test "an extra pickup finds its round, wherever its line is" {
  schedule = Schedule.parse("""
    extra GLASS: 2027-06-01
    crews work: Mon Tue
    round Trash: every Monday
    round Glass: every Monday
    extra trash: 2027-06-01
    extra Glass: 9998-12-29
    """)

  expect schedule.rounds.map(round => round.extras.keys())
    == [[on("2027-06-01")], [on("2027-06-01"), on("9998-12-29")]]
}

table Space       | text: Str {
  plain           | " "
  tab             | "\t"
  no_break        | "\u{a0}"
  narrow_no_break | "\u{202f}"
  figure          | "\u{2007}"
}

data Spelling { space: Space, more_spaces: List<Space>, is_in_capitals: Bool }

fn Spelling.name(self) -> Text {
  gap = @space.text + @more_spaces.map(space => space.text).join("")
  if @is_in_capitals { "CÔTE{gap}B{gap}2" } else { "Côte{gap}B{gap}2" }
}

test "every line knows a round by its name, however that's spaced" (spellings: [Spelling; 3]) {
  (own, second, third) = (spellings[0].name(), spellings[1].name(), spellings[2].name())
  text = """
    round {own}: every Monday
    round CôteB 2: every Monday
    round Cô te B 2: every Monday
    crews work: Mon Tue
    holiday 2027-01-18: Off
    holiday 2027-01-19: Off
    move {second}: 2027-01-18 to 2027-01-12
    extra {second}: 2027-01-26
    """

  rounds = Schedule.parse(text).rounds
  expect rounds[0].name == own.replace("\t", " ")
  expect rounds.map(round => (round.choices.size, round.extras.size)) == [(1, 1), (0, 0), (0, 0)]
  for (line, message) in [
    ("round *: every Tuesday", "line 1 already gives a round with this name"),
    ("combine *: 2027-01-18", "line 7 already gives a choice for this pickup"),
    ("extra *: 2027-01-26", "line 8 already gives this round an extra pickup on this date"),
    ("extra *: 2027-01-12", "line 7 already moves one of this round's pickups to this date"),
  ] {
    expect Schedule.parse("{text}\n{line.replace("*", third)}") fails Mistake {
      line_number: 9,
      message,
    }
  }
}

test "a line that doesn't fit with the others is refused" {
  (line, message) = each(
    ("holiday 2027-01-19:", "the holiday needs a name"),
    ("crews work: Tue", "line 1 already gives the days that crews work"),
    ("round trash: every Monday", "line 2 already gives a round with this name"),
    ("holiday 2027-01-18: Also off", "line 3 already gives a holiday on this date"),
    ("round Glass: every Sunday", "crews don't work on Sundays"),
    ("combine Glass: 2027-01-18", "there's no round named Glass"),
    ("combine Trash: 2027-01-19", "Trash has no pickup that's due on 2027-01-19"),
    (
      "combine Trash: 2027-01-25",
      "this pickup doesn't run into the next one, so there's nothing to choose",
    ),
  )

  expect Schedule.parse("{one_clash}\n{line}") fails Mistake { line_number: 4, message }
}

test "of two mistakes, the one that an earlier pass finds is reported, wherever its line is" {
  in_order_of_passes = [
    ("holiday 2027-01-19:", "the holiday needs a name"),
    ("no holiday: 2027-07-05", "no rule gives a holiday on this date"),
    ("round Glass: every Sunday", "crews don't work on Sundays"),
    ("extra Trash: 2027-01-19", "crews don't work on Tuesdays"),
    ("combine Paper: 2027-01-18", "there's no round named Paper"),
  ]

  for at, (line, message) in in_order_of_passes {
    for (other, _) in in_order_of_passes[at + 1..] {
      expect Schedule.parse("{one_clash}\n{line}\n{other}") fails Mistake {
        line_number: 4,
        message,
      }

      expect Schedule.parse("{one_clash}\n{other}\n{line}") fails Mistake {
        line_number: 5,
        message,
      }
    }
  }
}

test "a missing line is reported after one that can't be read, and before any other mistake" {
  expect Schedule.parse("town:") fails Mistake { line_number: 1, .. }
  expect Schedule.parse("no holiday: 2027-07-05") fails missing(
    "crews work: Mon Tue Wed Thu Fri Sat"
  )
}

test "a move that settles no clash is the mistake, even if it's to an extra pickup's day" {
  expect Schedule.parse("""
    crews work: Mon Tue
    round Trash: every Monday
    extra Trash: 2027-01-19
    move Trash: 2027-01-18 to 2027-01-19
    """) fails Mistake { line_number: 4, .. }
}

test "a pickup can't have two choices" {
  expect Schedule.parse(
    "{one_clash}\ncombine Trash: 2027-01-18\nmove Trash: 2027-01-18 to 2027-01-11"
  ) fails Mistake { line_number: 5, message: "line 4 already gives a choice for this pickup" }
}

test "a rule can't be repeated with another spelling, name or observance" {
  (first, second) = each(
    ("every Dec 5", "EVERY DECEMBER 05"),
    ("every last Monday in August", "every  last mon in aug"),
    ("every Dec 25", "EVERY DECEMBER 25 OBSERVED NEAREST WEEKDAY"),
    ("every Dec 25 observed next free weekday", "every Dec 25 observed Monday if Sunday"),
    ("1 day after every Easter", "1 days AFTER every easter"),
  )

  expect Schedule.parse("holiday {first}: A\nholiday {second}: B\n{one_clash}") fails Mistake {
    line_number: 2,
    message: "line 1 already gives a holiday by this rule",
  }
}

test "an exception has to take out a day that only rules give" {
  (lines, line_number, message) = each(
    ("no holiday: 2026-07-03", 5, "no rule gives a holiday on this date"),
    ("no holiday: 2027-01-18", 5, "line 3 lists a holiday on this date"),
    ("no holiday: 2027-07-04\nholiday 2027-07-04: B", 5, "line 6 lists a holiday on this date"),
    (
      "no holiday: 2027-07-05\nno holiday: 2027-07-05",
      6,
      "line 5 already gives an exception for this date",
    ),
  )

  rule = "holiday every July 4 observed Monday if Sunday: A"
  expect Schedule.parse("{one_clash}\n{rule}\n{lines}") fails Mistake { line_number, message }
}

test "a rule makes a clash in any year, unless an exception takes it away" {
  text = "{one_clash}\ncombine Trash: 9000-07-07\nholiday every first Monday in July: A"
  expect Schedule.parse(text).rounds[0].choices.has(on("9000-07-07"))
  expect Schedule.parse("{text}\nno holiday: 9000-07-07") fails Mistake { line_number: 4, .. }
}

test "a schedule needs workdays and a round" {
  expect Schedule.parse("round A: every Mon") fails missing("crews work: Mon Tue Wed Thu Fri Sat")
  expect Schedule.parse("crews work: Mon") fails missing("round Trash: every Monday")
}

test "damaged input is read or refused, and never crashes" (position: u16, new_byte: u8?) {
  var bytes = concat([
    one_clash,
    "\ntown: É\nweek starts: Sun\nround B: every other Mon including 2027-01-04",
    "\nmove Trash: 2027-01-18 to 2027-01-11",
    "\nextra B: 2027-01-11",
  ])

  at = Int(position) % bytes.size
  if new_byte is some(byte) { bytes[at] = byte } else { bytes.truncate(at) }
  _ = Schedule.parse(bytes.utf8_lossy()) catch e { expect not e.message.is_empty() }
}
