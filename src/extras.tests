// Runs the real main on schedules that have extra pickups.
import server/scenarios { run_command, write_file }
import ./command { elm, expect_mistake, printed, saved, with_schedule }

const elm_recycling = """
  {elm}
  round North recycling: every other Monday including 2027-01-04
  holiday every January 1: New Year's Day
  holiday every last Monday in May: Memorial Day
  holiday every fourth Thursday in November: Thanksgiving
  holiday every December 25: Christmas Day
  """

// The pickup that's due on August 2 runs into the next one.
const six_day_strike = """
  crews work: Mon Tue Wed Thu Fri Sat
  round Trash: every Monday
  holiday 2027-08-02: the strike
  holiday 2027-08-03: the strike
  holiday 2027-08-04: the strike
  holiday 2027-08-05: the strike
  holiday 2027-08-06: the strike
  holiday 2027-08-07: the strike
  """

test "an extra pickup is marked, counted and listed, in its own year alone" with scenarios {
  schedule = "{elm_recycling}\nextra North recycling: 2027-12-27\nextra North recycling: 2029-01-05"
  with_schedule(schedule, () => {
    expect run_command("town 2027") == printed(saved("extra-2027.out"))
    expect run_command("town 2028") == printed(saved("no-extra-2028.out"))
  })
}

test "extra pickups are listed in order, on their own round's calendar alone" with scenarios {
  schedule = """
    EXTRA north TRASH: 2027-12-30
    round North trash: every Monday
    {elm_recycling}
    extra North trash: 2027-06-02
    extra North trash: 2028-04-22
    Extra North Trash: 2027-04-24
    """

  with_schedule(schedule, () => {
    expect run_command("town 2027") == printed(saved("extras-2027.out"))
  })
}

test "extra pickups can be on a year's first and last days, and for two rounds" with scenarios {
  schedule = """
    crews work: Mon Tue Wed Thu Fri Sat
    week starts: Monday
    round North trash: every Monday
    extra North trash: 2027-01-01
    extra North trash: 2027-12-31
    round North recycling: every other Monday including 2027-01-04
    extra North recycling: 2027-12-31
    holiday every fourth Thursday in November: Thanksgiving
    """

  with_schedule(schedule, () => {
    expect run_command("town 2027") == printed(saved("extra-ends-2027.out"))
  })
}

test "a mistake in an extra line is reported with its line, whatever the year" with scenarios {
  (first, second, message) = each(
    (
      "extra North recycling: 2027-12-27",
      "extra South recycling: 2027-12-28",
      "there's no round named South recycling",
    ),
    (
      "extra North recycling: 2029-04-21",
      "extra north recycling: 2029-04-21",
      "line 9 already gives this round an extra pickup on this date",
    ),
    (
      "extra North recycling: 2027-12-27",
      "extra North recycling: 2027-04-31",
      `expected a real date such as 2027-01-31, not "2027-04-31"`,
    ),
  )

  expect_mistake("{elm_recycling}\n{first}\n{second}", "line 10: {message}")
}

test "an extra pickup can't be on a day off" with scenarios {
  (date, message) = each(
    ("2027-12-26", "crews don't work on Sundays"),
    ("2027-12-25", "crews are off that day, for Christmas Day"),
    ("2040-11-22", "crews are off that day, for Thanksgiving"),
  )

  expect_mistake("extra North recycling: {date}\n{elm_recycling}", "line 1: {message}")
}

test "a mistake in an extra line is reported before one in an earlier choice" with scenarios {
  schedule = """
    crews work: Mon Tue Wed Thu Fri
    round Trash: every Monday
    combine Trash: 2027-03-01
    extra Trash: 2027-04-17
    holiday every December 25: Christmas Day
    """

  expect_mistake(schedule, "line 4: crews don't work on Saturdays")
}

test "an extra pickup can be on a day that an exception frees" with scenarios {
  with_schedule(
    "{elm_recycling}\nextra North recycling: 2027-12-25\nno holiday: 2027-12-25",
    () => {
      expect run_command("town 2027").stdout.contains(`[20] 21  22  23  24 {25}`)
    },
  )
}

test "an extra pickup can't share a day with a usual or a delayed one" with scenarios {
  (date, due) =
    each(("2027-12-20", "2027-12-20"), ("2029-01-02", "2029-01-01"), ("2030-01-02", "2029-12-31"))

  expect_mistake(
    "extra north recycling: {date}\n{elm_recycling}\nholiday 2029-12-31: New Year's Eve",
    "line 1: North recycling already goes out that day, for the pickup due {due}",
  )
}

test "an extra pickup can't share a day with a moved one" with scenarios {
  (lines, extra_line, move_line) = each(
    ("extra TRASH: 2027-07-31\nmove Trash: 2027-08-02 to 2027-07-31", 9, 10),
    ("move trash: 2027-08-02 to 2027-07-31\nextra Trash: 2027-07-31", 10, 9),
  )

  expect_mistake(
    "{six_day_strike}\n{lines}",
    "line {extra_line}: line {move_line} already moves one of this round's pickups to this date",
  )
}

fn with_july_extras(days: [Int]) -> Text {
  six_day_strike + days.map(day => "\nextra Trash: 2027-07-{day}").join("")
}

test "an extra pickup's day isn't offered for a move, or said to do" with scenarios {
  with_schedule(with_july_extras([31, 29, 28]), () => {
    result = run_command("town 2027")
    expect result.exit_code == 3 and result.stderr.ends_with("""
          move Trash: 2027-08-02 to 2027-07-30
      Any working day from 2027-07-27 to 2027-07-30 will do, except where the round
      has an extra pickup: 2027-07-28, 2027-07-29.

      """)

    for day in [27, 30] {
      write_file(
        "town",
        "{with_july_extras([31, 29, 28])}\nmove Trash: 2027-08-02 to 2027-07-{day}",
      )
      expect run_command("town 2027").stdout.contains("Every Monday, 55 collection days in all")
    }
  })
}

test "extra pickups can take every free day, and settle no clash" with scenarios {
  schedule = with_july_extras([27, 28, 29, 30, 31])
  with_schedule(schedule, () => {
    result = run_command("town 2027")
    expect result.exit_code == 3
    expect result.stderr.ends_with("There's no working day left for a trip of its own.\n")

    write_file("town", "{schedule}\ncombine Trash: 2027-08-02")
    expect run_command("town 2027").stdout.contains("Mon Aug 2 -> Mon Aug 9: Combined with")
  })
}

test "--holidays says nothing of extra pickups" with scenarios {
  with_schedule("{elm_recycling}\nextra North recycling: 2027-12-27", () => {
    expect run_command("town 2027 --holidays") == printed("""
      holiday 2027-01-01: New Year's Day
      holiday 2027-05-31: Memorial Day
      holiday 2027-11-25: Thanksgiving
      holiday 2027-12-25: Christmas Day

      """)
  })
}
