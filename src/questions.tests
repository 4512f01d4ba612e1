// Runs the real main on schedules in which a delay runs into the next pickup.
import server/scenarios { CommandResult, run_command, write_file }
import ./command { elm, printed, refusal, saved, three_day_strike, with_schedule }

fn choice_needed(question: Str) -> CommandResult {
  refusal(3, "no calendars were printed, because you have a choice to make.\n\n{question}")
}

test "the clerk is asked about a clash, and either answer settles it" with scenarios {
  with_schedule(three_day_strike, () => {
    expect run_command("town 2027") == choice_needed("""
      Trash: the pickup due Mon Aug 2, 2027 would run into the next one.
      That's due Mon Aug 9, 2027, and the delay is from the strike.
      To collect both on one trip, add this line to the schedule:
          combine Trash: 2027-08-02
      Or to give it a trip of its own, add this one:
          move Trash: 2027-08-02 to 2027-07-28
      Any working day from 2027-07-27 to 2027-07-28 will do.
      """)

    write_file("town", "{three_day_strike}\n    combine Trash: 2027-08-02")
    expect run_command("town 2027").stdout.contains("Mon Aug 2 -> Mon Aug 9: Combined with")
    write_file("town", "{three_day_strike}\n    move Trash: 2027-08-02 to 2027-07-28")
    expect run_command("town 2027").stdout.contains("Mon Aug 2 -> Wed Jul 28: Moved by the office")
  })
}

// In Elm, a weekly pickup that's due on August 2, 2027 runs into the next one.
const summer_shutdown = """
  holiday 2027-08-02: the summer shutdown
  holiday 2027-08-03: the summer shutdown
  holiday 2027-08-04: the summer shutdown
  holiday 2027-08-05: the summer shutdown
  holiday 2027-08-06: the summer shutdown
  holiday 2027-08-07: the summer shutdown
  """

test "a clerk who types in capitals can move a pickup" with scenarios {
  schedule = """
    {elm}
    round A: every Monday
    MOVE A: 2027-08-02 TO 2027-07-31
    holiday 2026-12-25: Christmas Day
    holiday 2028-01-01: New Year's Day
    {summer_shutdown}
    """

  with_schedule(schedule, () => {
    expect run_command("town 2027") == printed(saved("moved-2027.out"))
  })
}

test "a move past the next pickup is refused, though crews are out that day" with scenarios {
  move_line = "move Trash: 2027-08-02 to 2027-08-10"
  with_schedule("{elm}\nround Trash: every Monday\n{move_line}\n{summer_shutdown}", () => {
    result = run_command("town 2027")
    expect result.exit_code == 3 and result.stdout == ""
    expect result.stderr.contains("due Mon Aug 2, 2027, collected Tue Aug 10, 2027")
  })
}

test "an extra pickup's day isn't offered, and a move to it stops other years too" with scenarios {
  schedule = "{elm}\nround Trash: every Monday\nextra Trash: 2027-07-31\n{summer_shutdown}"
  with_schedule(schedule, () => {
    result = run_command("town 2027")
    expect result.exit_code == 3 and result.stdout == ""
    expect result.stderr.contains("move Trash: 2027-08-02 to 2027-07-30")

    write_file("town", "{schedule}\nmove Trash: 2027-08-02 to 2027-07-31")
    expect run_command("town 2030 --holidays")
      == refusal(1, "line 5: line 12 already moves one of this round's pickups to this date")
  })
}

test "every round's questions are asked at once, and a move needs a free day" with scenarios {
  schedule = "crews work: Mon\nround A: every Mon\nround B: every Mon\nholiday 2027-08-02: Off"
  with_schedule(schedule, () => {
    result = run_command("town 2027")
    expect result.exit_code == 3 and result.stdout == "" and not result.stderr.contains("move")
    for name in ["A", "B"] {
      expect result.stderr.contains("combine {name}: 2027-08-02\nThere's no working day left")
    }
  })
}

test "the moves that are offered for a long shutdown can all be taken at once" with scenarios {
  var schedule = "crews work: Mon Tue Wed Thu Fri Sat\nround A: every Wednesday"
  for day in 1..=15 { schedule += "\nholiday 2020-01-{day.zero_pad(2)}: Off" }
  with_schedule(schedule, () => {
    asked = run_command("town 2020").stderr
    moves = asked.lines().map(line => line.trim()).filter(line => line.starts_with("move"))
    expect moves == ["move A: 2020-01-01 to 2019-12-31", "move A: 2020-01-08 to 2020-01-16"]
    write_file("town", "{schedule}\n{moves.join("\n")}")
    expect run_command("town 2020").exit_code == 0
  })
}

test "two pickups are never told that the same day will do" with scenarios {
  var schedule = "crews work: Mon Tue Wed Thu Fri Sat Sun\nround A: every Friday"
  for day in 1..=10 { schedule += "\nholiday 2044-01-{day.zero_pad(2)}: Off" }
  with_schedule(schedule, () => {
    expect run_command("town 2044").stderr.lines().filter(line => line.starts_with("Any")) == [
      "Any working day from 2043-12-26 to 2043-12-31 will do.",
      "Any working day from 2044-01-11 to 2044-01-14 will do.",
    ]
  })
}

test "a pickup whose last free day is offered above is still told of it" with scenarios {
  var schedule = "crews work: Mon Tue Wed Thu Fri Sat\nround A: every Monday"
  for day in 2..=14 { schedule += "\nholiday 2027-08-{day.zero_pad(2)}: Off" }
  with_schedule(schedule, () => {
    first_answer = each("combine A: 2027-08-02", "move A: 2027-08-02 to 2027-07-30")
    write_file("town", "{schedule}\n{first_answer}\nmove A: 2027-08-09 to 2027-07-31")
    expect run_command("town 2027").exit_code == 0

    write_file("town", schedule)
    expect run_command("town 2027").stderr.ends_with("""
          combine A: 2027-08-09
      The moves offered above leave no day for a trip of its own. It can be moved to
      2027-07-31 only if the round's earlier pickups are combined or go out before then.

      """)
  })
}

test "a move isn't offered to a date that a schedule can't name" with scenarios {
  schedule = "crews work: Mon Tue\nround A: every Mon\nholiday 0001-01-01: X\nholiday 0001-01-02: X"
  with_schedule(schedule, () => {
    result = run_command("town 1")
    expect result.exit_code == 3 and result.stdout == ""
    expect result.stderr.contains("There's no working day left")
  })
}

test "a move that can't be followed is handed back to the clerk" with scenarios {
  with_schedule("{three_day_strike}\nmove Trash: 2027-08-02 to 2027-08-03", () => {
    expect run_command("town 2027") == choice_needed("""
      Trash: the pickup due Mon Aug 2, 2027 can't be moved to Tue Aug 3, 2027.
      Crews are off that day. Change its "move" line, or remove it to see the choices.
      """)

    write_file("town", "{three_day_strike}\nmove Trash: 2027-08-02 to 2027-08-10")
    expect run_command("town 2027") == choice_needed("""
      Trash: each pickup has to come before the next, but these wouldn't:
        due Mon Aug 2, 2027, collected Tue Aug 10, 2027
        due Mon Aug 9, 2027, collected Mon Aug 9, 2027
      Change the "move" line, or remove it to see the choices.
      """)
  })
}

// The pickup that's due on December 21, 2026 runs into the next one.
fn winter_shutdown(last_day: Int) -> Text {
  var schedule = """
    town: Elm
    crews work: Mon Tue Wed Thu Fri
    week starts: Monday
    round Trash: every Monday
    holiday 2027-05-31: Memorial Day
    holiday 2028-01-01: New Year's Day
    """

  for day in 21..=last_day { schedule += "\nholiday 2026-12-{day}: the winter shutdown" }
  schedule
}

test "a clash that can't reach the year doesn't hold it up" with scenarios {
  with_schedule(winter_shutdown(each(25, 30)), () => {
    expect run_command("town 2027") == printed(saved("past-clash-2027.out"))
    expect run_command("town 2026").exit_code == 3
  })
}

test "a clash is asked about if the next pickup is delayed to January 1" with scenarios {
  with_schedule(winter_shutdown(31), () => {
    result = run_command("town 2027")
    expect result.exit_code == 3 and result.stdout == ""
    expect result.stderr.contains("combine Trash: 2026-12-21")
  })
}

test "a past clash's move is checked just if it's into the year" with scenarios {
  (day, exit_code) =
    each(("2027-01-01", 3), ("2027-01-02", 3), ("2026-12-23", 0), ("2026-12-29", 0))
  with_schedule("{winter_shutdown(25)}\nmove Trash: 2026-12-21 to {day}", () => {
    expect run_command("town 2027").exit_code == exit_code
    expect run_command("town 2026").exit_code == 3
  })
}

test "pickups that are combined across New Year name the trip that collects them" with scenarios {
  var schedule = """
    town: Elm
    crews work: Mon Tue Wed Thu Fri
    week starts: Sunday
    round Trash: every Monday
    combine Trash: 2027-12-20
    combine Trash: 2027-12-27
    holiday 2026-12-25: Christmas Day
    holiday 2027-05-31: Memorial Day
    holiday 2028-01-03: New Year's Day (observed)
    """

  for day in [20, 21, 22, 23, 24, 27, 28, 29, 30, 31] {
    schedule += "\nholiday 2027-12-{day}: the winter shutdown"
  }

  with_schedule(schedule, () => {
    expect run_command("town 2027") == printed(saved("combined-2027.out"))
  })
}
