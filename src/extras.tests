// Runs the real main on schedules that have extra pickups.
import server/scenarios { CommandResult, run_command }
import ./main

const elm = """
  town: Elm
  crews work: Mon Tue Wed Thu Fri Sat
  week starts: Sunday
  round North recycling: every other Monday including 2027-01-04
  holiday every January 1: New Year's Day
  holiday every last Monday in May: Memorial Day
  holiday every fourth Thursday in November: Thanksgiving
  holiday every December 25: Christmas Day
  """

fn with_schedule(schedule: [u8], scene: fn()) {
  scenarios.run(main.main, autostart: false, files: [("town", schedule)], scene)
}

fn printed(output: [u8]) -> CommandResult {
  CommandResult { stdout: output.utf8_lossy(), stderr: "" }
}

fn expect_mistake(schedule: Str, message: Str) {
  with_schedule(schedule, () => {
    for command in ["town 2027", "town 1", "town 9998 --holidays"] {
      expect run_command(command) == CommandResult { exit_code: 1, stderr: "pickups: {message}\n" }
    }
  })
}

test "a mistake in an extra line is reported with its line, whatever the year" with scenarios {
  (first, second, message) = each(
    (
      "extra North recycling: 2027-12-27",
      "extra South recycling: 2027-12-28",
      "there's no round named South recycling",
    ),
    (
      "extra North recycling: 2029-04-21",
      "extra north recycling: 2029-04-21",
      "line 9 already gives this round an extra pickup on this date",
    ),
    (
      "extra North recycling: 2027-12-27",
      "extra North recycling: 2027-04-31",
      `expected a real date such as 2027-01-31, not "2027-04-31"`,
    ),
  )

  expect_mistake("{elm}\n{first}\n{second}", "line 10: {message}")
}

test "--holidays says nothing of extra pickups" with scenarios {
  with_schedule("{elm}\nextra North recycling: 2027-12-27", () => {
    expect run_command("town 2027 --holidays") == printed("""
      holiday 2027-01-01: New Year's Day
      holiday 2027-05-31: Memorial Day
      holiday 2027-11-25: Thanksgiving
      holiday 2027-12-25: Christmas Day

      """)
  })
}
