// Runs the real main on the example town, and checks how it ends when something goes wrong.
import server/scenarios { run_command, start_command }
import ./command { expect_mistake, maple_falls, printed, refusal, saved, with_schedule }
import ./grids { Grids }

test "the example town's calendars" with scenarios {
  with_schedule(maple_falls, () => {
    expect run_command("town 2027") == printed(saved("maple-falls-2027.out"))
  })
}

test "a mistake in the schedule is reported with its line" with scenarios {
  expect_mistake("crews work: Mon\nround A: every Tuesday", "line 2: crews don't work on Tuesdays")
}

test "a wrong command line is refused" with scenarios {
  with_schedule(maple_falls, () => {
    expect run_command("x 2027") == refusal(2, `"x": no such file or folder`)
    for year in ["0", "9999"] {
      result = run_command("town {year}")
      expect result.exit_code == 2 and result.stderr.contains("from 1 to 9998")
    }
  })
}

test "no calendar is made unless Python's grids are sound" {
  schedule = Schedule.parse(maple_falls.utf8_lossy())
  Grids.months_of.answer_next(:ok([]))
  expect load_year(2027, schedule) fails Failure {
    cause: :breakdown,
    message: "Python's grid for January is wrong: it's missing or out of place",
  }

  Grids.months_of.answer_next(:timed_out)
  expect load_year(2027, schedule) fails Failure {
    cause: :breakdown,
    message: "Python didn't return the month grids",
  }
}

test "a reader that goes away ends the tool with 141" with scenarios {
  with_schedule(maple_falls, () => {
    process = start_command("town 2027")
    process.close_output()
    expect process.wait_for_exit(1m) == 141
  })
}
