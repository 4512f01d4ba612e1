// Runs the real main on schedules whose names aren't quite what the clerk meant.
import server/scenarios { CommandResult, run_command }
import ./main

const crews = "crews work: Mon Tue Wed Thu Fri"

fn expect_mistake(schedule: Str, message: Str) {
  scenarios.run(main.main, autostart: false, files: [("town", schedule.bytes)], () => {
    for command in ["town 2027", "town 1", "town 2027 --holidays"] {
      expect run_command(command) == CommandResult { exit_code: 1, stderr: "pickups: {message}\n" }
    }
  })
}

test "a line that's joined onto a name is a mistake" with scenarios {
  expect_mistake(
    """
      {crews}
      round Trash: every Monday
      holiday 2027-05-31: Memorial Dayholiday 2027-09-06: Labor Day
      """,
    "line 3: the holiday's name can't contain a colon. Is a line break missing?",
  )

  expect_mistake(
    """
      {crews}
      town: Elmround Glass: every Friday
      round Trash: every Monday
      holiday every May 31: Memorial Day
      """,
    "line 2: the town's name can't contain a colon. Is a line break missing?",
  )
}

test "a comment after a name is a mistake" with scenarios {
  expect_mistake(
    """
      {crews}
      round Trash: every Monday
      # Check these: all of them.
      holiday every last Monday in May: Memorial Day # check the date
      """,
    "line 4: a comment needs its own line. In the holiday's name, a # needs a digit right after it",
  )
}
