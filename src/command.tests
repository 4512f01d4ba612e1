// Helpers for every test that runs the real main, with the real Python, on a simulated machine.
import server/scenarios { CommandResult, run_command }
import ./main

const saved_outputs = embed "../test/expected/"

pub const maple_falls: [u8] = embed "../examples/maple-falls.txt"

// The three lines that many schedules start with. They give no round or holiday.
pub const elm = "town: Elm\ncrews work: Mon Tue Wed Thu Fri Sat\nweek starts: Sunday"

// The trash that's due on August 2 runs into the next pickup. The paper is only delayed.
pub const three_day_strike = """
  crews work: Mon Tue Wed
  round Trash: every Monday
  round Paper: every other Monday including 2027-08-02
  holiday 2027-08-02: the strike
  holiday 2027-08-03: the strike
  holiday 2027-08-04: the strike
  """

// Runs a test's commands on a machine that has these files, each a path and its contents.
pub fn with_files(files: [(Str, [u8])], scene: fn()) {
  scenarios.run(main.main, autostart: false, files: files, scene)
}

// Runs a test's commands on a machine that has this schedule in the file `town`.
pub fn with_schedule(schedule: [u8], scene: fn()) { with_files([("town", schedule)], scene) }

// Returns the output that's saved in test/expected/ under this name.
pub fn saved(name: Str) -> Text {
  file = saved_outputs.first_where(file => file.0 == name) else panic("that output is saved")
  file.1.utf8_lossy()
}

// The result of a run that succeeds.
pub fn printed(output: Str, warnings: Str = "") -> CommandResult {
  CommandResult { exit_code: 0, stdout: output, stderr: warnings }
}

// The result of a run that prints nothing but this message.
pub fn refusal(exit_code: u8, message: Str) -> CommandResult {
  CommandResult { exit_code, stdout: "", stderr: "pickups: {message}\n" }
}

// A mistake in a schedule stops every year's calendars, and every year's list of holidays.
pub fn expect_mistake(schedule: Str, message: Str) {
  with_schedule(schedule, () => {
    for command in ["town 2027", "town 1", "town 2027 --holidays", "town 9998 --holidays"] {
      expect run_command(command) == refusal(1, message)
    }
  })
}
