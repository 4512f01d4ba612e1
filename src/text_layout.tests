// Runs the real main on schedules whose calendars need more than a page.
import server/scenarios { CommandResult, run_command }
import ./main

const maple_falls: [u8] = embed "../examples/maple-falls.txt"
const south_2027: [u8] = embed "../test/south-2027.out"

fn with_schedule(schedule: [u8], scene: fn()) {
  scenarios.run(main.main, autostart: false, files: [("town", schedule)], scene)
}

test "explanations that don't fit go on a page that names their round" with scenarios {
  with_schedule(maple_falls.replace("round North", "# round North"), () => {
    expect run_command("town 2027") == CommandResult { stdout: south_2027.utf8_lossy(), stderr: "" }
  })
}
