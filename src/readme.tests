// Keeps the examples in README.md true.
import server/scenarios { run_command }
import ./command { printed, with_files }

const readme: [u8] = embed "../README.md"
const birch_hollow: [u8] = embed "../examples/birch-hollow.txt"

// Returns what's inside each fenced block that has this label.
fn blocks(label: Str) -> List<Text> {
  text = readme.utf8_lossy()
  text.split_text("```{label}\n").list()[1..].map(rest => copy rest.cut_text("```").0)
}

test "the schedule that a new clerk is shown is the one in examples/" {
  expect blocks("text") == [birch_hollow.utf8_lossy()]
}

test "each command prints what's shown below it" with scenarios {
  sessions = blocks("console")
  expect not sessions.is_empty()
  with_files([("examples/birch-hollow.txt", birch_hollow)], () => {
    for session in sessions {
      (typed, some(shown)) = session.cut('\n') else panic("a command has output")
      result = run_command(typed.strip_prefix("$ out/pickups ") else panic("it runs this program"))

      // An excerpt has dots above and below it, and has to be an unbroken run of whole lines.
      if shown.strip_prefix("...")?.strip_suffix("...\n") is some(excerpt) {
        expect result.exit_code == 0 and result.stderr == "" and result.stdout.contains(excerpt)
      } else {
        expect result == printed(shown)
      }
    }
  })
}
