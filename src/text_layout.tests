// Runs the real main on schedules whose calendars need more than a page.
import server/scenarios { run_command }
import ./command { maple_falls, printed, saved, with_schedule }
import ./printout { read_calendars }
import ./towns { new_year, plus, spelled }

test "explanations that don't fit go on a page that names their round" with scenarios {
  with_schedule(maple_falls.replace("round North", "# round North"), () => {
    expect run_command("town 2027") == printed(saved("south-2027.out"))
  })
}

test "a list of extra pickups goes on under its heading on the next page" with scenarios {
  var schedule = """
    crews work: Mon Tue Wed Thu Fri Sat
    week starts: Saturday
    round Yard waste: every other Wednesday including 2027-01-06
    holiday 2026-12-25: Christmas Day
    holiday 2027-05-31: Memorial Day
    holiday 2028-01-01: New Year's Day
    """

  for date in ["10-02", "10-09", "10-16", "10-23", "10-30", "11-06", "11-13", "11-20", "11-27"] {
    schedule += "\nextra Yard waste: 2027-{date}"
  }

  with_schedule(schedule, () => {
    expect run_command("town 2027") == printed(saved("yard-waste-2027.out"))
  })
}

// Prints a Monday round that has an explanation of each of these lengths, in lines, and this many
// extra pickups. Its pages have to give each of them once, in order.
fn check_pages(year: Int, has_town: Bool, lengths: [Int], extra_count: Int) {
  var schedule = "crews work: Mon Tue Wed Thu Fri\nround Trash: every Monday"
  if has_town { schedule += "\ntown: Elm" }

  dates = new_year(year).through(plus(new_year(year), 360))
  mondays = dates.filter(date => date.weekday() == 1)
  var lists = if lengths.is_empty() { "No pickups are moved." } else { "Moved pickups" }
  for week, length in lengths {
    // Each of these words needs a line to itself.
    words = List.filled_by(length - 1, at => at.zero_pad(60))
    due = mondays[week]
    schedule += "\nholiday {due}: Snow {words.join(" ")}"
    lists += "\n  {spelled(due, year)} -> {spelled(plus(due, 1), year)}: Delayed by Snow"
    lists += words.map(word => "\n      {word}").join("") + "."
  }

  if extra_count > 0 { lists += "\n\nExtra pickups" }
  for date in dates.filter(date => 3 <= date.weekday() <= 5)[..extra_count] {
    schedule += "\nextra Trash: {date}"
    lists += "\n  {spelled(date, year)}"
  }

  with_schedule(schedule, () => {
    result = run_command("town {year}")
    calendars = read_calendars(result.stdout, has_town)
    expect result.exit_code == 0 and calendars.size == 1
    expect calendars[0].starts_with("{if has_town { "Elm\n" } else { "" }}Trash, {year}\n")

    // The lists come after the title, the key and six pairs of months.
    expect calendars[0].split_text("\n\n").list()[8..].join("\n\n") == "{lists}\n"
  })
}

type SomeYear = Int where 2020 <= it <= 2048  // These have every height that the grids can have.
type ShortLength = Int where 1 <= it <= 4
type LongLength = Int where 5 <= it <= 130
type Length = short(ShortLength) | long(LongLength)
type Lengths = List<Length> where it.size <= 50
type ExtraCount = Int where 0 <= it <= 150

test "every page fits and names its round, and no entry is lost or repeated" (
  year: SomeYear,
  has_town: Bool,
  drawn: Lengths,
  extra_count: ExtraCount,
) with scenarios {
  lengths: List<Int> = drawn.map(length => match length {
    :short(lines) => Int(lines)
    :long(lines) => Int(lines)
  })

  check_pages(year, has_town, lengths, extra_count)
}

test "a list can start or end on any of the first page's last lines" with scenarios {
  check_pages(2027, true, List.filled(each(0..10), 1), 2)
}

test "an explanation can just fill its own pages, or just overflow them" with scenarios {
  (has_town, room) = each((true, 60), (false, 61))
  check_pages(2027, has_town, [room * each(1, 2) + each(0, 1), 1], 1)
}
