// Reads printed pages as the clerk who staples them would. None of this calls the program's code.

const page_lines = 64

fn is_wrapped(line: Str) -> Bool { line.starts_with("      ") }

// Checks every page and every break between pages. Returns each round's calendar as it would be on
// one long page.
pub fn read_calendars(output: Str, has_town: Bool) -> List<Text> {
  title_at = Int(has_town)
  pages = output.split_text("\x0c\n").map(page => page.lines())
  var calendars = List<List<Str>>()
  for at, page in pages {
    last = page[page.size - 1]
    expect page.size <= page_lines
    expect not last.is_blank() and last is not "Moved pickups" | "Extra pickups"
    title = page[title_at].strip_suffix(" (continued)") else {
      calendars.push(page)
      continue
    }

    edit calendar = calendars[calendars.size - 1]
    expect page[..title_at] == calendar[..title_at] and title == calendar[title_at]
    expect page[title_at + 1] == ""

    heading = page[title_at + 2]
    body = page[title_at + 3..]
    is_explanation = body[0].contains("->") or is_wrapped(body[0])
    expect heading == if is_explanation { "Moved pickups" } else { "Extra pickups" }

    // The page before had no room for this one's first entry, with its heading if that's new.
    opening: List<Str> = if calendar.has(heading) { [] } else { ["", heading] }
    entry_lines = 1 + (body[1..].find_where(line => not is_wrapped(line)) else (body.size - 1))
    before = pages[at - 1]
    expect before.size + opening.size + entry_lines > page_lines

    // An explanation is only split once it has filled a page by itself.
    if is_wrapped(body[0]) {
      expect before.size == page_lines and before[title_at + 4..].all(line => is_wrapped(line))
    }

    calendar.extend(opening)
    calendar.extend(body)
  }

  calendars.map(lines => lines.join("\n") + "\n")
}
