// Lays out calendars as plain text, with two months side by side.
import unicode
import unicode/wrapping
import ./days { Day, short_date }
import ./grids { Cell }
import ./sheet { Mark, Note, Sheet }
import ./year { Month, Year }

const month_width = 28
const gutter = "    "
const note_width = 74.0
const page_lines = 64

// Before its lists, a first page has at most 2 + 57 lines. "No pickups are moved." and the blank
// line above it make 61, so that much always fits, and only the lists ever need another page.
const max_top_lines = 2  // the town's name, if there is one, and the title
const max_year_lines = intro_lines + month_pairs * max_pair_lines

const intro_lines = 3  // the summary, a blank line and the key
const month_pairs = 6
const max_pair_lines = 9  // a blank line, the months' names, the weekdays and up to six weeks

type Lines = List<Text>

pub fn calendars(town: Text?, year: Year, sheets: [Sheet]) -> Text {
  // A form feed makes a printer start a new page.
  sheets.flat_map(sheet => pages_of(town, year, sheet).map(page_text)).join("\x0c\n")
}

fn page_text(page: Lines) -> Text { page.map(line => "{line.trim_end()}\n").join("") }

fn pages_of(town: Text?, year: Year, sheet: Sheet) -> List<Lines> {
  // Every page fits on the paper.
  claim result.size > 0 and every page in result { page.size <= 64 }

  // Each one names its round and year, below any town's name.
  spec title_at = Int(town is not none)
  claim result[0].get(title_at) == "{sheet.name}, {year.number}"
  claim every at in 1..result.size {
    result[at].get(title_at) == "{sheet.name}, {year.number} (continued)"
  }

  town_line: Lines = if town is some(name) { [name] } else { [] }
  title = "{sheet.name}, {year.number}"
  var first_page = town_line + [title] + year_lines(year, sheet)
  if sheet.notes.is_empty() { first_page.append(["", "No pickups are moved."]) }

  var pages: List<Lines> = [first_page]
  top = town_line + ["{title} (continued)"]
  add_list(edit pages, top, "Moved pickups", sheet.notes.map(note_lines))
  add_list(edit pages, top, "Extra pickups", sheet.extras.map(extra_lines))
  pages
}

// Whether `page` is `start` with more lines after it, and still fits if that did.
spec fn grows_from(page: Lines, start: Lines) -> Bool {
  start.size <= page.size <= max(start.size, page_lines)
    and every at, line in start { page[at] == line }
}

// Whether each page grew from the one that was there before, or from `top` if it's new.
spec fn are_continued(before: [Lines], top: Lines, pages: [Lines]) -> Bool {
  before.size <= pages.size and every at, page in pages {
    grows_from(page, if at < before.size { before[at] } else { top })
  }
}

// Adds a list's entries to the last page, and then to as many new ones as they need. Each of those
// begins with `top`. The heading is only ever added along with an entry, so it's never left behind.
fn add_list(edit pages: List<Lines>, top: Lines, heading: Str, entries: [Lines]) {
  require pages.size > 0, top.size <= max_top_lines

  claim are_continued(old pages, top, pages)

  opening: Lines = ["", heading]
  room = page_lines - top.size - opening.size
  var lead = opening
  for entry in entries {
    invariant are_continued(old pages, top, pages) and lead.size <= opening.size

    // An entry is one piece, unless it's too long for a page of its own.
    for piece in entry.chunks(room) {
      if pages[pages.size - 1].size + lead.size + piece.size > page_lines {
        pages.push(top)
        lead = opening
      }

      edit page = pages[pages.size - 1]
      page.extend(lead)
      page.extend(piece)
      lead = []
    }
  }
}

// Returns the summary, the key and the month grids.
fn year_lines(year: Year, sheet: Sheet) -> Lines {
  claim result.size <= max_year_lines

  var lines = Lines()
  lines.push(sheet.summary)
  lines.push("")
  extra_key = if sheet.extras.is_empty() { "" } else { `    {  } extra pickup` }
  lines.push("[  ] pickup    <  > moved pickup    (  ) holiday{extra_key}")

  for pair in year.months.chunks(2) {
    invariant lines.size + max_pair_lines * _rest.remaining().size <= max_year_lines

    left = month_lines(pair[0], sheet)
    right = month_lines(pair[1], sheet)
    lines.push("")
    for row in 0..max(left.size, right.size) {
      lines.push("{(left.get(row) else "").pad_end(month_width)}{gutter}{right.get(row) else ""}")
    }
  }

  lines
}

// Returns the month's name, the weekdays, and a line for each week.
fn month_lines(month: Month, sheet: Sheet) -> Lines {
  claim result.size == 2 + month.grid.weeks.size

  var lines: Lines = [
    unicode.center(month.title(), month_width),
    month.columns().map(weekday => " {weekday.title[..2]} ").join(""),
  ]

  for week in month.grid.weeks {
    lines.push(week.map(cell => cell_text(month, cell, sheet)).join(""))
  }

  lines
}

fn cell_text(month: Month, cell: Cell, sheet: Sheet) -> Text {
  (some(date), some(day)) = (cell.day, month.day_in(cell)) else return "    "
  (open, close) = brackets(sheet.mark(day))
  "{open}{"{date}".pad_start(2)}{close}"
}

table brackets(mark: Mark) -> (Str, Str) {
  :plain        => (" ", " ")
  :holiday      => ("(", ")")
  :pickup       => ("[", "]")
  :moved_pickup => ("<", ">")
  :extra_pickup => (`{`, `}`)
}

fn note_lines(note: Note) -> Lines {
  var lines = wrapping.at_spaces(
    "{note.from} -> {note.to}: {note.reason}",
    note_width,
    word => F64(word.char_count()),
  )
  for at, edit line in lines {
    line.insert(0, if at == 0 { "  " } else { "      " })
  }

  lines
}

fn extra_lines(day: Day) -> Lines { ["  {short_date(day)}"] }
