// Lays out calendars as plain text, with two months side by side.
import unicode
import unicode/wrapping
import ./days { short_date }
import ./grids { Cell }
import ./sheet { Mark, Note, Sheet }
import ./year { Month, Year }

const month_width = 28
const gutter = "    "
const note_width = 74.0

pub fn calendars(town: Text?, year: Year, sheets: [Sheet]) -> Text {
  // A form feed makes a printer start a new page.
  sheets.map(sheet => calendar(town, year, sheet)).join("\x0c\n")
}

fn calendar(town: Text?, year: Year, sheet: Sheet) -> Text {
  var lines = List<Text>()
  if town is some(name) { lines.push(name) }
  lines.push("{sheet.name}, {year.number}")
  lines.push(sheet.summary)
  lines.push("")
  extra_key = if sheet.extras.is_empty() { "" } else { `    {  } extra pickup` }
  lines.push("[  ] pickup    <  > moved pickup    (  ) holiday{extra_key}")

  for pair in year.months.chunks(2) {
    left = month_lines(pair[0], sheet)
    right = month_lines(pair[1], sheet)
    lines.push("")
    for row in 0..max(left.size, right.size) {
      lines.push("{(left.get(row) else "").pad_end(month_width)}{gutter}{right.get(row) else ""}")
    }
  }

  lines.push("")
  lines.push(if sheet.notes.is_empty() { "No pickups are moved." } else { "Moved pickups" })
  for note in sheet.notes { lines.append(note_lines(note)) }
  if not sheet.extras.is_empty() {
    lines.push("")
    lines.push("Extra pickups")
    for day in sheet.extras { lines.push("  {short_date(day)}") }
  }

  lines.map(line => "{line.trim_end()}\n").join("")
}

fn month_lines(month: Month, sheet: Sheet) -> List<Text> {
  var lines: List<Text> = [
    unicode.center(month.title(), month_width),
    month.columns().map(weekday => " {weekday.title[..2]} ").join(""),
  ]

  for week in month.grid.weeks {
    lines.push(week.map(cell => cell_text(month, cell, sheet)).join(""))
  }

  lines
}

fn cell_text(month: Month, cell: Cell, sheet: Sheet) -> Text {
  (some(date), some(day)) = (cell.day, month.day_in(cell)) else return "    "
  (open, close) = brackets(sheet.mark(day))
  "{open}{"{date}".pad_start(2)}{close}"
}

table brackets(mark: Mark) -> (Str, Str) {
  :plain        => (" ", " ")
  :holiday      => ("(", ")")
  :pickup       => ("[", "]")
  :moved_pickup => ("<", ">")
  :extra_pickup => (`{`, `}`)
}

fn note_lines(note: Note) -> List<Text> {
  var lines = wrapping.at_spaces(
    "{note.from} -> {note.to}: {note.reason}",
    note_width,
    word => F64(word.char_count()),
  )
  for at, edit line in lines {
    line.insert(0, if at == 0 { "  " } else { "      " })
  }

  lines
}
