# Notes

## Open questions about the spec
None.

## Rules that must always hold
1. No pickup vanishes or appears twice, even if holidays fall back to back or a delay crosses into
   January.
2. Nobody is told to put their bins out on a holiday, or on a day when crews don't work.
3. A holiday pushes its own day, and each later day of that week, back by one working day. Nothing
   else moves a pickup, unless the clerk says so.
4. A delay never changes a round's rhythm, so recycling weeks never flip.
5. If a delay would run into the round's next pickup, the clerk chooses, and the program never does.
   Such a clash is always asked about if its answer could change YEAR's calendars.
6. No calendar is printed from month grids whose dates or weekdays skip or repeat.
7. If a year's listed holidays are all in January, or all in December, its calendars never come
   without a warning.
8. A schedule with rules gives exactly the calendars, questions and warnings that it would with
   every year's `--holidays` lines in place of its own `holiday` and `no holiday` lines.
9. An extra pickup never moves or removes any other pickup.
10. Two schedule lines, neither blank nor a comment, are never accepted as one.
11. Every page names its round and year and has at most 64 lines, and no entry is lost or repeated.

## Other rules
### The schedule
- Lines end in LF or CR LF. Any other line break inside a line is a mistake, even in a comment.
- Dates are in the years 1 to 9998: Python has no year 0, and a delay needs the year after.
- A second line for the same round, holiday date, pickup or setting is a mistake. So is a `combine`
  or `move` line that settles no clash, whatever its year.
- Only the first mistake that's found is reported. If a `no holiday` line meets a dated holiday, or
  an `extra` line meets another pickup, the mistake is on that line, whichever comes first.
- In a round's name, the no-break spaces are U+00A0, U+2007 and U+202F. Other odd spaces, such as an
  em space, make another name. A tab in any name is printed as a space.

### Holidays
- A rule's weekday can be short, as in `last Mon in May`, but `observed Monday if Sunday` is written
  in full. Its numbers are plain digits, and may have leading zeros. `1 days` and `2 day` are read.
- Rules that are worded in different ways aren't repeats, even if their days always agree, as with
  `every December 24` and `1 day before every December 25`.
- Rules hold in the years 0 and 9999 too, for the days that reach the years 1 to 9998. So
  `1 day before every January 1` gives 9998-12-31.
- A holiday on any day that crews work delays its week, even if no round falls on it.
- `--holidays` needs a whole schedule with no mistakes. It doesn't ask Python for any grids.
- Warnings come in the order of their years, and count a holiday even if crews don't work that day.
  A run that stops before it tries to print the calendars has none.

### Clashes
- A delay runs into the next pickup when it reaches that pickup's usual day, even if that one is
  delayed too.
- Only the clashes in YEAR, and those next to it that could carry a pickup into it, hold up its
  calendars. A `move` line for another clash is only checked if it's a move into YEAR.
- The day that's offered for a move is the free one nearest the usual day, and the earlier of two.
  A day isn't free if the round has an extra pickup on it, and a range names it as an exception.
  Pickups between the same two trips are served in order: each range but the last stops at its
  offered day, and leaves the later days to the next pickup. One that's left with none gets no `move`
  line, but is told of the last day that the others took, and what it depends on. "No working day
  left" means that no move would be accepted.

### Calendars
- A pickup that crosses New Year is marked and counted only on the calendar of the year in which
  it's collected. Both years' calendars explain it.
- A pickup that's moved to its own usual day is marked as a usual one, and isn't explained.
- An extra pickup may be on a usual day whose own pickup is collected on another.
- A list's heading goes to the next page with its first entry, and no page ends in a blank line. An
  explanation that's too long for any page still starts a new one, and fills as many as it needs.
  The next entry may follow its last line.
