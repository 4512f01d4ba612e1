# Notes

## Open questions about the spec
None.

## Rules that must always hold
1. No pickup vanishes or appears twice, even if holidays fall back to back or a delay crosses into
   January.
2. Nobody is told to put their bins out on a holiday, or on a day when crews don't work.
3. A holiday pushes its own day, and each later day of that week, back by one working day. Nothing
   else moves a pickup, unless the clerk says so.
4. A delay never changes a round's rhythm, so recycling weeks never flip.
5. If a delay would run into the round's next pickup, the clerk chooses, and the program never does.
6. No calendar is printed from month grids whose dates or weekdays skip or repeat.
7. If a year's listed holidays are all in January, or all in December, its calendars never come
   without a warning.
8. A schedule with rules gives exactly the calendars, questions and warnings that it would with
   every year's `--holidays` lines in place of its own `holiday` and `no holiday` lines.
9. An extra pickup never moves or removes any other pickup.
10. Two schedule lines, neither blank nor a comment, are never accepted as one.
11. Every page names its round and year and has at most 64 lines, and no entry is lost or repeated.
12. A clash whose answer could change YEAR's calendars is always asked about.

## Other rules
- A delay that spills past the end of the week shares a day with the next week's rounds. With
  Thursday and Friday off, Friday's round may reach Monday, and Monday's own rounds stay on Monday.
- A holiday on any day that crews work delays its week, even if no round falls on it.
- A delay runs into the next pickup when it reaches that pickup's usual day, even if that one is
  delayed too.
- The clerk may combine such a pickup with the next one, or move it to another day, but not skip it.
- In a long shutdown the first pickup is offered its nearest day, even if the next then has no
  `move` line.
- A pickup that crosses New Year is marked and counted only on the calendar of the year in which
  it's collected. Both years' calendars explain it.
- The clerk is asked about clashes in the year, and those next to it that could carry a pickup into
  it. Other clashes don't hold up its calendars. Nor does a `move` line for one of them that can't
  be followed, unless it's a move into the year.
- The day that's offered for a move is the free one nearest the usual day, and the earlier of two.
  Each offer leaves room for the ones above it, so any mix of the offered lines can be added at once.
- So can any mix of the days that are said to do. If the round's next question is about the same gap
  between two trips, a range stops at the offered day, and the days after it go to that question.
- A day with one of the round's extra pickups isn't free. It's never offered, and a range that
  includes it names it as an exception.
- If the offers above take all of a pickup's days, it gets no `move` line. The clerk is told of the
  last such day, and what it depends on. "No working day left" means that no move would be accepted.
- A pickup that's moved to its own usual day is marked as a usual one, and isn't explained.
- An extra pickup isn't the round's "next pickup". A delay or a move may pass it, and nothing is
  combined with it. It may be on a usual day whose own pickup is collected on another.
- If a usual, delayed or moved pickup is on an extra one's date, the mistake is on the `extra` line,
  whichever comes first.
- A `combine` or `move` line that settles no clash is a mistake, whatever its year.
- So is a second line for the same round, holiday date, holiday rule, exception, pickup or setting.
  Only the first mistake that's found is reported.
- Rules that are worded in different ways aren't repeats, even if their days always agree, as with
  `every December 24` and `1 day before every December 25`.
- A rule's weekday can be short, as in `last Mon in May`, but `observed Monday if Sunday` is written
  in full. Its numbers are plain digits, and may have leading zeros. `1 days` and `2 day` are read.
- Rules hold in the years 0 and 9999 too, for the days that reach the years 1 to 9998. So
  `1 day before every January 1` gives 9998-12-31.
- A day that a `no holiday` line takes out still isn't free for `observed next free weekday`.
- If a `no holiday` line and a dated line name one day, the mistake is on the `no holiday` line,
  whichever comes first.
- `--holidays` needs a whole schedule with no mistakes. It doesn't ask Python for any grids.
- Lines end in LF or CR LF. Any other line break inside a line is a mistake, even in a comment.
- A round has one weekday, which has to be one that crews work. Twice a week is two rounds.
- In a round's name, the no-break spaces are U+00A0, U+2007 and U+202F. Other odd spaces, such as an
  em space, make another name. A tab in any name is printed as a space.
- Dates are in the years 1 to 9998: Python has no year 0, and a delay needs the year after.
- A list's heading goes to the next page with its first entry, and no page ends in a blank line.
- An explanation that's too long for a page of its own still starts a new one. It fills each page
  that it needs, under the heading again, and the next entry may follow its last line.
- Warnings come in the order of their years, and count a holiday even if crews don't work that day.
  A run that stops before it tries to print the calendars has none.
