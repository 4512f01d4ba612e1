# Reviews

## 2027-01-06, at bab8f27
No bug was found.

### What was tried
All of it went through the built program.
- 2,000 made-up towns, against a model written for this review. They had any workdays and week
  start, rules, exceptions, extra pickups, and shutdowns around New Year and leap days. Their 7,504
  questions were answered in random mixes. Every date, mark, count, list of extra pickups and
  `--holidays` line agreed, as did each explanation's dates.
- The 22 given cases, and the largest inputs, in test/large.sh, which took 9 seconds in all.
- The years 1 and 9998, malformed dates, huge numbers, a move with a mistyped year, and extra
  pickups that meet a holiday, a delay, a move or a combined pickup.
- Names with accents, emoji, odd spaces or keywords; a byte-order mark, CR LF and Latin-1.
- An empty file, a link, a pipe, a schedule given twice, the program's own output as a schedule,
  a full disk, and the program without its folder.

### For the owner to decide
Each of these could fairly be wanted, but could hurt a user. Crews work Monday to Friday unless it
says otherwise.

1. **A forgotten holiday can go without a warning, once a rule gives that year another.** README.md
   names this gap.
   - Give Christmas by a rule, list `2027-01-01` and `2027-12-31` by date, and forget `2028-01-01`.
     With crews on Monday to Saturday, a Friday round's 2027 calendar says
     `Fri Dec 31 -> Sat Jan 1, 2028`, with no warning.
   - Give January 1 and December 25 by rules, and the others as 2027 dates. Then 2028 prints with no
     warning, and with none of the others' delays.
2. **An extra pickup can't be on a day when crews don't usually work, or on a holiday.** This is
   NOTES.md's first open question. A Saturday spring clean-up, `extra Trash: 2027-04-17`, is refused
   with "crews don't work on Saturdays". If the clerk adds `Sat` to `crews work` to get past that,
   other pickups change: after Memorial Day, Friday June 4's goes out on June 5 in place of June 7.
3. **A past `extra` line can stop every year's calendars.** Keep `extra Trash: 2026-06-03`, and later
   change that round to `every Wednesday`. Then 2027 gets exit code 1, "Trash already goes out that
   day". A new rule for June 19 does the same to `extra Trash: 2019-06-19`. The message names the
   line, which can be deleted. Both follow from NOTES.md's open questions.
4. **A holiday with no round on it still delays its week,** as NOTES.md says. If crews can work all
   seven days and `week starts: Sunday`, Easter moves Monday March 29, 2027 to Tuesday. The clerk
   may have listed Sunday only for catching up, and set the week's start only for the grids' look.
5. **A clash that can't reach the year can hold it up.** With a Monday round, and December 21 to 25,
   2026 off, 2027 gets exit code 3 and a question about December 21. No answer can carry that pickup
   past December 28, and both offered lines give the same 2027 calendar. README.md allows this, but
   NOTES.md says that a clash outside the year is only asked about if it could carry a pickup in.
6. **Names that look the same can be different rounds.** `North trash` with one space, with two and
   with a no-break space are three rounds, each with a calendar. Turkish capitals aren't matched:
   `extra KADIKÖY: 2027-03-03` is refused for the round `Kadıköy`.

## 2027-01-06, at ac05e91
No bug was found. This review looked where the one above didn't, whose six points still stand.

### What was tried
It went through a release made from a fresh clone, as README.md says to, apart from the first item.
- Broken grids, from a scratch copy with a changed grids.py: 300 single wrong cells, missing,
  repeated and swapped months, another year or week start, no February 29, a hang and a crash. None
  gave a calendar.
- 600 made-up towns with shutdowns around New Year, against a new model. Their 2,111 questions were
  answered one at a time, going back and forth between the two years. The holidays that each named
  were right, and so was every word of 4,585 explanations. Shuffling the lines changed only the order
  of the calendars.
- README.md's sample rules against their own `--holidays` lines for all 9,998 years. The ten years
  that were compared, from 1 to 9998, printed the same.
- 4,000 schedules with a word or two garbled, and examples/maple-falls.txt cut short at every byte.
  None crashed, and each cut that lost a holiday was refused or got a warning.
- Names that look like keywords or comments, UTF-16, lone CRs, and a byte-order mark in mid-file.
- The program through a link, on the PATH, in a folder with an odd name, and with its Python cut
  short. A stray calendar.py, odd Python and locale settings, closed streams, and 40 runs at once.
- A schedule that stalls for 40 seconds, a reader that waits for 65, and 17 odd command lines.

### For the owner to decide
Each of these could fairly be wanted, but could hurt a user.

7. **A calendar can be longer than a printed page.** For 2027, examples/maple-falls.txt gives
   calendars of 61 to 69 lines, and a letter page at six lines an inch holds 66 at most. What falls
   onto South trash's second page is the explanation for December 24 and 31, with no round's name.
8. **All that follows a name is printed as part of it.** README.md only allows a comment on a line of
   its own, but one that comes after a name isn't refused.
   - `holiday 2027-05-31: Memorial Day # check with Bob` tells residents "Delayed by Memorial Day #
     check with Bob."
   - If a line break is lost, as in `holiday 2027-05-31: Memorial Dayholiday 2027-09-06: Labor Day`,
     Labor Day isn't a holiday, and a Monday round is printed on it.
9. **A holiday with a mistyped year is dropped with no warning.** Put `holiday 2072-09-06: Labor Day`
   among 2027's dates, and a Monday round is printed on September 6, 2027. README.md names this gap.
   A `combine` line with a wrong year is refused, since it settles nothing.
10. **A town whose week begins on Sunday has to say so.** With `crews work: Sun Mon Tue Wed Thu Fri`
    and no `week starts`, a holiday on Thursday April 22, 2027 moves the next Sunday's round to Monday.
    A holiday on Sunday October 3 leaves Monday's round where it is. README.md gives the default.
11. **If Python fails outright, the exit code isn't 4,** which README.md gives for failed grids. It's
    2 if the release's Python is cut short. With a changed grids.py, an exception or a crash gave a
    panic and 101, which README.md doesn't list. No schedule was found that causes either.
