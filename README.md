# Holiday trash pickup calendar

`pickups SCHEDULE YEAR` prints a year's calendar for each of a town's trash and recycling rounds,
and explains every pickup that a holiday moves. Building it needs Python 3.11 or later and `cc`.

    stet release -o out/pickups
    out/pickups examples/maple-falls.txt 2027

Keep the folder out/ together, since it holds the Python that makes the month grids. Each round's
calendar starts a new printed page. Here is a part of one:

              November                        December
     Su  Mo  Tu  We  Th  Fr  Sa      Su  Mo  Tu  We  Th  Fr  Sa
          1   2   3   4 [ 5]  6                   1   2 [ 3]  4
      7   8   9  10  11 [12] 13       5   6   7   8   9 [10] 11
     14  15  16  17  18 [19] 20      12  13  14  15  16 [17] 18
     21  22  23  24 (25)(26) 27      19  20  21  22  23 (24)(25)
     28 <29> 30                      26 <27> 28  29  30 (31)

      Fri Dec 24 -> Mon Dec 27: Delayed by Christmas Eve and Christmas Day.
      Fri Dec 31 -> Mon Jan 3, 2028: Delayed by New Year's Eve and New Year's
          Day. It's marked on the 2028 calendar.

`[ ]` is a pickup, `< >` a moved pickup and `( )` a holiday.

A page has at most 64 lines, not counting the form feed's. An explanation or an extra pickup's date
that doesn't fit starts a new page. That has the town's name, a title such as
`South trash, 2027 (continued)`, and the list's heading. An explanation is only split if it's too
long for a page of its own.

## The schedule
It's a text file, with its lines in any order. A line that starts with `#` is a comment. Keywords,
weekdays and months can be in any case.

    town: Maple Falls
    crews work: Mon Tue Wed Thu Fri Sat
    week starts: Sunday

    round North trash: every Monday
    round North recycling: every other Monday including 2027-01-04

    holiday every January 1 observed nearest weekday: New Year's Day
    holiday 2 days before every Easter: Good Friday
    holiday every last Monday in May: Memorial Day
    holiday every July 4 observed Monday if Sunday: Independence Day
    holiday every fourth Thursday in November: Thanksgiving
    holiday 1 day after every fourth Thursday in November: the day after Thanksgiving
    holiday every December 25: Christmas Day

    holiday 2027-06-11: the town's centennial
    no holiday: 2027-12-31

- `crews work` lists every day that crews can work, including any that's only for catching up.
- `town` is optional. So is `week starts`, which is Monday unless you say otherwise. It sets both
  the grids' first column and where a week's delays stop.
- No name can contain a colon, whether it's the town's, a holiday's or a round's. So two lines that
  have run together are a mistake. But a line that's joined onto the end of a comment isn't noticed.
- A comment needs its own line. In the town's name or a holiday's, a `#` is a mistake unless a digit
  from 0 to 9 comes right after it, as in `the Ward #2 fair`.
- Rounds' names are compared without regard to case, and any run of spaces, tabs and no-break spaces
  counts as one space. A round is printed as its `round` line spells it.
- For an alternate-week round, give any one of its usual days. The line stays right in every year.
- Give each holiday by a rule, which holds in every year, or by the date that crews take off. Delays
  cross New Year, so with dates, include the December before and the January after. You're warned
  if one of the three years has no holidays at all, unless it's year 0 or 9999, which can't be listed.
- You're also warned if YEAR's own holidays are all in January, or all in December, as happens when
  another year's schedule is reused. If your town's really are, ignore the warning. A list that's
  incomplete in any other way isn't noticed, so check it yourself.

A holiday pushes its own day's rounds, and those later in that week, back by one working day. What
doesn't fit in the week is collected at the start of the next, whose own rounds aren't held up.

## Holidays by rule
After `every` comes a month and day, other than February 29; or `first`, `second`, `third`, `fourth`
or `last`, a weekday, `in` and a month; or `Easter`, which is Western Easter Sunday. Months are
written in full or as three letters. Any rule may begin with 1 to 60 days `before` or `after`, and
its days may cross New Year. They count as listed holidays everywhere, even for the warnings.

A month and day with no `before` or `after` may end in one of these. Its own date stays a holiday,
and when that's a Saturday or a Sunday, a second day is added, named "NAME (observed)".

| Ending | Saturday adds | Sunday adds |
|-|-|-|
| `observed nearest weekday` | the Friday before | the Monday after |
| `observed Monday if Sunday` | nothing | the Monday after |
| `observed next free weekday` | the first day of the coming Monday to Friday that isn't yet a holiday, if any | the same |

- Free weekdays are handed out after all other holidays, in order of the rules' own dates.
- A day that's given twice is one day off. It takes its name from a dated line, or else the earliest
  rule whose own date it is, or else the earliest that observes it.
- `no holiday` takes one day out of those that the rules give. It's applied last, so it moves no
  observed day. It's a mistake if no rule gives that day, or a dated line lists it.
- It's also a mistake to repeat a `no holiday` line, or a rule, even with another name or ending.

To check the list, run `pickups SCHEDULE YEAR --holidays`. In place of calendars, it prints each of
YEAR's holidays once, in date order, with no questions or warnings. A schedule accepts its lines:

    holiday 2027-07-04: Independence Day
    holiday 2027-07-05: Independence Day (observed)

## Extra pickups
To send a round out once more, add a line with its name and the date:

    extra North recycling: 2027-12-27

A round may have any number of these, for any years. The date needn't be its usual weekday, and
holidays don't delay it. On that round's calendar for that year, it's marked `{27}`, counted among
the collection days, and listed under "Extra pickups", after the moved ones.

An extra pickup never moves or removes another, so it needs a day of its own. Whatever YEAR is, its
line is a mistake if:
- the round isn't in the schedule, the date doesn't exist, or the line repeats another;
- the date is a holiday, or a day of the week when crews don't work;
- the round already goes out that day, for a usual, delayed or moved pickup.

## When a delay runs into the next pickup
No calendars are printed. For each such pickup you're shown the lines that would settle it. Add one
of them to the schedule, and run the command again. After a week's shutdown, they might be:

    combine North trash: 2027-08-02
    move North trash: 2027-08-02 to 2027-07-31

`combine` collects it along with the next pickup. `move` gives it a trip of its own, on any working
day between the round's trips before and after it. The calendar explains either. You're also told
which other days will do. If there are several questions, you can answer them all at once, with any
mix of the lines and days that you're shown. An extra pickup doesn't count as the next one, or as
one of those trips, but its day can't be used for a move.

You aren't asked about a clash once a later pickup of that round, with no clash of its own, is
collected before January 1 of YEAR. A move into YEAR is always checked.

The exit code is 1 for a mistake in the schedule, 2 for a wrong command or a file that can't be
read, 3 if you have a choice to make or change, and 4 if the grids or the output failed. It's also
2 if the program was copied without its folder, and 141 if its output's reader went away.

## What's proved
These hold for any rounds, holidays and choices. They share three gaps:
- It's only tested that a good schedule is accepted, and that each line takes effect as written.
- The proofs are about days and page sizes. Printing days, in calendars, questions and lists, is only
  tested.
- It isn't proved that the program never crashes or runs forever.

**The trips** that a calendar is made from, apart from extra pickups (src/plan.stet, src/crews.stet):
- Every pickup that's due in the year is on exactly one trip, even if it's delayed into January.
  So is every pickup that's carried into the year from outside it. A round never has two trips on
  one day.
- No trip is on a holiday, or on a day when crews don't work.
- Unless the clerk has to choose, the work of a week's nth workday is done on the nth day that crews
  are out, counting from that week's start. So a week's rounds keep their order, and none is late
  without a holiday in its week.
- Every pickup is due on the round's own 7 or 14 day rhythm, whatever happened to earlier ones.
- A pickup clashes if its delay would reach the next one's usual day. It then goes where the clerk
  chose, and the clerk is asked about no other pickup.
- In a schedule with no mistakes, a move is only refused for a day off or for being out of order.
  A move to an extra pickup's day is a mistake, and any mistake holds up every year.
- Only clashes in or near a year hold it up, and a round's are all asked about at once. "Near" goes
  back to the last pickup with no clash that's collected before January 1. It goes on to the first
  with no clash that's due after the year. It reaches further only to take in a move into the year.
- A clash that's due in the year, or that any accepted answers would have collected in it, holds the
  year up. It's among the questions, unless a move is refused first. That no other clash's answer
  changes an explanation is only tested.

**The marks** (src/sheet.stet). Every round gets a calendar. On it, a day is a usual pickup exactly
when that day's own trip is made on it, a moved one exactly when another day's trip is, and a holiday
exactly when it's listed as one. A combined pickup has no trip, and so no mark, of its own.

**Extra pickups** (src/schedule.stet, src/sheet.stet), in a schedule that's accepted:
- None is on a holiday, on a day when crews don't work, or on a day when its round already goes out.
- A calendar marks just its round's extra pickups for the year, and lists each once, in order.
- They only fill days that would be blank, and change no other mark. That they change no explanation
  is only tested.

**The pages** (src/text_layout.stet). Each page that's laid out has at most 64 lines, and names its
round and year. It's only tested that those lines are printed one for one, where the pages break, and
that no entry is lost or repeated.

**The answers on offer** (src/offers.stet):
- Any mix of the answers that you're shown settles a round's year, once each question has one.
  Nothing more is asked or refused, and no trip is on an extra pickup's day.
- A pickup is said to have no working day left only if each one has an extra pickup, or would be on
  or past another of the round's trips.

It's only tested that the offered day is the nearest, that a `move` line is shown unless earlier
offers take every day, and that the day which is named in its place can be used.

**The grids** (src/year.stet). Python's are checked before any calendar is made, and it's proved that
the check passes exactly the right ones. So each month holds each of its dates once, in order and
under its real weekday, and takes up where the last left off. The calendar that they're held to is
the one in Stet's standard library. That Python's grids pass is only tested.

**The schedule** (src/schedule.stet). In one that's accepted, each round is due on a day that crews
work, and each choice settles a clash.

**The rules' days** (src/holidays.stet), before any exceptions are taken out:
- The search for a day such as the last Monday in May finds just that day. Easter is a Sunday from
  March 22 to April 25. That it's the right Sunday is only tested, for every year, against a second
  method.
- No rule misses a year: the day that's worked out for it is a holiday, if it's in the years 1 to
  9998. That it's the day the rule names, with any days before or after, is only tested.
- No rule removes or renames a dated holiday.
- Any other day that's added is in those years, and is one that a rule's ending allows for a date
  on a weekend. For one date, the right observed day is found, given the holidays so far. That each
  is then added, the order in which they're placed and the rules' days' names are only tested.

**Exceptions and the list** (src/schedule.stet). Applying an exception takes out its day, and changes
no other. The list for `--holidays` has each of the year's holidays once, in date order and under
its name, and that run makes no calendar, question or warning.

**The warnings** (src/schedule.stet, src/main.stet). YEAR gets one exactly when it has no listed
holidays, or they're all in January, or all in December. It's then sent to standard error before any
calendar is printed. Another year gets one exactly when it's next to YEAR, is from 1 to 9998 and has
no holidays. Their wording and order, and that the other years' are printed, are only tested.

## What's only tested
Reading the schedule, writing dates, the rest of the layout, the count of collection days, the
explanations, wording and gathering the questions, wording the warnings, and the exit codes.
Generated tests run made-up towns of up to three rounds through the whole program, against a
separate model:
- src/model.tests reads two years' printed calendars back, and checks every date, weekday, mark and
  count, each explanation's dates and holidays, and the list of extra pickups. It also tries an
  `extra` line for each day around New Year, and checks which are accepted. And it checks that
  a year's calendars stay the same once the questions of the year next to it are answered.
- src/clerk.tests checks each question's holidays, offered day and range. It answers them in mixes,
  some now and some later, and tries by itself each day that a question names.
- src/text_layout.tests prints lists of many lengths, and checks that each entry comes once and in
  order. It and src/model.tests check every page break, by src/printout.tests.
- src/warnings.tests checks all that's printed on standard error, for holidays in and around a year.
- src/yearly_model.tests checks `--holidays` for made-up rules, dates and exceptions. It also checks
  that rules give the same calendars, questions and warnings as their lists do.
