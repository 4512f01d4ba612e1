# Holiday trash pickup calendar

This program is for the clerk at a town's collection office. You list the trash and recycling
rounds, the holidays and the days that crews work. It prints a year's calendar for each round, and
explains every pickup that a holiday moves.

A holiday pushes its own day's rounds, and those later in that week, back by one working day. What
doesn't fit in the week is collected at the start of the next, whose own rounds aren't held up.

## Printing a year's calendars
Build the program with `stet release -o out/pickups`, which needs Python 3.11 or later and `cc`.
Keep the folder out/ together, since it holds the Python that makes the month grids.

Then describe your town in a text file, which is called the schedule. Start from a copy of
examples/birch-hollow.txt. Its holidays are given by rules, so it can be used year after year.

```text
town: Birch Hollow
week starts: Sunday

# No round is due on Saturday, so it's free for catching up.
crews work: Mon Tue Wed Thu Fri Sat

round Trash: every Friday
round Recycling: every other Monday including 2027-01-04

holiday every January 1 observed nearest weekday: New Year's Day
holiday 2 days before every Easter: Good Friday
holiday every July 4 observed Monday if Sunday: Independence Day
holiday every fourth Thursday in November: Thanksgiving
holiday every December 25: Christmas Day
```

Give the program the schedule and a year. This is the end of the first page, which is for the trash:

```console
$ out/pickups examples/birch-hollow.txt 2027
...
          November                        December
 Su  Mo  Tu  We  Th  Fr  Sa      Su  Mo  Tu  We  Th  Fr  Sa
      1   2   3   4 [ 5]  6                   1   2 [ 3]  4
  7   8   9  10  11 [12] 13       5   6   7   8   9 [10] 11
 14  15  16  17  18 [19] 20      12  13  14  15  16 [17] 18
 21  22  23  24 (25) 26 <27>     19  20  21  22  23 [24](25)
 28  29  30                      26  27  28  29  30 (31)

Moved pickups
  Fri Jan 1 -> Sat Jan 2: Delayed by New Year's Day.
  Fri Mar 26 -> Sat Mar 27: Delayed by Good Friday.
  Fri Jul 9 -> Sat Jul 10: Delayed by Independence Day (observed).
  Fri Nov 26 -> Sat Nov 27: Delayed by Thanksgiving.
  Fri Dec 31 -> Mon Jan 3, 2028: Delayed by New Year's Day (observed) and
      New Year's Day. It's marked on the 2028 calendar.
...
```

`[ ]` is a pickup, `< >` a moved pickup and `( )` a holiday.

Each round's calendar starts a new page. A page has at most 64 lines, not counting the form feed's.
An explanation or an extra pickup's date that doesn't fit starts another, which has the town's name,
a title such as `Trash, 2027 (continued)`, and the list's heading. An explanation is only split if
it's too long for a page of its own.

## The schedule
Its lines can be in any order. A line that starts with `#` is a comment. Keywords, weekdays and
months can be in any case. Below, YEAR is the year that you ask for, as in `pickups SCHEDULE YEAR`.

- `crews work` lists every day that crews can work, including any that's only for catching up.
- `town` is optional. So is `week starts`, which is Monday unless you say otherwise. It sets both
  the grids' first column and where a week's delays stop.
- A round has one weekday, which has to be one that crews work. Twice a week is two rounds.
- For an alternate-week round, give any one of its usual days. The line stays right in every year.
- No name can contain a colon, whether it's the town's, a holiday's or a round's. So two lines that
  have run together are a mistake. But a line that's joined onto the end of a comment isn't noticed.
- A comment needs its own line. In the town's name or a holiday's, a `#` is a mistake unless a digit
  from 0 to 9 comes right after it, as in `the Ward #2 fair`.
- Rounds' names are compared without regard to case, and any run of spaces, tabs and no-break spaces
  counts as one space. A round is printed as its `round` line spells it.

## Holidays by date
You can give a holiday by the date that crews take off, as examples/maple-falls.txt does for all of
its own:

    holiday 2027-06-11: the town's centennial

Delays cross New Year, so include the December before YEAR and the January after it.

- You're warned if one of those three years has no holidays at all, unless it's year 0 or 9999,
  which can't be listed.
- You're also warned if YEAR's own holidays are all in January, or all in December, as happens when
  another year's schedule is reused. If your town's really are, ignore the warning.
- A list that's incomplete in any other way isn't noticed, so check it yourself. In particular, once
  rules give a year holidays, forgetting its dated ones may bring no warning.

## Holidays by rule
A rule gives a holiday in every year, and a `no holiday` line makes an exception for one day:

    holiday every last Monday in May: Memorial Day
    holiday 1 day after every fourth Thursday in November: the day after Thanksgiving
    no holiday: 2027-11-26

After `every` comes a month and day, other than February 29; or `first`, `second`, `third`, `fourth`
or `last`, a weekday, `in` and a month; or `Easter`, which is Western Easter Sunday. Months are
written in full or as three letters. Any rule may begin with 1 to 60 days `before` or `after`, and
its days may cross New Year. They count as listed holidays everywhere, even for the warnings.

A month and day with no `before` or `after` may end in one of these. Its own date stays a holiday,
and when that's a Saturday or a Sunday, a second day is added, named "NAME (observed)".

| Ending | Saturday adds | Sunday adds |
|-|-|-|
| `observed nearest weekday` | the Friday before | the Monday after |
| `observed Monday if Sunday` | nothing | the Monday after |
| `observed next free weekday` | the first day of the coming Monday to Friday that isn't yet a holiday, if any | the same |

- Free weekdays are handed out after all other holidays, in order of the rules' own dates.
- A day that's given twice is one day off. It takes its name from a dated line, or else the earliest
  rule whose own date it is, or else the earliest that observes it.
- `no holiday` takes one day out of those that the rules give. It's applied last, so it moves no
  observed day. It's a mistake if no rule gives that day, or a dated line lists it.
- It's also a mistake to repeat a `no holiday` line, or a rule, even with another name or ending.

To check the list, run `pickups SCHEDULE YEAR --holidays`. In place of calendars, it prints each of
YEAR's holidays once, in date order, with no questions or warnings. A schedule accepts its lines:

```console
$ out/pickups examples/birch-hollow.txt 2027 --holidays
holiday 2027-01-01: New Year's Day
holiday 2027-03-26: Good Friday
holiday 2027-07-04: Independence Day
holiday 2027-07-05: Independence Day (observed)
holiday 2027-11-25: Thanksgiving
holiday 2027-12-25: Christmas Day
holiday 2027-12-31: New Year's Day (observed)
```

## Extra pickups
To send a round out once more, add a line with its name and the date:

    extra Recycling: 2027-12-27

A round may have any number of these, for any years. The date needn't be its usual weekday, and
holidays don't delay it. On that round's calendar for that year, it's marked `{27}`, counted among
the collection days, and listed under "Extra pickups", after the moved ones.

An extra pickup never moves or removes another, so it needs a day of its own. Whatever YEAR is, its
line is a mistake if:
- the round isn't in the schedule, the date doesn't exist, or the line repeats another;
- the date is a holiday, or a day of the week when crews don't work;
- the round already goes out that day, for a usual, delayed or moved pickup.

## When a delay runs into the next pickup
No calendars are printed. For each such pickup you're shown the lines that would settle it. Add one
of them to the schedule, and run the command again. After a week's shutdown, they might be:

    combine Trash: 2027-08-02
    move Trash: 2027-08-02 to 2027-07-31

`combine` collects it along with the next pickup. `move` gives it a trip of its own, on any working
day between the round's trips before and after it. The calendar explains either, and there's no way
to skip a pickup. You're also told which other days will do. If there are several questions, you can
answer them all at once, with any mix of the lines and days that you're shown. An extra pickup
doesn't count as the next one, or as one of those trips, but its day can't be used for a move.

Such a delay is called a clash, and you're only asked about those in or near YEAR. "Near" goes back
to the round's last pickup with no clash that's collected before January 1, and on to the first with
no clash that's due after YEAR. It reaches further only to take in a move into YEAR, which is always
checked.

## Exit codes
| Code | What happened |
|-|-|
| 0 | The calendars or the list were printed. There may have been warnings. |
| 1 | The schedule has a mistake. |
| 2 | The command is wrong, or the schedule can't be read. It's also 2 if the program was copied without its folder, or its copy of Python is damaged. |
| 3 | You have a choice to make or change. |
| 4 | Python's grids were wrong or didn't come, or the output couldn't be written. |
| 101 | Python raised an exception, or the program crashed. |
| 141 | The program that was reading the output went away. |

## What's proved
These hold for every schedule that's accepted. They're about the days and pages that the program
works out, and not about the text that it reads or prints.

**Pickups** (src/plan.stet, src/crews.stet)
- No pickup vanishes or appears twice. Each one that's due in the year, or is carried into it, is on
  exactly one trip, and a round never has two trips on one day.
- No trip is on a holiday, or on a day when crews don't work.
- Every pickup is due on its round's own 7 or 14 day rhythm, whatever happened to earlier ones.
- Unless it clashes, the work of a week's nth workday is done on the nth day that crews are out from
  that week's start. So a week's rounds keep their order, and only a holiday in the week delays one.

**Clashes** (src/plan.stet, src/offers.stet, src/schedule.stet)
- A pickup that clashes goes where you chose, and every choice settles a clash. A move is only
  handed back for a day off or for being out of order.
- A clash that's due in the year, or could be collected in it, holds up its round's calendar until
  you choose. Only clashes in or near the year do that, and a round's are all found at once.
- Once each of a round's questions has one of the answers on offer, in any mix, nothing more is
  asked or refused for its year. A pickup is only found to have no working day left if it has none.

**Calendars** (src/sheet.stet, src/schedule.stet, src/year.stet, src/text_layout.stet)
- Every round gets a calendar, which marks just its usual, moved and extra pickups and the holidays.
- An extra pickup has a working day to itself, and changes no other mark. The year's are each listed
  once, in order.
- Python's grids are accepted exactly when they agree with the calendar in Stet's standard library.
  So each date comes once, in order and under its real weekday.
- Each page that's laid out has at most 64 lines, and names its round and year.

**Holidays** (src/holidays.stet, src/schedule.stet, src/warnings.stet, src/main.stet)
- The search for a day such as the last Monday in May finds just that day. Easter is a Sunday from
  March 22 to April 25.
- Before exceptions, each day that's worked out for a rule in the years 1 to 9998 is a holiday.
  Rules add no other day that their endings don't allow, and never remove or rename a dated holiday.
- Applying an exception takes out its own day, and no other.
- The list for `--holidays` has each of the year's holidays once, in date order and under its name.
  That run makes no calendar, question or warning.
- A warning is made for just the years that "Holidays by date" describes. YEAR's own is sent to
  standard error before any calendar is printed.

## What's only tested
- A good schedule is accepted, each line takes effect as written, and the right mistake is reported.
- A rule gives the day that it names, including the right Sunday for Easter and any days before or
  after. Its observed days are all added, in the right order, and every day gets the right name.
- Every round's questions are gathered. The offered day is the nearest, a `move` line is shown
  unless earlier offers take every day, and the day that's named in its place can be used.
- The explanations and the count of collection days are right. No explanation is changed by an extra
  pickup, or by an answer that the year didn't ask for.
- Pages are printed as they're laid out, break in the right places, and lose or repeat no entry.
- Dates, marks, questions, lists and warnings are written out correctly, and in the right order.
  The warnings for the years next to YEAR are printed too.
- Python's grids pass their check, and the exit codes are right. The codes for a missing or damaged
  Python, and for an exception in it, have only been tried by hand.

It isn't proved that the program never crashes or runs forever.

## Changing the program
Run `stet test --fix` as you work, and `sh .ci/run` before you finish. A module's promises are
claims in its own file, and the lemmas behind the longer proofs are in src/proofs/.

| To test | Add to |
|-|-|
| one module's functions | its own .tests file in src/, with the shorthand in src/samples.tests |
| the command line, or a failure | src/main.tests |
| clashes and their answers | src/questions.tests |
| `--holidays` | src/holiday_list.tests |
| holidays by rule | src/yearly.tests |
| warnings | src/warnings.tests |
| extra pickups | src/extras.tests |
| names in a schedule | src/names.tests |
| pages | src/text_layout.tests |
| the built program, or the largest inputs | test/run.sh or test/large.sh |

The tests that run the whole command share the helpers in src/command.tests, and keep their saved
outputs in test/expected/. src/readme.tests runs this page's examples.

Generated tests also run made-up towns through the command, and compare it with models that call
none of its code. src/model.tests reads the calendars back, src/clerk.tests checks and answers the
questions, and src/yearly_model.tests checks the rules' days. The towns are made in src/towns.tests,
and src/printout.tests checks the page breaks.
