// Runs the real main on schedules whose holidays are given by rule.
import server/scenarios { run_command, write_file }
import ./command { elm, expect_mistake, printed, saved, with_schedule }

test "one schedule gives one year's list, and the next year's calendar" with scenarios {
  schedule = """
    {elm}
    round South trash: every Friday
    holiday every January 1 observed nearest weekday: New Year's Day
    holiday every third Monday in January: Martin Luther King Jr. Day
    holiday 2 days before every Easter: Good Friday
    holiday every last Monday in May: Memorial Day
    holiday every July 4 observed Monday if Sunday: Independence Day
    holiday every first Monday in September: Labor Day
    holiday every fourth Thursday in November: Thanksgiving
    holiday 1 day after every fourth Thursday in November: the day after Thanksgiving
    holiday every December 25 observed nearest weekday: Christmas Day
    holiday every December 24: Christmas Eve
    """

  with_schedule(schedule, () => {
    expect run_command("town 2028") == printed(saved("federal-2028.out"))
    expect run_command("town 2027 --holidays") == printed("""
      holiday 2027-01-01: New Year's Day
      holiday 2027-01-18: Martin Luther King Jr. Day
      holiday 2027-03-26: Good Friday
      holiday 2027-05-31: Memorial Day
      holiday 2027-07-04: Independence Day
      holiday 2027-07-05: Independence Day (observed)
      holiday 2027-09-06: Labor Day
      holiday 2027-11-25: Thanksgiving
      holiday 2027-11-26: the day after Thanksgiving
      holiday 2027-12-24: Christmas Eve
      holiday 2027-12-25: Christmas Day
      holiday 2027-12-31: New Year's Day (observed)

      """)
  })
}

test "a list with free weekdays, a dated line and an exception" with scenarios {
  schedule = """
    {elm}
    round South trash: every Friday
    holiday 2027-03-29: the spring holiday
    holiday every December 26 observed next free weekday: Boxing Day
    holiday every December 25 observed next free weekday: Christmas Day
    holiday every January 1 observed next free weekday: New Year's Day
    holiday 1 day after every Easter: Easter Monday
    no holiday: 2027-12-25
    """

  with_schedule(schedule, () => {
    expect run_command("town 2027 --holidays") == printed("""
      holiday 2027-01-01: New Year's Day
      holiday 2027-03-29: the spring holiday
      holiday 2027-12-26: Boxing Day
      holiday 2027-12-27: Christmas Day (observed)
      holiday 2027-12-28: Boxing Day (observed)

      """)
  })
}

test "the last year's list has a day that a rule brings in from 9999" with scenarios {
  schedule = """
    crews work: Mon Tue Wed Thu Fri
    round Trash: every Monday
    holiday 1 day before every January 1: New Year's Eve
    holiday every January 1: New Year's Day
    """

  with_schedule(schedule, () => {
    expect run_command("town 9998 --holidays")
      == printed("holiday 9998-01-01: New Year's Day\nholiday 9998-12-31: New Year's Eve\n")
  })
}

test "an observed day delays a pickup, and is named in its explanation" with scenarios {
  schedule = """
    town: Elm
    crews work: Mon Tue Wed Thu Fri
    week starts: Sunday
    round North recycling: every other Monday including 2027-01-04
    holiday 2032-12-28: the depot's move
    holiday every December 26 observed next free weekday: Boxing Day
    holiday every December 25 observed next free weekday: Christmas Day
    holiday every January 1 observed next free weekday: New Year's Day
    holiday 1 day after every Easter: Easter Monday
    """

  with_schedule(schedule, () => {
    expect run_command("town 2033") == printed(saved("boxing-2033.out"))
  })
}

test "a yearly shutdown needs a choice for each year that's printed" with scenarios {
  schedule = """
    {elm}
    round North trash: every Monday
    move North trash: 2027-08-02 to 2027-07-31
    holiday every first Monday in August: the summer shutdown
    holiday 1 day after every first Monday in August: the summer shutdown
    holiday 2 days after every first Monday in August: the summer shutdown
    holiday 3 days after every first Monday in August: the summer shutdown
    holiday 4 days after every first Monday in August: the summer shutdown
    holiday 5 days after every first Monday in August: the summer shutdown
    holiday every December 25: Christmas Day
    """

  with_schedule("{schedule}\ncombine North trash: 2040-08-06", () => {
    expect run_command("town 2027") == printed(saved("shutdown-2027.out"))

    write_file("town", schedule)
    result = run_command("town 2028")
    expect result.exit_code == 3 and result.stdout == ""
    expect result.stderr.contains("combine North trash: 2028-08-07")
  })
}

test "a mistake among the rules is reported with its line, whatever the year" with scenarios {
  (first, second, message) = each(
    (
      "holiday every July 4 observed Monday if Sunday: Independence Day",
      "no holiday: 2026-07-03",
      "no rule gives a holiday on this date",
    ),
    (
      "holiday every Dec 25: Christmas Day",
      "HOLIDAY EVERY DECEMBER 25 OBSERVED NEAREST WEEKDAY: Christmas",
      "line 5 already gives a holiday by this rule",
    ),
  )

  expect_mistake("{elm}\nround South trash: every Friday\n{first}\n{second}", "line 6: {message}")
}
