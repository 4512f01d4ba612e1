// Runs the real main on schedules whose names aren't quite what the clerk meant.
import server/scenarios { run_command }
import ./command { expect_mistake, printed, saved, with_schedule }

const crews = "crews work: Mon Tue Wed Thu Fri"

test "a line that's joined onto a name is a mistake" with scenarios {
  expect_mistake(
    """
      {crews}
      round Trash: every Monday
      holiday 2027-05-31: Memorial Dayholiday 2027-09-06: Labor Day
      """,
    "line 3: the holiday's name can't contain a colon. Is a line break missing?",
  )

  expect_mistake(
    """
      {crews}
      town: Elmround Glass: every Friday
      round Trash: every Monday
      holiday every May 31: Memorial Day
      """,
    "line 2: the town's name can't contain a colon. Is a line break missing?",
  )
}

test "a comment after a name is a mistake" with scenarios {
  expect_mistake(
    """
      {crews}
      round Trash: every Monday
      # Check these: all of them.
      holiday every last Monday in May: Memorial Day # check the date
      """,
    "line 4: a comment needs its own line. In the holiday's name, a # needs a digit right after it",
  )
}

test "an extra pickup finds its round, however the name is spaced" with scenarios {
  schedule = """
    {crews}
    week starts: Monday
    round North trash: every Monday
    extra North\u{a0}trash: 2027-03-03
    extra NORTH  trash: 2027-04-14
    holiday 2026-12-25: Christmas Day
    holiday 2027-01-18: Martin Luther King Jr. Day
    holiday 2027-02-15: Presidents' Day
    holiday 2027-05-31: Memorial Day
    holiday 2027-07-05: Independence Day
    holiday 2027-09-06: the Ward #2 fair
    holiday 2028-01-01: New Year's Day
    """

  with_schedule(schedule, () => {
    expect run_command("town 2027") == printed(saved("spaced-2027.out"))
  })
}

test "a second round whose name is only spaced differently is a mistake" with scenarios {
  expect_mistake(
    """
      {crews}
      round North trash: every Monday
      round North\u{a0} trash: every Friday
      holiday every May 31: Memorial Day
      """,
    "line 3: line 2 already gives a round with this name",
  )
}
