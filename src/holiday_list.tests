// Runs the real main with --holidays. The days that rules put on the list are in yearly.tests.
import server/scenarios { run_command, write_file }
import ./command { printed, refusal, three_day_strike, with_schedule }

test "--holidays lists just the year's, in date order, and warns of nothing" with scenarios {
  schedule = """
    crews work: Mon
    round A: every Monday
    holiday 0001-12-31: Vote; town
    holiday 0002-01-01: Next year
    holiday 0001-01-07: a Sunday
    holiday 9998-12-31: Last
    """

  (year, stdout) = each(
    (1, "holiday 0001-01-07: a Sunday\nholiday 0001-12-31: Vote; town\n"),
    (2, "holiday 0002-01-01: Next year\n"),
    (3, ""),
    (9998, "holiday 9998-12-31: Last\n"),
  )

  with_schedule(schedule, () => {
    expect run_command("town {year} --holidays") == printed(stdout)
  })
}

test "--holidays asks no questions, but reports mistakes and failures" with scenarios {
  with_schedule("{three_day_strike}\n{each("", "move Trash: 2027-08-02 to 2027-08-03")}", () => {
    stdout = [2, 3, 4].map(day => "holiday 2027-08-0{day}: the strike\n").join("")
    expect run_command("town 2027 --holidays") == printed(stdout)

    write_file("town", "{three_day_strike}\ncombine Trash: 2030-08-05")
    expect run_command("town 2027 --holidays") == refusal(
      1,
      "line 7: this pickup doesn't run into the next one, so there's nothing to choose",
    )
    expect run_command("x 2027 --holidays") == refusal(2, `"x": no such file or folder`)
  })
}
