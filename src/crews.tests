import ./days { date_of }
import ./samples { crews_off, on }

// The days of the month on which five days' work is done, starting with the work of `first`.
fn work_week(crews: Crews, first: Str) -> List<Int> {
  List.filled_by(5, offset => {
    due = on(first) + offset
    Int(date_of(crews.catch_up_day(due, due + 14) else panic("the crews catch up")).day)
  })
}

test "a Monday holiday moves the whole week, and Friday's crew works Saturday" {
  crews = crews_off(["2027-01-18"])
  expect work_week(crews, "2027-01-11") == [11, 12, 13, 14, 15]
  expect work_week(crews, "2027-01-18") == [19, 20, 21, 22, 23]
  expect work_week(crews, "2027-01-25") == [25, 26, 27, 28, 29]
}

test "holidays that fall back to back spill into a week that starts afresh" {
  crews = crews_off(["2027-11-25", "2027-11-26"])
  expect work_week(crews, "2027-11-22") == [22, 23, 24, 27, 29]
  expect work_week(crews, "2027-11-29") == [29, 30, 1, 2, 3]
}

test "a delayed pickup is delayed again by the holiday that it meets" {
  expect work_week(crews_off(["2027-01-18", "2027-01-20"]), "2027-01-18") == [19, 21, 22, 23, 25]
  expect work_week(crews_off(["2027-12-31", "2028-01-01"]), "2027-12-27") == [27, 28, 29, 30, 3]
}

test "a holiday on a day when crews never work delays nothing" {
  crews = Crews { ..crews_off(["2027-07-04"]), week_start: :sunday }
  expect work_week(crews, "2027-07-05") == [5, 6, 7, 8, 9]
}

test "a Sunday holiday delays a working week that starts on Sunday" {
  crews = Crews { ..crews_off(["2027-07-04"]), workdays: Set.of(Weekday.all), week_start: :sunday }
  expect work_week(crews, "2027-07-04") == [5, 6, 7, 8, 9]
}

test "a delay that reaches the limit has no day" {
  crews = crews_off(["2027-01-18"])
  expect crews.catch_up_day(on("2027-01-18"), on("2027-01-19")) is none
}
