// These tests call the real Python.
import ./grids { Cell }
import ./samples { on }

fn real_grids(number: Int) -> List<Grid> {
  :ok(grids) = Grids.months_of(number, :monday) else panic("Python answers")
  grids
}

test "Python's grids pass, whichever day the week starts on" {
  number = each(1, 1900, 2000, 2027, 2028, 9998)
  year = Year.load(number, each(Weekday.all))
  digits = number.zero_pad(4)
  expect year.span() == Span { first: on("{digits}-01-01"), last: on("{digits}-12-31") }
}

test "January 2027 starts on a Friday" {
  first_week = Year.load(2027, :sunday).months[0].grid.weeks[0]
  expect first_week[4] == Cell { day: none, weekday: :thursday }
  expect first_week[5] == Cell { day: 1, weekday: :friday }
}

test "a change to any one cell is caught" {
  grids = real_grids(2028)
  for at, grid in grids {
    for row, week in grid.weeks {
      for column, cell in week {
        var changed = copy grids
        changed[at].weeks[row][column].weekday = Weekday.all[(column + 1) % 7]
        expect Year.checked(2028, :monday, changed) fails BrokenGrid {
          month: grid.month,
          fault: :wrong_weekday,
        }

        wrong_days: List<time.Day?> = [none, 1, 2, 30, 31]
        for day in wrong_days.filter(day => day != cell.day) {
          changed[at].weeks[row][column] = Cell { ..cell, day }
          expect Year.checked(2028, :monday, changed) fails BrokenGrid {
            month: grid.month,
            fault: :wrong_date,
          }
        }
      }
    }
  }
}

test "a grid that's sound by itself, but doesn't follow the one before, is caught" {
  var grids = real_grids(2027)
  grids[2] = real_grids(2028)[2]
  Grids.months_of.answer_next(:ok(grids))
  expect Year.load(2027, :monday) fails BrokenGrid { month: 3, fault: :wrong_date }
}

type Damage = no_december | swapped_months | extra_month | missing_week | extra_week | short_week

test "a month, a week or a cell that's missing or extra is caught" {
  var grids = real_grids(2027)
  damage = each(Damage.all)
  match damage {
    :no_december => grids.truncate(11)
    :swapped_months => grids.swap(3, 4)
    :extra_month => grids.push(grids[0])
    :missing_week => grids[5].weeks.truncate(4)
    :extra_week => grids[5].weeks.push(grids[5].weeks[0])
    :short_week => grids[5].weeks[4].truncate(6)
  }

  expected = match damage {
    :no_december => BrokenGrid { month: 12, fault: :wrong_months }
    :swapped_months => BrokenGrid { month: 4, fault: :wrong_months }
    :extra_month => BrokenGrid { month: 1, fault: :wrong_months }
    :missing_week | :extra_week | :short_week => BrokenGrid { month: 6, fault: :wrong_shape }
  }

  expect Year.checked(2027, :monday, grids) fails expected
}
