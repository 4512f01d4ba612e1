// Asks Python's calendar module for month grids. grids.py answers the port.
import time
import ./days { Weekday }

// The day of the month is none in the cells before the 1st and after the last day.
pub data Cell { day: time.Day?, weekday: Weekday }
pub data Grid { month: time.Month, weeks: List<List<Cell>> }

pub port Grids {
  months_of(year: Int, week_start: Weekday) readonly within 30s -> List<Grid>
}
