"""The Python side of grids.stet."""
import calendar

from stet import Cell, Grid, Weekday

WEEKDAYS = list(Weekday)  # Monday is 0, as it is in the calendar module.


def months_of(year: int, week_start: Weekday) -> list[Grid]:
    layout = calendar.Calendar(WEEKDAYS.index(week_start))
    return [
        Grid(month, [cells(week) for week in layout.monthdays2calendar(year, month)])
        for month in range(1, 13)
    ]


def cells(week: list[tuple[int, int]]) -> list[Cell]:
    """The calendar module pads a month's first and last weeks with day 0."""
    return [Cell(day or None, WEEKDAYS[weekday]) for day, weekday in week]
