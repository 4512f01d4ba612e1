// Made-up towns, with a New Year that's crowded with holidays, and a model of how those delay a
// pickup. None of this calls the program's code.
import time { Date }

type WeekdayNumber = Int where 1 <= it <= 7
type Offset = Int where -28 <= it <= 21
type Length = Int where 1 <= it <= 16
type Year = Int where 2020 <= it <= 2048  // These have every arrangement of weekdays and leap days.

// There are few enough for two breaks to share a name, and one is long enough to wrap a line.
table Occasion | title: Str {
  snow         | "Snow"
  fair         | "the Fair"
  strike       | "the strike"
  founder      | "Señora Ruiz's Day (observed); depot closed"
}

data Break { days_from_new_year: Offset, length: Length, occasion: Occasion }
data Rhythm { first_due: Offset, is_alternating: Bool }
data Extra { route: u8, days_from_new_year: Offset }
type Rhythms = List<Rhythm> where 1 <= it.size <= 3

pub data Town {
  year: Year,
  days_off: List<WeekdayNumber>,
  week_start: WeekdayNumber,
  rhythms: Rhythms,
  breaks: List<Break>,
  extras: List<Extra>,
}

pub data Route { name: Text, anchor: Date, period: Int }

// The day that the crews reach a pickup, and the holidays that they lose on the way.
pub data Delay { day: Date, lost: List<Date> }

// The clerk's answers, by round and usual day: where it was moved to, or none if it was combined.
pub type Answers = Map<(Text, Date), Date?>

const weekdays: [Str; 7] = [
  "Monday", "Tuesday", "Wednesday", "Thursday", "Friday", "Saturday", "Sunday",
]

const route_names: [Str; 3] = ["Trash", "Glass to go", "Côte \"B\" #2"]

pub fn plus(date: Date, days: Int) -> Date { date.plus_days(days) else panic("that's in range") }
pub fn new_year(year: Int) -> Date { Date.of(year, 1, 1) else panic("that's a date") }
pub fn weekday_name(date: Date) -> Str { weekdays[date.weekday() - 1] }

pub fn Town.routes(self) -> List<Route> {
  List.filled_by(@rhythms.size, at => Route {
    name: route_names[at],
    anchor: plus(new_year(@year), @rhythms[at].first_due),
    period: if @rhythms[at].is_alternating { 14 } else { 7 },
  })
}

// Returns its usual days, from well before the earlier year to well after the later one.
pub fn Route.dues(self) -> List<Date> {
  List.filled_by(120, turn => plus(@anchor, (turn - 60) * @period))
}

pub fn Town.works(self, weekday: Int) -> Bool {
  not @days_off.any(off => off == weekday)
    or @rhythms.any(rhythm => plus(new_year(@year), rhythm.first_due).weekday() == weekday)
}

// Where breaks overlap, the last one names the day.
pub fn Town.holiday_on(self, date: Date) -> Text? {
  offset = date.day_number() - new_year(@year).day_number()
  gap = try @breaks.last_where(gap => 0 <= offset - gap.days_from_new_year < gap.length)
  gap.occasion.title
}

pub fn Town.is_open(self, date: Date) -> Bool {
  @works(date.weekday()) and @holiday_on(date) is none
}

// Whether crews are out that day, and the holidays send none of the round's pickups to it.
pub fn Town.has_room(self, route: Route, date: Date) -> Bool {
  earlier = route.dues().filter(due => due <= date)
  @is_open(date) and not earlier.last_items(3).any(due => @trip_day(Answers(), route, due) == date)
}

// Returns the round's extra pickups, unsorted. A drawn date that would be a mistake is left out.
pub fn Town.extra_days(self, route: Route) -> List<Date> {
  var dates = List<Date>()
  for extra in @extras {
    date = plus(new_year(@year), extra.days_from_new_year)
    is_its_own = route_names[Int(extra.route) % @rhythms.size] == route.name
    if is_its_own and @has_room(route, date) { dates.push_unique(date) }
  }

  dates
}

pub fn Town.schedule(self) -> Text {
  var text = "week starts: {weekdays[@week_start - 1]}\ncrews work:"
  for at, name in weekdays {
    if @works(at + 1) { text += " {name}" }
  }

  for route in @routes() {
    weekday = weekday_name(route.anchor)
    rule = if route.period == 14 { "other {weekday} including {route.anchor}" } else { "{weekday}" }
    text += "\nround {route.name}: every {rule}"
    for date in @extra_days(route) { text += "\nextra {route.name}: {date}" }
  }

  for date in new_year(@year - 1).through(new_year(@year + 1)) {
    if @holiday_on(date) is some(name) { text += "\nholiday {date}: {name}" }
  }

  text
}

// Each workday of the week joins a queue, and the crews clear one from it on each day they're out.
pub fn Town.delay(self, due: Date) -> Delay {
  var today = due, queue = Deque<Date>(), lost = List<Date>()
  while today.weekday() != @week_start { today = plus(today, -1) }
  loop {
    if @works(today.weekday()) {
      if today <= due { queue.push_back(today) }
      if @holiday_on(today) is not none {
        lost.push(today)
      } else if queue.pop_front() == due {
        return Delay { day: today, lost }
      }
    }

    today = plus(today, 1)
  }
}

pub fn Town.clashes(self, route: Route, due: Date) -> Bool {
  @delay(due).day >= plus(due, route.period)
}

// Returns the day of a pickup's own trip, or none if it's combined or still waits for an answer.
pub fn Town.trip_day(self, answers: Answers, route: Route, due: Date) -> Date? {
  if @clashes(route, due) { try answers.get((route.name, due)) } else { @delay(due).day }
}

// Names the holidays that hold a pickup up, until it's collected or the next one is due.
pub fn Town.blame(self, route: Route, due: Date) -> Text {
  var names = List<Text>()
  for date in @delay(due).lost {
    if date < plus(due, route.period) and @holiday_on(date) is some(name) {
      names.push_unique(name)
    }
  }

  var text = ""
  for at, name in names {
    text += if at == 0 { "" } else if at == names.size - 1 { " and " } else { ", " }
    text += name
  }

  text
}

// Such as Mon Jan 18, with its year unless that's `in_year`.
pub fn spelled(date: Date, in_year: Int? = none) -> Text {
  text = "{weekday_name(date)[..3]} {time.month_names[date.month - 1][..3]} {date.day}"
  if in_year == date.year { text } else { "{text}, {date.year}" }
}
