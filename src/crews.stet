// When the crews work, and how holidays delay them.
part proofs/crews

import ./days { Day, Weekday, days_since, on_or_before, weekday_number, weekday_of }

pub data Crews {
  workdays: Set<Weekday>,  // These include any spare day that's only used to catch up.
  holidays: Map<Day, Text>,
  week_start: Weekday,
}

// Whether crews can work on this day when it isn't a holiday.
pub spec fn Crews.work_on(self, day: Day) -> Bool {
  @workdays.has(Weekday.all[weekday_number(day)])
}

pub spec fn Crews.can_collect_on(self, day: Day) -> Bool {
  @work_on(day) and not @holidays.has(day)
}

pub fn Crews.is_workday(self, day: Day) -> Bool {
  claim result == @work_on(day)

  @workdays.has(weekday_of(day))
}

pub fn Crews.is_open(self, day: Day) -> Bool {
  claim result == @can_collect_on(day)

  @is_workday(day) and not @holidays.has(day)
}

// Whether a holiday takes this day away from the crews.
fn Crews.is_lost(self, day: Day) -> Bool { @is_workday(day) and @holidays.has(day) }

fn Crews.start_of_week(self, day: Day) -> Day { on_or_before(day, @week_start) }

pub spec fn Crews.workdays_in(self, from: Day, to: Day) -> Int {
  decreases to - from

  if to <= from { 0 } else { @workdays_in(from, to - 1) + Int(@work_on(to - 1)) }
}

pub spec fn Crews.open_days_in(self, from: Day, to: Day) -> Int {
  decreases to - from

  if to <= from { 0 } else { @open_days_in(from, to - 1) + Int(@can_collect_on(to - 1)) }
}

pub spec fn Crews.first_of_week(self, day: Day) -> Day { day - days_since(@week_start, day) }

// The work of a week's nth workday is done on the nth open day, counting from the week's start.
pub spec fn Crews.reach_on(self, due: Day, day: Day) -> Bool {
  start = @first_of_week(due)
  @can_collect_on(day) and @open_days_in(start, day) == @workdays_in(start, due)
}

pub spec fn Crews.reach_before(self, due: Day, limit: Day) -> Bool {
  start = @first_of_week(due)
  @open_days_in(start, limit) > @workdays_in(start, due)
}

// Returns the day on which the crews reach the work that's due on `due`, or none if they don't
// reach it before `limit`.
pub fn Crews.catch_up_day(self, due: Day, limit: Day) -> Day? {
  require due <= limit

  claim (result is not none) == @reach_before(due, limit)
  claim if result is some(day) { @reach_on(due, day) }

  // Nobody is collected early, or on a day off.
  claim if result is some(day) { due <= day < limit and @can_collect_on(day) }

  // Only a holiday in the same week, on or before the day, can delay it.
  spec start = @first_of_week(due)
  claim if due < limit
      and @can_collect_on(due)
      and every day in start..due { not @holidays.has(day) } {
    result == due
  }

  var days_behind = 0
  for day in @start_of_week(due)..due {
    invariant 0 <= days_behind == @workdays_in(start, day) - @open_days_in(start, day)

    if @is_lost(day) { days_behind += 1 }
  }

  for day in due..limit {
    invariant 0 <= days_behind == @workdays_in(start, due) - @open_days_in(start, day)

    if not @is_open(day) { continue }
    proof counts_grow(self, start, day + 1, limit)
    if days_behind == 0 { return day }
    days_behind -= 1
  }

  none
}

// Names the holidays that hold up the work that's due on `due` until `until`, as in "A, B and C".
pub fn Crews.cause_of_delay(self, due: Day, until: Day) -> Text {
  var names = List<Text>()
  for day in @start_of_week(due)..until {
    if @is_lost(day) and @holidays.get(day) is some(name) { names.push_unique(name) }
  }

  last = names.pop() else panic("only a holiday delays a pickup")
  if names.is_empty() { last } else { "{names.join(", ")} and {last}" }
}

// A week's rounds keep their order, so a crew never has two of that week's days to do at once.
pub proof fn week_keeps_its_order(crews: Crews, earlier: Day, later: Day, limit: Day) {
  require crews.first_of_week(later) <= earlier < later <= limit, crews.work_on(earlier)

  claim if crews.catch_up_day(later, limit) is some(second) {
    crews.catch_up_day(earlier, limit) is some(first) and first < second
  }
}
