// A recurring round, and what becomes of each of its pickups. A pickup is known by the day on which
// it's due, which comes from the round's rhythm alone. So no delay can shift the ones after it.
import ./crews { Crews }
import ./days { Day }

pub type Rhythm = weekly | alternate_weeks

// The clerk's answer for a pickup whose delay would run into the next one.
pub type Choice = combine | move(Day)

pub data Round {
  name: Text,
  rhythm: Rhythm,
  anchor: Day,  // Any one day on which it's due. The rhythm runs both ways from there.
  choices: Map<Day, Choice> = Map(),  // by the day that the pickup is due
  extras: Set<Day> = Set(),  // the days on which the office sends it out once more
}

pub type Fate =
  | by_rule(Day)  // It's on its usual day, or as late as the holidays make it.
  | moved(Day)
  | combined
  | undecided

// The number of days from one pickup to the next.
pub table period_of(rhythm: Rhythm) -> Int {
  :weekly          => 7
  :alternate_weeks => 14
}

pub fn Round.period(self) -> Int {
  // The claims on clashes rely on this being the gap between the days that `is_due` allows.
  claim result == if @rhythm is :weekly { 7 } else { 14 }

  period_of(@rhythm)
}

pub spec fn Round.is_due(self, day: Day) -> Bool {
  match @rhythm {
    :weekly => (day - @anchor).floor_mod(7) == 0
    :alternate_weeks => (day - @anchor).floor_mod(14) == 0
  }
}

// Returns the last day on which the round is due that isn't after `day`.
pub fn Round.latest_due(self, day: Day) -> Day {
  claim @is_due(result) and day - @period() < result <= day

  day - (day - @anchor).floor_mod(@period())
}

// Whether holidays would delay this pickup until the next one is due, or later.
pub spec fn Round.clashes(self, crews: Crews, due: Day) -> Bool {
  not crews.reach_before(due, due + @period())
}

pub spec fn Round.has_fate(self, crews: Crews, due: Day, fate: Fate) -> Bool {
  clashes = @clashes(crews, due)
  match fate {
    :by_rule(day) => not clashes and crews.reach_on(due, day) and due <= day < due + @period()
    :moved(day) => clashes and @choices.get(due) is some(:move(chosen)) and chosen == day
    :combined => clashes and @choices.get(due) is some(:combine)
    :undecided => clashes and not @choices.has(due)
  }
}

// Whether a pickup is due on `due`, and the holidays or the clerk give it a trip on `day`.
pub spec fn Round.goes_out(self, crews: Crews, due: Day, day: Day) -> Bool {
  @is_due(due) and (@has_fate(crews, due, :by_rule(day)) or @has_fate(crews, due, :moved(day)))
}

pub spec fn Round.is_undecided(self, crews: Crews, due: Day) -> Bool {
  @is_due(due) and @has_fate(crews, due, :undecided)
}

// Whether a pickup is due on `due`, has no clash, and is collected before `limit`.
pub spec fn Round.is_done_before(self, crews: Crews, due: Day, limit: Day) -> Bool {
  @is_due(due) and any day in due..limit { @has_fate(crews, due, :by_rule(day)) }
}

// Whether each of the clerk's choices settles a clash.
pub spec fn Round.choices_fit(self, crews: Crews) -> Bool {
  every due, _ in @choices { @is_due(due) and @clashes(crews, due) }
}

// Whether each extra pickup is on an open day, on which the round has no other trip.
pub spec fn Round.extras_fit(self, crews: Crews) -> Bool {
  every day in @extras {
    crews.can_collect_on(day) and every due: Day { not @goes_out(crews, due, day) }
  }
}

pub proof fn goes_out_once(crews: Crews, round: Round, due: Day, day: Day, other: Day) {
  about round.goes_out(crews, due, day), round.goes_out(crews, due, other)
  claim if round.goes_out(crews, due, day) and round.goes_out(crews, due, other) { day == other }
}

pub fn Round.fate(self, crews: Crews, due: Day) -> Fate {
  claim @has_fate(crews, due, result)

  if crews.catch_up_day(due, due + @period()) is some(day) { return :by_rule(day) }

  match @choices.get(due) {
    some(:move(day)) => :moved(day)
    some(:combine) => :combined
    none => :undecided
  }
}
