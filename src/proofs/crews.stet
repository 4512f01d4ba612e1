// The lemmas on counting days, behind `Crews.catch_up_day` and the claims in plan.stet.
part of crews

proof fn counts_grow(crews: Crews, from: Day, middle: Day, to: Day) {
  decreases to - middle
  claim if middle <= to {
    crews.workdays_in(from, middle) <= crews.workdays_in(from, to)
  }

  claim if middle <= to {
    crews.open_days_in(from, middle) <= crews.open_days_in(from, to)
  }

  if middle < to { counts_grow(crews, from, middle, to - 1) }
}

// If the crews reach a pickup before `limit`, there's a day on which they do.
pub proof fn is_reached_on_a_day(crews: Crews, due: Day, limit: Day) {
  require due <= limit

  decreases limit - due
  claim if crews.reach_before(due, limit) {
    any day in due..limit { crews.reach_on(due, day) }
  }

  if due < limit { is_reached_on_a_day(crews, due, limit - 1) }
}
