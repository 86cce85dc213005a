part of losses

// On the last of `days` the start date ran from `waiting_since`, which is none if the conditions
// didn't hold.
spec fn has_followed(clause: Clause, register: Register, days: [Day], waiting_since: Day?) -> Bool {
  last = days.last() else return waiting_since is none
  runs_from(clause, register, waiting_since, last)
    and all_hold(clause, register, last) == (waiting_since is not none)
}

proof fn follows_a_day(
  clause: Clause,
  register: Register,
  days: [Day],
  done: Int,
  waiting_since: Day?,
) {
  require clause.on_lapse == :wait_restarts,
    lists_turning_days(clause.routes(), register, days),
    0 <= done < days.size
  require has_followed(clause, register, days[..done], waiting_since)

  spec day = days[done]
  spec holds = all_hold(clause, register, day)
  claim if waiting_since is some(met_on) and clause.start_after(met_on) <= day {
    every later: Day {
      if later >= day { not loses_date(clause, register, later) }
    }
  } else if holds {
    runs_from(clause, register, some(waiting_since else day), day)
      and not loses_date(clause, register, day)
  } else if waiting_since is some(met_on) {
    runs_from(clause, register, none, day)
      and done > 0
      and met_on <= days[done - 1] < day
      and is_true_loss(clause, register, Loss { met_on, start: clause.start_after(met_on), day })
  } else {
    runs_from(clause, register, none, day)
      and ((done > 0 and days[done - 1] == day) or not loses_date(clause, register, day))
  }

  if done == 0 or days[done - 1] < day {
    reaches_the_eve(clause, register, days, done, waiting_since)
    if waiting_since is some(met_on) { a_lapse_ends_every_wait(clause, register, met_on, day) }
  }
}

// Nothing changes in the days between two turning days.
proof fn reaches_the_eve(
  clause: Clause,
  register: Register,
  days: [Day],
  done: Int,
  waiting_since: Day?,
) {
  require lists_turning_days(clause.routes(), register, days), 0 <= done < days.size
  require done == 0 or days[done - 1] < days[done]
  require has_followed(clause, register, days[..done], waiting_since)

  claim runs_from(clause, register, waiting_since, eve_of(days[done]))

  prove every day: Date {
    if (done == 0 or days[done - 1] <= day) and day < days[done] {
      all_hold(clause, register, day) == (waiting_since is not none)
    }
  } by {
    nothing_changes_between_turning_days(clause, register, days, day)
  }
}

// A wait that began later ends no sooner, so a lapse within the first wait falls in that too.
proof fn a_lapse_ends_every_wait(clause: Clause, register: Register, met_on: Day, day: Day) {
  require clause.on_lapse == :wait_restarts, runs_from(clause, register, met_on, eve_of(day))

  claim if day < clause.start_after(met_on) and not all_hold(clause, register, day) {
    runs_from(clause, register, none, day)
  }

  prove every from: Day {
    if met_on <= from { clause.start_after(met_on) <= clause.start_after(from) }
  }
}

// This is why only the turning days are tried.
proof fn losses_come_on_turning_days(clause: Clause, register: Register, days: [Day], day: Day) {
  require lists_turning_days(clause.routes(), register, days), loses_date(clause, register, day)

  claim clause.on_lapse == :wait_restarts and days.has(day)

  prove all_hold(clause, register, eve_of(day)) and not all_hold(clause, register, day)

  nothing_changes_between_turning_days(clause, register, days, day)
}
