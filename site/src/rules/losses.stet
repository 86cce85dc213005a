// The start dates that were fixed, and then lost because the wait had to start again.
import time { Date }
import ./calendar { Day, eve_of }
import ./clause { Clause, all_hold }
import ./commencement { nothing_changes_between_turning_days }
import ./register { Register }
import ./route { lists_turning_days, turning_days }

part proofs/losses

// The conditions were met on `met_on`, which gave `start`, and lapsed on `day`.
pub data Loss { met_on: Day, start: Date, day: Day }

// Going by the actions up to `today`, the conditions were met on `from`, and no lapse has undone
// that.
pub spec fn has_fixed_date(clause: Clause, register: Register, from: Day, today: Date) -> Bool {
  opaque
  from <= today
    and all_hold(clause, register, from)
    and (clause.on_lapse == :date_stands or every day: Date {
      if from <= day <= today and day < clause.start_after(from) { all_hold(clause, register, day) }
    })
}

// At the close of `today` the start date runs from `met_on`, or with none, there's no start date.
pub spec fn runs_from(clause: Clause, register: Register, met_on: Day?, today: Date) -> Bool {
  (if met_on is some(first) { has_fixed_date(clause, register, first, today) })
    and every from: Day {
      if has_fixed_date(clause, register, from, today) { met_on is some(first) and first <= from }
    }
}

// The day before had a start date, and this day has none.
pub spec fn loses_date(clause: Clause, register: Register, day: Day) -> Bool {
  opaque
  not runs_from(clause, register, none, eve_of(day)) and runs_from(clause, register, none, day)
}

pub spec fn is_true_loss(clause: Clause, register: Register, loss: Loss) -> Bool {
  opaque
  loses_date(clause, register, loss.day)
    and runs_from(clause, register, loss.met_on, eve_of(loss.day))
    and loss.start == clause.start_after(loss.met_on)
}

pub fn losses_of(clause: Clause, register: Register) -> List<Loss> {
  claim every loss in result { is_true_loss(clause, register, loss) }
  claim every day: Day {
    if loses_date(clause, register, day) { result.any(loss => loss.day == day) }
  }

  claim every later in 0..result.size {
    every earlier in 0..later { result[earlier].day < result[later].day }
  }

  // A date that has come is never said to be lost.
  claim every loss in result { loss.met_on < loss.day < loss.start }

  days = turning_days(clause.routes(), register)
  prove every day: Day {
    if loses_date(clause, register, day) { clause.on_lapse == :wait_restarts and days.has(day) }
  } by {
    losses_come_on_turning_days(clause, register, days, day)
  }

  if clause.on_lapse == :date_stands { return [] }
  var losses = List<Loss>(), waiting_since: Day? = none
  for done, day in days {
    // The start date so far runs from `waiting_since`.
    invariant has_followed(clause, register, days[..done], waiting_since)
    invariant every loss in losses {
      is_true_loss(clause, register, loss)
        and loss.met_on < loss.day < loss.start
        and done > 0
        and loss.day <= days[done - 1]
    }

    invariant every past in days[..done] {
      if loses_date(clause, register, past) { losses.any(loss => loss.day == past) }
    }

    proof follows_a_day(clause, register, days, done, waiting_since)
    if waiting_since is some(met_on) and clause.start_after(met_on) <= day { break }
    if clause.holds_on(register, day) {
      if waiting_since is none { waiting_since = day }
    } else if waiting_since.take() is some(met_on) {
      losses.push(Loss { met_on, start: clause.start_after(met_on), day })
    }
  }

  losses
}
