// When a treaty enters into force, and which action brought that about.
import time { Date }
import ./calendar { Day }
import ./clause { Clause, all_hold }
import ./condition { Condition, is_satisfied, goes_by_weight }
import ./register { Entry, Register, State, count_changes_with_actions, lists_action_days }

part proofs/commencement

pub data Commencement { met_on: Day, trigger: Entry, start: Date } where met_on <= start

pub fn find(clause: Clause, register: Register) -> Commencement? {
  // The conditions hold together on one day, and the treaty starts no sooner.
  claim if result is some(found) {
    all_hold(clause, register, found.met_on) and found.start == clause.start_after(found.met_on)
  }

  // If the date stands, it's reckoned from the first day of the calendar on which they hold.
  claim if clause.on_lapse == :date_stands {
    every day: Date {
      if all_hold(clause, register, day) { result is some(found) and found.met_on <= day }
    }
  }

  // Otherwise they hold on every day of the wait.
  claim if clause.on_lapse == :wait_restarts and result is some(found) {
    every day: Date {
      if found.met_on <= day < found.start { all_hold(clause, register, day) }
    }
  }

  // Either way, it's the first day that would do, and there's a date whenever any day would.
  claim if result is some(found) { fixes_date(clause, register, found.met_on) }
  claim every day: Day {
    if fixes_date(clause, register, day) { result is some(found) and found.met_on <= day }
  }

  // The trigger is a ratification of that day, by the state that's named, and it stands at the
  // close.
  claim if result is some(found) {
    found.trigger.action.day == found.met_on and stands_in(register, found.trigger, found.met_on)
  }

  met_on = try day_met(clause, register)
  trigger = trigger_on(clause, register, met_on)

  // A trigger from an earlier day would have fixed an earlier date.
  proof wait_can_begin_sooner(clause, register, trigger.action.day, met_on)
  Commencement { met_on, trigger, start: clause.start_after(met_on) }
}

// The entry is in the register under the state that it names, and has counted ever since.
pub spec fn stands_in(register: Register, entry: Entry, day: Date) -> Bool {
  opaque
  any state in register.states {
    state.id == entry.state
      and state.profile.name == entry.name
      and state.history.has_stood(entry.action, day)
  }
}

// The conditions hold on this day, and if the clause asks for it, through the wait that follows.
pub spec fn fixes_date(clause: Clause, register: Register, from: Day) -> Bool {
  opaque
  all_hold(clause, register, from)
    and (clause.on_lapse == :date_stands or every day: Date {
      if from <= day < clause.start_after(from) { all_hold(clause, register, day) }
    })
}

fn day_met(clause: Clause, register: Register) -> Day? {
  claim if result is some(met_on) { fixes_date(clause, register, met_on) }
  claim every day: Day {
    if fixes_date(clause, register, day) { result is some(met_on) and met_on <= day }
  }

  // That goes for a day beyond the years of a register too.
  claim if clause.on_lapse == :date_stands {
    every day: Date {
      if all_hold(clause, register, day) { result is some(met_on) and met_on <= day }
    }
  }

  days = register.days()
  prove every day: Date {
    if all_hold(clause, register, day) {
      any tried in days { tried <= day and all_hold(clause, register, tried) }
    }
  } by {
    nothing_changes_between_actions(clause, register, days, day)
  }

  prove every day in days {
    fixes_date(clause, register, day) == survives(clause, register, days, day)
  } by {
    lapses_begin_with_actions(clause, register, days, day)
  }

  prove every day: Day {
    if fixes_date(clause, register, day) {
      any tried in days { tried <= day and fixes_date(clause, register, tried) }
    }
  } by {
    waits_begin_with_actions(clause, register, days, day)
  }

  lapses =
    days.filter(day => clause.on_lapse == :wait_restarts and not clause.holds_on(register, day))
  days.first_where(day => {
    start = clause.start_after(day)
    clause.holds_on(register, day) and not lapses.any(lapse => day < lapse < start)
  })
}

// Takes the ratifications that stand at the close of the day in the order that they were made, and
// returns the one that completes the conditions.
fn trigger_on(clause: Clause, register: Register, met_on: Day) -> Entry {
  claim result.action.kind == :ratification and result.action.day <= met_on
  claim stands_in(register, result, met_on)
  claim every day: Date {
    if result.action.day <= day <= met_on { all_hold(clause, register, day) }
  }

  roll = register.roll_on(met_on)
  var so_far = List<State>()
  for at, (state, ratification) in roll {
    invariant identical(so_far, roll.map(line => line.0)[..at])

    so_far.push(state)
    if clause.is_met_by(register.states, so_far) {
      prove every day: Date {
        if ratification.day <= day <= met_on { all_hold(clause, register, day) }
      } by {
        part_of_roll_is_enough(clause, register, roll.map(line => line.0), at + 1, met_on, day)
      }

      return state.entry(ratification)
    }
  }

  panic("the conditions hold once every state that counts is in")
}
