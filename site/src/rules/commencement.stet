// When a treaty enters into force, and which action brought that about.
import time { Date }
import ./calendar { Day }
import ./clause { Clause, all_hold }
import ./register { Entry, Register, State }

pub data Commencement { met_on: Day, trigger: Entry, start: Date } where met_on <= start

pub fn find(clause: Clause, register: Register) -> Commencement? {
  // The conditions hold together on one day, and the treaty starts no sooner.
  claim if result is some(found) {
    all_hold(clause, register, found.met_on) and found.start == clause.start_after(found.met_on)
  }

  // If the date stands, it's reckoned from the first day of the calendar on which they hold.
  claim if clause.on_lapse == :date_stands {
    every day: Date {
      if all_hold(clause, register, day) { result is some(found) and found.met_on <= day }
    }
  }

  // Otherwise they hold on every day of the wait.
  claim if clause.on_lapse == :wait_restarts and result is some(found) {
    every day: Date {
      if found.met_on <= day < found.start { all_hold(clause, register, day) }
    }
  }

  days = register.days()
  prove every day: Date {
    all_hold(clause, register, day) == held_last(clause, register, days, day)
  } by {
    nothing_changes_between_actions(clause, register, days, day)
  }

  lapses =
    days.filter(day => clause.on_lapse == :wait_restarts and not clause.holds_on(register, day))
  met_on = try days.first_where(day => {
    start = clause.start_after(day)
    clause.holds_on(register, day) and not lapses.any(lapse => day < lapse < start)
  })

  Commencement {
    met_on,
    trigger: trigger(clause, register, met_on),
    start: clause.start_after(met_on),
  }
}

// Takes the ratifications that stand at the close of the day in the order that they were made, and
// returns the one that completes the conditions.
fn trigger(clause: Clause, register: Register, met_on: Day) -> Entry {
  claim result.action.kind == :ratification

  var so_far = List<State>()
  for (state, ratification) in register.roll_on(met_on) {
    so_far.push(state)
    if clause.is_met_by(register.states, so_far) { return state.entry(ratification) }
  }

  panic("the conditions hold once every state that counts is in")
}

// Whether the conditions held on the last of `days` that isn't after `day`.
spec fn held_last(clause: Clause, register: Register, days: [Day], day: Date) -> Bool {
  days.last_where(it => it <= day) is some(latest) and all_hold(clause, register, latest)
}

// This is why `find` only has to try the days that have an action.
proof fn nothing_changes_between_actions(
  clause: Clause,
  register: Register,
  days: [Day],
  day: Date,
) {
  require every state in register.states {
    every action in state.history.actions { days.has(action.day) }
  }

  require every later in 0..days.size {
    every earlier in 0..later { days[earlier] <= days[later] }
  }

  claim all_hold(clause, register, day) == held_last(clause, register, days, day)

  if days.last_where(it => it <= day) is some(latest) {
    // The same actions have happened by both days, so the same states count.
    prove every state in register.states {
      every action in state.history.actions { (action.day <= day) == (action.day <= latest) }
    }

    filter_same(
      register.states,
      state => state.history.counts_on(day),
      state => state.history.counts_on(latest),
    )
  }
}
