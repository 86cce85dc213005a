// When a treaty enters into force, and what brought that about.
import time { Date }
import ./calendar { Day }
import ./clause { Clause, Fallbacks, all_hold }
import ./condition { Condition, goes_by_weight, head_count, is_satisfied }
import ./register { Entry, Register, State, count_changes_with_actions }
import ./route { Route, lists_turning_days, meets, route_holds, turning_days }

part proofs/commencement

// `route` is the trigger's. If no ratification is the trigger, that route's opening is.
pub data Commencement { met_on: Day, route: Size, trigger: Entry?, start: Date }
  where met_on <= start

pub fn find(clause: Clause, register: Register) -> Commencement? {
  // The conditions hold together on one day, and the treaty starts no sooner.
  claim if result is some(found) {
    all_hold(clause, register, found.met_on) and found.start == clause.start_after(found.met_on)
  }

  // If the date stands, it's reckoned from the first day of the calendar on which they hold.
  claim if clause.on_lapse == :date_stands {
    every day: Date {
      if all_hold(clause, register, day) { result is some(found) and found.met_on <= day }
    }
  }

  // Otherwise they hold on every day of the wait.
  claim if clause.on_lapse == :wait_restarts and result is some(found) {
    every day: Date {
      if found.met_on <= day < found.start { all_hold(clause, register, day) }
    }
  }

  // Either way, it's the first day that would do, and there's a date whenever any day would.
  claim if result is some(found) { fixes_date(clause, register, found.met_on) }
  claim every day: Day {
    if fixes_date(clause, register, day) { result is some(found) and found.met_on <= day }
  }

  claim if result is some(found) { has_true_trigger(clause, register, found) }

  met_on = try day_met(clause, register)
  (route, trigger) = trigger_on(clause, register, met_on)
  Commencement { met_on, route, trigger, start: clause.start_after(met_on) }
}

// Adding a route, in any place, never delays the start date or takes it away. That goes for any
// day's position too, since the conditions are met no later.
pub proof fn more_routes_never_delay(clause: Clause, fallbacks: Fallbacks, register: Register) {
  require every route in clause.fallbacks { fallbacks.has(route) }

  spec wider = Clause { ..clause, fallbacks }
  claim if find(clause, register) returns some(before) and find(wider, register) returns outcome {
    outcome is some(after) and after.met_on <= before.met_on and after.start <= before.start
  }

  prove every day: Date {
    if all_hold(clause, register, day) { all_hold(wider, register, day) }
  }

  if find(clause, register) is some(before) { prove fixes_date(wider, register, before.met_on) }
}

// The route that's named holds on the triggering day. Either it opens that day, or the trigger is a
// ratification of that day, by the state that's named, which stands at the close.
pub spec fn has_true_trigger(clause: Clause, register: Register, found: Commencement) -> Bool {
  route = clause.routes().get(found.route) else return false
  route_holds(route, register, found.met_on)
    and if found.trigger is some(entry) {
      entry.action.day == found.met_on and stands_in(register, entry, found.met_on)
    } else {
      route.opens == found.met_on
    }
}

// The entry is in the register under the state that it names, and has counted ever since.
pub spec fn stands_in(register: Register, entry: Entry, day: Date) -> Bool {
  opaque
  any state in register.states {
    state.id == entry.state
      and state.profile.name == entry.name
      and state.history.has_stood(entry.action, day)
  }
}

// The conditions hold on this day, and if the clause asks for it, through the wait that follows.
pub spec fn fixes_date(clause: Clause, register: Register, from: Day) -> Bool {
  opaque
  all_hold(clause, register, from)
    and (clause.on_lapse == :date_stands or every day: Date {
      if from <= day < clause.start_after(from) { all_hold(clause, register, day) }
    })
}

fn day_met(clause: Clause, register: Register) -> Day? {
  claim if result is some(met_on) { fixes_date(clause, register, met_on) }
  claim every day: Day {
    if fixes_date(clause, register, day) { result is some(met_on) and met_on <= day }
  }

  // That goes for a day beyond the years of a register too.
  claim if clause.on_lapse == :date_stands {
    every day: Date {
      if all_hold(clause, register, day) { result is some(met_on) and met_on <= day }
    }
  }

  days = turning_days(clause.routes(), register)
  prove every day: Date {
    if all_hold(clause, register, day) {
      any tried in days { tried <= day and all_hold(clause, register, tried) }
    }
  } by {
    nothing_changes_between_turning_days(clause, register, days, day)
  }

  prove every day in days {
    fixes_date(clause, register, day) == survives(clause, register, days, day)
  } by {
    lapses_begin_on_turning_days(clause, register, days, day)
  }

  prove every day: Day {
    if fixes_date(clause, register, day) {
      any tried in days { tried <= day and fixes_date(clause, register, tried) }
    }
  } by {
    waits_begin_on_turning_days(clause, register, days, day)
  }

  first_survivor(clause, register, days)
}

fn first_survivor(clause: Clause, register: Register, days: [Day]) -> Day? {
  proved require lists_turning_days(clause.routes(), register, days)

  claim if result is some(first) { days.has(first) and survives(clause, register, days, first) }
  claim every day in days {
    if survives(clause, register, days, day) { result is some(first) and first <= day }
  }

  lapses =
    days.filter(day => clause.on_lapse == :wait_restarts and not clause.holds_on(register, day))
  prove every day in days {
    survives(clause, register, days, day)
      == (all_hold(clause, register, day)
        and not lapses.any(lapse => day < lapse < clause.start_after(day)))
  }

  days.first_where(day => {
    start = clause.start_after(day)
    clause.holds_on(register, day) and not lapses.any(lapse => day < lapse < start)
  })
}

// Takes the ratifications that stand at the close of the day, first those of earlier days all
// together, and then that day's in the order that they were made. Returns the route that they come
// to meet, with the ratification that completes it if that took one.
fn trigger_on(clause: Clause, register: Register, met_on: Day) -> (Size, Entry?) {
  proved require every day: Day {
    fixes_date(clause, register, met_on)
      and (day >= met_on or not fixes_date(clause, register, day))
  }

  claim has_true_trigger(clause, register, Commencement {
    met_on,
    route: result.0,
    trigger: result.1,
    start: met_on,
  })

  roll = register.roll_on(met_on)
  states = roll.map(((state, _)) => state)
  earlier = roll.find_where(((_, ratification)) => ratification.day == met_on) else roll.size
  for size in earlier..=roll.size {
    route = clause.route_met_by(register.states, states[..size], met_on) else continue
    spec met = clause.routes()[route]
    proof part_of_roll_is_enough(met, register, states, size, met_on, met_on)
    if size == earlier {
      // If the route had been open before, these ratifications would have fixed an earlier date.
      spec last = roll[size - 1].1.day
      spec sooner: Day = max(last, met.opens else last)
      prove every day: Date {
        if sooner <= day <= met_on { all_hold(clause, register, day) }
      } by {
        part_of_roll_is_enough(met, register, states, size, met_on, day)
      }

      proof wait_can_begin_sooner(clause, register, sooner, met_on)
      return (route, none)
    }

    (state, ratification) = roll[size - 1]
    return (route, state.entry(ratification))
  }

  panic("the conditions hold once every state that counts is in")
}
