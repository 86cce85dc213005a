part of commencement

// Whether the conditions held on the last of `days` that isn't after `day`.
pub spec fn held_last(clause: Clause, register: Register, days: [Day], day: Date) -> Bool {
  days.last_where(it => it <= day) is some(latest) and all_hold(clause, register, latest)
}

// This is why `find` only has to try the days that have an action or an opening.
pub proof fn nothing_changes_between_turning_days(
  clause: Clause,
  register: Register,
  days: [Day],
  day: Date,
) {
  require lists_turning_days(clause.routes(), register, days)

  claim all_hold(clause, register, day) == held_last(clause, register, days, day)

  count_changes_with_actions(register, days, day)
}

// This is `fixes_date`, with the wait only watched on `days`.
spec fn survives(clause: Clause, register: Register, days: [Day], from: Day) -> Bool {
  all_hold(clause, register, from)
    and (clause.on_lapse == :date_stands or every day in days {
      if from < day < clause.start_after(from) { all_hold(clause, register, day) }
    })
}

proof fn lapses_begin_on_turning_days(clause: Clause, register: Register, days: [Day], from: Day) {
  require lists_turning_days(clause.routes(), register, days)

  claim fixes_date(clause, register, from) == survives(clause, register, days, from)

  prove every day: Date {
    all_hold(clause, register, day) == held_last(clause, register, days, day)
  } by {
    nothing_changes_between_turning_days(clause, register, days, day)
  }
}

proof fn waits_begin_on_turning_days(clause: Clause, register: Register, days: [Day], from: Day) {
  require lists_turning_days(clause.routes(), register, days), fixes_date(clause, register, from)

  claim any tried in days { tried <= from and fixes_date(clause, register, tried) }

  nothing_changes_between_turning_days(clause, register, days, from)
  if days.last_where(it => it <= from) is some(latest) {
    prove every day: Date {
      if latest <= day <= from { all_hold(clause, register, day) }
    } by {
      nothing_changes_between_turning_days(clause, register, days, day)
    }

    wait_can_begin_sooner(clause, register, latest, from)
  }
}

// A wait that begins sooner ends no later, so no new lapse can fall in it.
proof fn wait_can_begin_sooner(clause: Clause, register: Register, sooner: Day, from: Day) {
  require sooner <= from, fixes_date(clause, register, from)
  require every day: Date {
    if sooner <= day <= from { all_hold(clause, register, day) }
  }

  claim fixes_date(clause, register, sooner)

  // That's so even where several days share the last day of a short month.
  calendar.periods_keep_order(clause.wait, sooner, from)
}

// If the first states of one day's roll meet a route, it holds whenever it's open and they all
// count.
proof fn part_of_roll_is_enough(
  route: Route,
  register: Register,
  roll: [State],
  size: Int,
  roll_day: Date,
  day: Date,
) {
  require is_permutation(roll, register.states.filter(it => it.history.counts_on(roll_day)))
  require 0 < size <= roll.size, every state in roll[..size] { state.history.counts_on(day) }
  require route.is_open_on(day), meets(route, register.states, roll[..size])

  claim route_holds(route, register, day)

  counted = register.states.filter(it => it.history.counts_on(day))
  part_of_roll_weighs_less(head_count, register.states, roll, size, roll_day, day)
  prove every condition in route.conditions {
    is_satisfied(condition, register.states, counted)
  } by {
    part_of_roll_weighs_less(condition, register.states, roll, size, roll_day, day)
    goes_by_weight(condition, register.states, roll[..size])
  }
}

proof fn part_of_roll_weighs_less(
  condition: Condition,
  region: [State],
  roll: [State],
  size: Int,
  roll_day: Date,
  day: Date,
) {
  require is_permutation(roll, region.filter(it => it.history.counts_on(roll_day)))
  require 0 < size <= roll.size, every state in roll[..size] { state.history.counts_on(day) }

  claim roll[..size].sum(it => condition.weight(it))
    <= region.filter(it => it.history.counts_on(day)).sum(it => condition.weight(it))

  sum_same(roll[..size], it => condition.weight(it), it => weight_on(condition, it, day))
  prove roll[..size].sum(it => weight_on(condition, it, day))
    <= roll.sum(it => weight_on(condition, it, day))
  prove roll.sum(it => weight_on(condition, it, day))
    <= region.sum(it => weight_on(condition, it, day))
  filter_sum(region, it => it.history.counts_on(day), it => condition.weight(it))
}

spec fn weight_on(condition: Condition, state: State, day: Date) -> Int {
  claim result >= 0

  if state.history.counts_on(day) { condition.weight(state) } else { 0 }
}
