part of commencement

spec fn lists_action_days(register: Register, days: [Day]) -> Bool {
  (every state in register.states {
    every action in state.history.actions { days.has(action.day) }
  })
    and every later in 0..days.size {
      every earlier in 0..later { days[earlier] <= days[later] }
    }
}

// Whether the conditions held on the last of `days` that isn't after `day`.
spec fn held_last(clause: Clause, register: Register, days: [Day], day: Date) -> Bool {
  days.last_where(it => it <= day) is some(latest) and all_hold(clause, register, latest)
}

// This is why `find` only has to try the days that have an action.
proof fn nothing_changes_between_actions(
  clause: Clause,
  register: Register,
  days: [Day],
  day: Date,
) {
  require lists_action_days(register, days)

  claim all_hold(clause, register, day) == held_last(clause, register, days, day)

  if days.last_where(it => it <= day) is some(latest) {
    // The same actions have happened by both days, so the same states count.
    prove every state in register.states {
      every action in state.history.actions { (action.day <= day) == (action.day <= latest) }
    }

    filter_same(
      register.states,
      state => state.history.counts_on(day),
      state => state.history.counts_on(latest),
    )
  }
}

// This is `fixes_date`, with the wait only watched on `days`.
spec fn survives(clause: Clause, register: Register, days: [Day], from: Day) -> Bool {
  all_hold(clause, register, from)
    and (clause.on_lapse == :date_stands or every day in days {
      if from < day < clause.start_after(from) { all_hold(clause, register, day) }
    })
}

proof fn lapses_begin_with_actions(clause: Clause, register: Register, days: [Day], from: Day) {
  require lists_action_days(register, days)

  claim fixes_date(clause, register, from) == survives(clause, register, days, from)

  prove every day: Date {
    all_hold(clause, register, day) == held_last(clause, register, days, day)
  } by {
    nothing_changes_between_actions(clause, register, days, day)
  }
}

proof fn waits_begin_with_actions(clause: Clause, register: Register, days: [Day], from: Day) {
  require lists_action_days(register, days), fixes_date(clause, register, from)

  claim any tried in days { tried <= from and fixes_date(clause, register, tried) }

  nothing_changes_between_actions(clause, register, days, from)
  if days.last_where(it => it <= from) is some(latest) {
    prove every day: Date {
      if latest <= day <= from { all_hold(clause, register, day) }
    } by {
      nothing_changes_between_actions(clause, register, days, day)
    }

    wait_can_begin_sooner(clause, register, latest, from)
  }
}

// A wait that begins sooner ends no later, so no new lapse can fall in it.
proof fn wait_can_begin_sooner(clause: Clause, register: Register, sooner: Day, from: Day) {
  require sooner <= from, fixes_date(clause, register, from)
  require every day: Date {
    if sooner <= day <= from { all_hold(clause, register, day) }
  }

  claim fixes_date(clause, register, sooner)

  calendar.periods_keep_order(clause.wait, sooner, from)
  prove clause.start_after(sooner) <= clause.start_after(from)
}
