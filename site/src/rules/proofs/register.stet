part of register

pub spec fn lists_action_days(register: Register, days: [Day]) -> Bool {
  (every state in register.states {
    every action in state.history.actions { days.has(action.day) }
  })
    and every later in 0..days.size {
      every earlier in 0..later { days[earlier] <= days[later] }
    }
}

// The same states count as on the last of `days` up to `day`, and none does before the first.
pub spec fn Register.counts_as_before(self, days: [Day], day: Date) -> Bool {
  counted = @states.filter(state => state.history.counts_on(day))
  latest = days.last_where(it => it <= day) else return counted.is_empty()
  identical(counted, @states.filter(state => state.history.counts_on(latest)))
}

pub proof fn count_changes_with_actions(register: Register, days: [Day], day: Date) {
  require lists_action_days(register, days)

  claim register.counts_as_before(days, day)

  if days.last_where(it => it <= day) is some(latest) {
    // The same actions have happened by both days, so the same states count.
    prove every state in register.states {
      every action in state.history.actions { (action.day <= day) == (action.day <= latest) }
    }

    filter_same(
      register.states,
      state => state.history.counts_on(day),
      state => state.history.counts_on(latest),
    )
  }
}

proof fn uses_are_listed(id: Int, states: [State]) {
  claim times_used(id, states)
    == states
      .flat_map(state => state.history.actions.map(action => action.id))
      .count(it => it == id)

  if states.size > 0 { uses_are_listed(id, states[..states.size - 1]) }
}

proof fn listed_once(id: Int, ids: [Int]) {
  require not has_repeat(ids)

  claim ids.count(it => it == id) <= Int(ids.has(id))

  if ids.size > 0 { listed_once(id, ids[..ids.size - 1]) }
}
