part of position

proof fn looking_back_keeps_the_count(
  clause: Clause,
  known: Register,
  register: Register,
  cut: Date,
  day: Date,
) {
  require known.states.size == register.states.size
  require every at, state in register.states { is_as_of(known.states[at], state, cut) }

  claim all_hold(clause, known, day) == all_hold(clause, register, min(day, cut))

  counted_then = known.states.filter(it => it.history.counts_on(day))
  counted = register.states.filter(it => it.history.counts_on(min(day, cut)))
  looking_back_keeps_weights(:states(1), known.states, register.states, cut, day)
  prove every condition in clause.conditions {
    is_satisfied(condition, known.states, counted_then)
      == is_satisfied(condition, register.states, counted)
  } by {
    // The weights are the same in both registers, and nothing else matters.
    looking_back_keeps_weights(condition, known.states, register.states, cut, day)
    goes_by_weight(condition, known.states, counted_then)

    // The same goes for the whole register.
    goes_by_weight(condition, register.states, counted)
  }
}

proof fn looking_back_keeps_weights(
  condition: Condition,
  known: [State],
  states: [State],
  cut: Date,
  day: Date,
) {
  require known.size == states.size, every at, state in states { is_as_of(known[at], state, cut) }

  claim known.sum(it => condition.weight(it)) == states.sum(it => condition.weight(it))
  claim known.filter(it => it.history.counts_on(day)).sum(it => condition.weight(it))
    == states.filter(it => it.history.counts_on(min(day, cut))).sum(it => condition.weight(it))

  last = states.size - 1
  if last >= 0 {
    looking_back_keeps_weights(condition, known[..last], states[..last], cut, day)
  }
}
