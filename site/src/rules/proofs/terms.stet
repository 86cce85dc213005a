part of terms

proof fn naming_keeps_the_count(clause: Clause, one: Register, other: Register, day: Date) {
  require differ_only_in_named_days(one.states, other.states)

  claim all_hold(clause, one, day) == all_hold(clause, other, day)

  prove every route in clause.routes() {
    route_holds(route, one, day) == route_holds(route, other, day)
  } by {
    naming_keeps_a_route(route, one, other, day)
  }
}

proof fn naming_keeps_a_route(route: Route, one: Register, other: Register, day: Date) {
  require differ_only_in_named_days(one.states, other.states)

  claim route_holds(route, one, day) == route_holds(route, other, day)

  counted = one.states.filter(it => it.history.counts_on(day))
  also_counted = other.states.filter(it => it.history.counts_on(day))
  naming_keeps_weights(head_count, one.states, other.states, day)
  prove every condition in route.conditions {
    is_satisfied(condition, one.states, counted)
      == is_satisfied(condition, other.states, also_counted)
  } by {
    naming_keeps_weights(condition, one.states, other.states, day)
    goes_by_weight(condition, one.states, counted)

    // Nothing but the weights matters in the other register either.
    goes_by_weight(condition, other.states, also_counted)
  }
}

proof fn naming_keeps_weights(condition: Condition, states: [State], others: [State], day: Date) {
  require differ_only_in_named_days(states, others)

  claim states.sum(it => condition.weight(it)) == others.sum(it => condition.weight(it))
  claim states.filter(it => it.history.counts_on(day)).sum(it => condition.weight(it))
    == others.filter(it => it.history.counts_on(day)).sum(it => condition.weight(it))

  last = states.size - 1
  if last >= 0 {
    prove states[last].history.counts_on(day) == others[last].history.counts_on(day)
    naming_keeps_weights(condition, states[..last], others[..last], day)
  }
}
