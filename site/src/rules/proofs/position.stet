part of position

// No route ever closes, so what holds on the last known day goes on holding.
proof fn looking_back_keeps_the_count(
  clause: Clause,
  known: Register,
  register: Register,
  cut: Date,
  day: Date,
) {
  require known.states.size == register.states.size
  require every at, state in register.states { is_as_of(known.states[at], state, cut) }

  claim if day <= cut {
    all_hold(clause, known, day) == all_hold(clause, register, day)
  } else if all_hold(clause, register, cut) {
    all_hold(clause, known, day)
  }

  prove every route in clause.routes() {
    if route.is_open_on(min(day, cut)) or day <= cut {
      route_holds(route, known, day) == route_holds(route, register, min(day, cut))
    }
  } by {
    looking_back_keeps_a_route(route, known, register, cut, day)
  }
}

proof fn looking_back_keeps_the_trigger(
  clause: Clause,
  known: Register,
  register: Register,
  cut: Date,
  found: Commencement,
) {
  require known.states.size == register.states.size
  require every at, state in register.states { is_as_of(known.states[at], state, cut) }
  require found.met_on <= cut, has_true_trigger(clause, known, found)

  claim has_true_trigger(clause, register, found)

  looking_back_keeps_a_route(clause.routes()[found.route], known, register, cut, found.met_on)
}

proof fn looking_back_keeps_a_route(
  route: Route,
  known: Register,
  register: Register,
  cut: Date,
  day: Date,
) {
  require known.states.size == register.states.size
  require every at, state in register.states { is_as_of(known.states[at], state, cut) }

  claim if route.is_open_on(min(day, cut)) or day <= cut {
    route_holds(route, known, day) == route_holds(route, register, min(day, cut))
  }

  counted_then = known.states.filter(it => it.history.counts_on(day))
  counted = register.states.filter(it => it.history.counts_on(min(day, cut)))
  looking_back_keeps_weights(head_count, known.states, register.states, cut, day)
  prove every condition in route.conditions {
    is_satisfied(condition, known.states, counted_then)
      == is_satisfied(condition, register.states, counted)
  } by {
    // The weights are the same in both registers, and nothing else matters.
    looking_back_keeps_weights(condition, known.states, register.states, cut, day)
    goes_by_weight(condition, known.states, counted_then)

    // The same goes for the whole register.
    goes_by_weight(condition, register.states, counted)
  }
}

proof fn looking_back_keeps_weights(
  condition: Condition,
  known: [State],
  states: [State],
  cut: Date,
  day: Date,
) {
  require known.size == states.size, every at, state in states { is_as_of(known[at], state, cut) }

  claim known.sum(it => condition.weight(it)) == states.sum(it => condition.weight(it))
  claim known.filter(it => it.history.counts_on(day)).sum(it => condition.weight(it))
    == states.filter(it => it.history.counts_on(min(day, cut))).sum(it => condition.weight(it))

  last = states.size - 1
  if last >= 0 {
    looking_back_keeps_weights(condition, known[..last], states[..last], cut, day)
  }
}
