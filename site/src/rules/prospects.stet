// What would complete the conditions: one more ratification, or the opening of a route.
import time { Date }
import ./clause { Clause, Opening }
import ./condition { Condition, Progress, is_satisfied }
import ./register { Register, State }
import ./route { Route, meets }

pub data Shortfall { condition: Condition, progress: Progress }

// What a route would still lack.
pub data Gap { key route: Size, shortfalls: List<Shortfall> }

// A state that doesn't count yet, and what each open route would lack if it ratified.
pub data Prospect { state: State, gaps: List<Gap> }

pub fn Prospect.would_complete(self) -> Bool { @gaps.any(gap => gap.shortfalls.is_empty()) }

pub fn prospects_on(clause: Clause, register: Register, day: Date) -> List<Prospect> {
  spec before = register.states.filter(state => state.history.counts_on(day))

  // Every state that doesn't count is tried, and none that already does.
  claim result.map(it => it.state) == register.states.filter(it => not it.history.counts_on(day))
  claim every prospect in result {
    prospect.would_complete() == any route in clause.routes() {
      route.is_open_on(day) and meets(route, register.states, before + [prospect.state])
    }
  }

  (routes, counted) = (clause.routes(), register.counted_on(day))
  others = register.states.filter(state => not state.history.counts_on(day))
  others.map(state => Prospect {
    state,
    gaps: gaps(routes, register.states, (copy counted) + [state], day),
  })
}

fn gaps(routes: [Route], region: [State], counted: [State], day: Date) -> List<Gap> {
  var found = List<Gap>()
  for at, route in routes {
    if route.is_open_on(day) {
      found.push(Gap { route: at, shortfalls: shortfalls(route, region, counted) })
    }
  }

  found
}

pub fn shortfalls(route: Route, region: [State], counted: [State]) -> List<Shortfall> {
  claim result.is_empty()
    == every condition in route.conditions { is_satisfied(condition, region, counted) }
  claim result.map(it => it.condition)
    == route.conditions.filter(it => not is_satisfied(it, region, counted))

  var missing = List<Shortfall>()
  for condition in route.conditions {
    progress = condition.progress(region, counted)
    if not progress.is_met() { missing.push(Shortfall { condition, progress }) }
  }

  missing
}

// Returns the next opening after `day` of a route that the states which count that day meet.
pub fn next_opening_met(clause: Clause, register: Register, day: Date) -> Opening? {
  spec counting = register.states.filter(state => state.history.counts_on(day))
  claim if result is some(next) {
    clause.routes().get(next.route) is some(route)
      and route.opens == next.day
      and next.day > day
      and meets(route, register.states, counting)
  }

  claim every at, route in clause.routes() {
    if route.opens is some(opens) and opens > day and meets(route, register.states, counting) {
      result is some(next) and (next.day, next.route) <= (opens, at)
    }
  }

  var next: Opening? = none
  for at, route in clause.routes() {
    opens = route.opens else continue
    is_sooner = not (next is some(found) and found.day <= opens)
    if opens > day and is_sooner and route.is_met_by(register.states, register.counted_on(day)) {
      next = Opening { route: at, day: opens }
    }
  }

  next
}
