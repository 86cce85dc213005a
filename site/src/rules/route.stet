// One way in which a clause can be met: some conditions, which all have to hold together.
import json { Json }
import time { Date }
import ./calendar { Day }
import ./condition { Condition, is_satisfied }
import ./register { Register, State, lists_action_days }

// With no opening date, it's always open.
pub data Route is Json { opens: Day? = none, conditions: List<Condition> = [] }

pub fn Route.is_open_on(self, day: Date) -> Bool {
  claim result == not (@opens is some(first) and day < first)

  if @opens is some(first) { first <= day } else { true }
}

// Whatever its conditions say, a treaty needs at least one state.
pub fn Route.is_met_by(self, region: [State], counted: [State]) -> Bool {
  claim result == meets(self, region, counted)

  counted.size > 0 and @conditions.all(condition => condition.progress(region, counted).is_met())
}

pub spec fn meets(route: Route, region: [State], counted: [State]) -> Bool {
  counted.size > 0
    and every condition in route.conditions { is_satisfied(condition, region, counted) }
}

// The route is open, and every one of its conditions is satisfied by the same states, which are
// those that count on this one day.
pub spec fn route_holds(route: Route, register: Register, day: Date) -> Bool {
  opaque
  route.is_open_on(day)
    and meets(route, register.states, register.states.filter(it => it.history.counts_on(day)))
}

// Returns the days on which one of the routes can begin or cease to hold, in order.
pub fn turning_days(routes: [Route], register: Register) -> List<Day> {
  claim lists_turning_days(routes, register, result)

  (register.days() + routes.filter_map(route => route.opens)).sorted()
}

pub spec fn lists_turning_days(routes: [Route], register: Register, days: [Day]) -> Bool {
  lists_action_days(register, days) and every route in routes {
    if route.opens is some(first) { days.has(first) }
  }
}
