// The clause that says when a treaty takes effect.
import json { Json }
import time { Date }
import ./calendar { Day, Period }
import ./condition { Condition }
import ./history { Action }
import ./register { Name, Register, State }
import ./route { Route, meets, route_holds }

// What happens if a withdrawal breaks the conditions before the treaty has entered into force.
pub type OnLapse = date_stands | wait_restarts

pub OnLapse is Json

pub const most_routes = 4

pub type Fallbacks = List<Route> where it.size < most_routes, "must have no more than three routes"

// `conditions` are those of route 1, which is always there and always open.
pub data Clause is Json {
  conditions: List<Condition> = [],
  fallbacks: Fallbacks = [],
  wait: Period = Period { reckoning: :months, length: 3 },
  not_before: Day? = none,
  on_lapse: OnLapse = :date_stands,
  latecomer_wait: Period = Period { reckoning: :days, length: 30 },
  withdrawal_notice: Period = Period { reckoning: :months, length: 6 },
  allows_named_days: Bool = false,
}

// The rules know a route by its place in this list, which is one less than its number.
pub fn Clause.routes(self) -> List<Route> {
  claim result == [Route { opens: none, conditions: @conditions }] + @fallbacks

  var routes: List<Route> = [Route { conditions: @conditions }]
  routes.extend(@fallbacks)
  routes
}

pub fn Clause.has_several_routes(self) -> Bool { not @fallbacks.is_empty() }

pub fn Clause.can_add_route(self) -> Bool { @fallbacks.size + 1 < most_routes }

pub fn Clause.add_route(edit self) {
  require @can_add_route()

  claim @routes() == (old self).routes() + [Route { opens: none, conditions: @conditions }]

  @fallbacks.push(Route { conditions: @conditions })
}

// The routes after it move up a place.
pub fn Clause.remove_route(edit self, route: Size) {
  require 0 < route <= @fallbacks.size

  _ = @fallbacks.remove(route - 1)
}

pub fn Clause.set_opening(edit self, route: Size, opens: Day?) {
  require 0 < route <= @fallbacks.size

  @fallbacks[route - 1].opens = opens
}

pub fn Clause.conditions_of(self, route: Size) -> edit List<Condition> {
  if route == 0 { @conditions } else { @fallbacks[route - 1].conditions }
}

pub fn Clause.all_conditions(self) -> List<Condition> {
  claim every route in @routes() {
    every condition in route.conditions { result.has(condition) }
  }

  @routes().flat_map(route => route.conditions)
}

pub data Opening { route: Size, day: Day }

// These are in the order of their routes.
pub fn Clause.openings(self) -> List<Opening> {
  var openings = List<Opening>()
  for at, route in @routes() {
    if route.opens is some(day) { openings.push(Opening { route: at, day }) }
  }

  openings
}

// Returns the first route that's open on the day, and that these states meet.
pub fn Clause.route_met_by(self, region: [State], counted: [State], day: Date) -> Size? {
  spec routes = @routes()
  claim if result is some(at) {
    at < routes.size and routes[at].is_open_on(day) and meets(routes[at], region, counted)
  }

  claim every at, route in routes {
    if route.is_open_on(day) and meets(route, region, counted) {
      result is some(first) and first <= at
    }
  }

  @routes().find_where(route => route.is_open_on(day) and route.is_met_by(region, counted))
}

// Whether the conditions are met at the close of the day.
pub fn Clause.holds_on(self, register: Register, day: Date) -> Bool {
  claim result == all_hold(self, register, day)

  @route_met_by(register.states, register.counted_on(day), day) is not none
}

// All the conditions of one open route hold together. Two routes are never mixed.
pub spec fn all_hold(clause: Clause, register: Register, day: Date) -> Bool {
  opaque
  any route in clause.routes() { route_holds(route, register, day) }
}

pub fn Clause.rename_measure(edit self, from: Str, to: Name) {
  rename_in(edit @conditions, from, to)
  for edit route in @fallbacks { rename_in(edit route.conditions, from, to) }
}

fn rename_in(edit conditions: List<Condition>, from: Str, to: Name) {
  for edit condition in conditions { condition.rename_measure(from, to) }
}

// Returns the day of entry into force, if the conditions are met on `day`.
pub fn Clause.start_after(self, day: Day) -> Date {
  claim result >= day and result >= @wait.after(day)
  claim if @not_before is some(earliest) { result >= earliest }
  claim result == @wait.after(day) or @not_before == result

  start = @wait.after(day)
  if @not_before is some(earliest) and earliest > start { earliest } else { start }
}

// Returns the day that an action names, unless the clause ignores named days.
pub fn Clause.day_named_by(self, action: Action) -> Day? {
  if @allows_named_days { action.named_day } else { none }
}
