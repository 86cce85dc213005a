// Whether a treaty starts with fewer states than its clause asks for.
import time { Date }
import ./calendar { Span }
import ./clause { Clause }
import ./commencement { Commencement }
import ./condition { is_satisfied }
import ./losses { Loss }
import ./prospects { Shortfall, shortfalls }
import ./register { Register, State }
import ./route { Route, meets }
import ./terms { binds, terms_of }

pub type Warning = nobody_bound | falls_short(List<Shortfall>)

pub fn warning_of(clause: Clause, register: Register, commencement: Commencement) -> Warning? {
  spec parties = register.states.filter(state => {
    state.history.consents()
      .any(consent => binds(consent, clause, commencement, commencement.start))
  })

  // A start passes without a word just when the states that are bound then meet a route that's open
  // by then.
  claim (result is none) == any route in clause.routes() {
    route.is_open_on(commencement.start) and meets(route, register.states, parties)
  }

  claim (result is some(:nobody_bound)) == parties.is_empty()
  claim if result is some(:falls_short(missing)) {
    clause.routes().get(commencement.route) is some(route)
      and missing.map(it => it.condition)
        == route.conditions.filter(it => not is_satisfied(it, register.states, parties))
  }

  bound = register.states.filter(state => {
    terms_of(state.history, clause, commencement).any(term => term.span.covers(commencement.start))
  })

  if bound.is_empty() { return :nobody_bound }
  if clause.route_met_by(register.states, bound, commencement.start) is not none { return none }
  :falls_short(shortfalls(clause.routes()[commencement.route], register.states, bound))
}

data Wait { start: Date, days: Span, routes: List<Route> }

// Returns the worst warnings that any day could have, each with its start date. Working out every
// day's own would be too slow, so these go by the states that stay all through each wait, and name
// no day after it.
pub fn worst_warnings(
  clause: Clause,
  register: Register,
  lost: [Loss],
  commencement: Commencement?,
) -> List<(Warning, Date)> {
  routes = clause.routes()

  // A loss doesn't say which route was its trigger's, so each that was open is allowed for.
  var waits = lost.map(loss => Wait {
    start: loss.start,
    days: Span { from: loss.met_on, until: loss.day },
    routes: routes.filter(route => route.is_open_on(loss.met_on)),
  })

  if commencement is some(found) {
    days = Span { from: found.met_on, until: found.start.plus_days(1) }
    waits.push(Wait { start: found.start, days, routes: [routes[found.route]] })
  }

  var worst = List<(Warning, Date)>()
  for wait in waits {
    staying = register.states.filter(state => {
      state.history.counts_on(wait.days.from)
        and not state.history.actions.any(it => it.kind == :withdrawal and wait.days.covers(it.day))
        and not names_later_day(state, clause, wait)
    })

    if clause.route_met_by(register.states, staying, wait.start) is not none { continue }
    if staying.is_empty() { worst.push((:nobody_bound, wait.start)) }
    for route in wait.routes {
      missing = shortfalls(route, register.states, staying)
      if not missing.is_empty() { worst.push((:falls_short(missing), wait.start)) }
    }
  }

  worst
}

fn names_later_day(state: State, clause: Clause, wait: Wait) -> Bool {
  state.history.consent_on(wait.days.from) is some(consent)
    and clause.day_named_by(consent.ratification) is some(named)
    and named > wait.start
}
