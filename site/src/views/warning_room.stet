// How much room the verdict leaves for its warning, so that the timeline stays still in a drag.
// This is no rule, and isn't proved: its warnings are never shown, and only take up space.
import time { Date }
import ../rules/calendar { Span }
import ../rules/clause { Clause }
import ../rules/commencement { Commencement }
import ../rules/losses { Loss }
import ../rules/prospects { shortfalls }
import ../rules/register { Register, State }
import ../rules/route { Route }
import ../rules/warning { Warning }

data Wait { start: Date, days: Span, routes: List<Route> }

// Returns the worst warnings that any day could have, each with its start date. Working out every
// day's own would be too slow, so these go by the states that stay all through each wait, and name
// no day after it.
pub fn worst_warnings(
  clause: Clause,
  register: Register,
  lost: [Loss],
  commencement: Commencement?,
) -> List<(Warning, Date)> {
  routes = clause.routes()

  // A loss doesn't say which route was its trigger's, so each that was open is allowed for.
  var waits = lost.map(loss => Wait {
    start: loss.start,
    days: Span { from: loss.met_on, until: loss.day },
    routes: routes.filter(route => route.is_open_on(loss.met_on)),
  })

  if commencement is some(found) {
    days = Span { from: found.met_on, until: found.start.plus_days(1) }
    waits.push(Wait { start: found.start, days, routes: [routes[found.route]] })
  }

  var worst = List<(Warning, Date)>()
  for wait in waits {
    staying = register.states.filter(state => {
      state.history.counts_on(wait.days.from)
        and not state.history.actions.any(it => it.kind == :withdrawal and wait.days.covers(it.day))
        and not names_later_day(state, clause, wait)
    })

    if clause.route_met_by(register.states, staying, wait.start) is not none { continue }
    if staying.is_empty() { worst.push((:nobody_bound, wait.start)) }
    for route in wait.routes {
      missing = shortfalls(route, register.states, staying)
      if not missing.is_empty() { worst.push((:falls_short(missing), wait.start)) }
    }
  }

  worst
}

fn names_later_day(state: State, clause: Clause, wait: Wait) -> Bool {
  state.history.consent_on(wait.days.from) is some(consent)
    and clause.day_named_by(consent.ratification) is some(named)
    and named > wait.start
}
