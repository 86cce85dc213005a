// Whether a treaty starts with fewer states than its clause asks for.
import ./clause { Clause }
import ./commencement { Commencement }
import ./condition { is_satisfied }
import ./prospects { Shortfall, shortfalls }
import ./register { Register }
import ./route { meets }
import ./terms { binds, terms_of }

pub type Warning = nobody_bound | falls_short(List<Shortfall>)

pub fn warning_of(clause: Clause, register: Register, commencement: Commencement) -> Warning? {
  spec parties = register.states.filter(state => {
    state.history.consents()
      .any(consent => binds(consent, clause, commencement, commencement.start))
  })

  // A start passes without a word just when the states that are bound then meet a route that's open
  // by then.
  claim (result is none) == any route in clause.routes() {
    route.is_open_on(commencement.start) and meets(route, register.states, parties)
  }

  claim (result is some(:nobody_bound)) == parties.is_empty()
  claim if result is some(:falls_short(missing)) {
    clause.routes().get(commencement.route) is some(route)
      and missing.map(it => it.condition)
        == route.conditions.filter(it => not is_satisfied(it, register.states, parties))
  }

  bound = register.states.filter(state => {
    terms_of(state.history, clause, commencement).any(term => term.span.covers(commencement.start))
  })

  if bound.is_empty() { return :nobody_bound }
  if clause.route_met_by(register.states, bound, commencement.start) is not none { return none }
  :falls_short(shortfalls(clause.routes()[commencement.route], register.states, bound))
}
