// Whether a treaty starts with fewer states than its clause asks for.
import ./clause { Clause }
import ./commencement { Commencement }
import ./condition { is_satisfied }
import ./prospects { Shortfall, shortfalls }
import ./register { Register }
import ./terms { binds, terms_of }

pub type Warning = nobody_bound | falls_short(List<Shortfall>)

pub fn warning_of(clause: Clause, register: Register, treaty: Commencement) -> Warning? {
  spec parties = register.states.filter(state => {
    state.history.consents().any(consent => binds(consent, clause, treaty, treaty.start))
  })

  // A start passes without a word just when some states are bound then, and they meet the clause.
  claim (result is none)
    == (parties.size > 0 and every condition in clause.conditions {
      is_satisfied(condition, register.states, parties)
    })

  claim (result is some(:nobody_bound)) == parties.is_empty()
  claim if result is some(:falls_short(missing)) {
    missing.map(it => it.condition)
      == clause.conditions.filter(it => not is_satisfied(it, register.states, parties))
  }

  bound = register.states.filter(state => {
    terms_of(state.history, clause, treaty).any(term => term.span.covers(treaty.start))
  })

  if bound.is_empty() { return :nobody_bound }
  missing = shortfalls(clause, register.states, bound)
  if missing.is_empty() { none } else { :falls_short(missing) }
}
