// Whether a treaty starts with fewer states than its clause asks for.
import time { Date }
import ./calendar { Span }
import ./clause { Clause }
import ./commencement { Commencement }
import ./condition { is_satisfied }
import ./losses { Loss }
import ./prospects { Shortfall, shortfalls }
import ./register { Register }
import ./terms { binds, terms_of }

pub type Warning = nobody_bound | falls_short(List<Shortfall>)

pub fn warning_of(clause: Clause, register: Register, treaty: Commencement) -> Warning? {
  spec parties = register.states.filter(state => {
    state.history.consents().any(consent => binds(consent, clause, treaty, treaty.start))
  })

  // A start passes without a word just when some states are bound then, and they meet the clause.
  claim (result is none)
    == (parties.size > 0 and every condition in clause.conditions {
      is_satisfied(condition, register.states, parties)
    })

  claim (result is some(:nobody_bound)) == parties.is_empty()
  claim if result is some(:falls_short(missing)) {
    missing.map(it => it.condition)
      == clause.conditions.filter(it => not is_satisfied(it, register.states, parties))
  }

  bound = register.states.filter(state => {
    terms_of(state.history, clause, treaty).any(term => term.span.covers(treaty.start))
  })

  if bound.is_empty() { return :nobody_bound }
  missing = shortfalls(clause, register.states, bound)
  if missing.is_empty() { none } else { :falls_short(missing) }
}

// Returns the worst warnings that any day could have, each with its start date. Working out every
// day's own would be too slow, so these go by the states that stay all through each wait.
pub fn worst_warnings(
  clause: Clause,
  register: Register,
  lost: [Loss],
  treaty: Commencement?,
) -> List<(Warning, Date)> {
  var waits = lost.map(loss => (loss.start, Span { from: loss.met_on, until: loss.day }))
  if treaty is some(found) {
    waits.push((found.start, Span { from: found.met_on, until: found.start.plus_days(1) }))
  }

  var worst = List<(Warning, Date)>()
  for (start, wait) in waits {
    staying = register.states.filter(state => {
      state.history.counts_on(wait.from)
        and not state.history.actions.any(it => it.kind == :withdrawal and wait.covers(it.day))
    })

    missing = shortfalls(clause, register.states, staying)
    if staying.is_empty() { worst.push((:nobody_bound, start)) }
    if not missing.is_empty() { worst.push((:falls_short(missing), start)) }
  }

  worst
}
