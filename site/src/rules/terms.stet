// The days on which a state is bound.
import time { Date }
import ./calendar { Day, Span }
import ./clause { Clause }
import ./commencement { Commencement }
import ./history { Consent, History }

pub type Basis =
  | original   // It had ratified by the day that the conditions were met.
  | latecomer  // It ratified later, and has a date of its own.
  | held_back  // It ratified later, but its own date would have come before the treaty's.

// One unbroken stretch as a party, and the ratification that began it.
pub data Term { ratified_on: Day, basis: Basis, span: Span }

// Returns none if the state withdrew too soon ever to be bound.
pub fn term_of(consent: Consent, clause: Clause, treaty: Commencement) -> Term? {
  claim if consent.withdrawal is none { result is some(term) and term.span.until is none }

  // No state is bound before the treaty is in force, or before it has agreed to be.
  claim if result is some(term) {
    term.span.from >= treaty.start and term.span.from >= consent.ratification.day
  }

  ratified_on = consent.ratification.day
  (basis, from) = first_day_bound(ratified_on, clause, treaty)
  withdrawal = consent.withdrawal else return Term { ratified_on, basis, span: Span { from } }

  // A ratification has to outlast the day that its date is reckoned from, even if there's no wait.
  if withdrawal.day < from or withdrawal.day <= max(ratified_on, treaty.met_on) { return none }
  until = clause.withdrawal_notice.after(withdrawal.day)
  if until == from { return none }
  Term { ratified_on, basis, span: Span { from, until } }
}

fn first_day_bound(ratified_on: Day, clause: Clause, treaty: Commencement) -> (Basis, Date) {
  claim if ratified_on <= treaty.met_on {
    result.1 == treaty.start
  } else {
    result.1 == max(treaty.start, clause.latecomer_wait.after(ratified_on))
  }

  if ratified_on <= treaty.met_on { return (:original, treaty.start) }
  own_date = clause.latecomer_wait.after(ratified_on)
  if own_date < treaty.start { (:held_back, treaty.start) } else { (:latecomer, own_date) }
}

pub fn terms_of(history: History, clause: Clause, treaty: Commencement) -> List<Term> {
  claim every term in result { term.span.from >= treaty.start }
  claim result.is_empty() or history.actions.any(action => action.kind == :ratification)

  var terms = List<Term>()
  for consent in history.consents() {
    term = term_of(consent, clause, treaty) else continue

    // A state that's back before its notice has run out never stops being a party.
    if terms.last()?.span.until is some(end) and term.span.from <= end {
      terms[terms.size - 1].span.until = term.span.until
    } else {
      terms.push(term)
    }
  }

  terms
}
