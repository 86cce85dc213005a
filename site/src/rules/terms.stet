// The days on which a state is bound.
import time { Date }
import ./calendar { Day, Span, are_apart }
import ./clause { Clause, all_hold }
import ./commencement { Commencement }
import ./condition { Condition, goes_by_weight, head_count, is_satisfied }
import ./history { Action, Consent, History }
import ./register { Register, State }
import ./route { Route, route_holds }

part proofs/terms

pub type Basis =
  | original        // It had ratified by the day that the conditions were met.
  | latecomer       // It ratified later, and has a date of its own.
  | held_back       // It ratified later, but its own date would have come before the treaty's.
  | named           // It named its own date.
  | named_too_soon  // It named a day before the treaty's.

// One unbroken stretch as a party, and the ratification that began it.
pub data Term { ratified_on: Day, basis: Basis, span: Span }

// The date that the clause gives to a ratification.
pub spec fn due_date(ratification: Action, clause: Clause, commencement: Commencement) -> Date {
  if clause.allows_named_days and ratification.named_day is some(named) {
    return max(commencement.start, named)
  }

  if ratification.day <= commencement.met_on { return commencement.start }
  max(commencement.start, clause.latecomer_wait.after(ratification.day))
}

// A consent binds from its date until its notice runs out, unless it was withdrawn before that
// date, or by the close of the day that the date is reckoned from.
pub spec fn binds(consent: Consent, clause: Clause, commencement: Commencement, day: Date) -> Bool {
  opaque
  due = due_date(consent.ratification, clause, commencement)
  due <= day
    and if consent.withdrawal is some(ended) {
      ended.day >= due
        and ended.day > consent.ratification.day
        and ended.day > commencement.met_on
        and day < clause.withdrawal_notice.after(ended.day)
    }
}

// The term begins on exactly the date that its ratification is due, and gives the true reason.
pub spec fn begins_when_due(
  term: Term,
  given: Action,
  clause: Clause,
  commencement: Commencement,
) -> Bool {
  named: Day? = if clause.allows_named_days { given.named_day } else { none }
  term.ratified_on == given.day
    and term.span.from == due_date(given, clause, commencement)
    and match term.basis {
      :original => named is none and given.day <= commencement.met_on
      :latecomer => named is none
        and given.day > commencement.met_on
        and clause.latecomer_wait.after(given.day) >= commencement.start
      :held_back => named is none
        and given.day > commencement.met_on
        and clause.latecomer_wait.after(given.day) < commencement.start
      :named => named is some(day) and day >= commencement.start
      :named_too_soon => named is some(day) and day < commencement.start
    }
}

// Returns none if the state withdrew too soon ever to be bound.
pub fn term_of(consent: Consent, clause: Clause, commencement: Commencement) -> Term? {
  claim if consent.withdrawal is none { result is some(term) and term.span.until is none }

  // No state is bound before the treaty is in force, or before it has agreed to be.
  claim if result is some(term) {
    term.span.from >= commencement.start and term.span.from >= consent.ratification.day
  }

  claim if result is some(term) {
    begins_when_due(term, consent.ratification, clause, commencement)
  }

  claim if result is some(term) and consent.withdrawal is some(ended) {
    term.span.until == clause.withdrawal_notice.after(ended.day) and term.span.from <= ended.day
  }

  claim every day: Date {
    (result is some(term) and term.span.covers(day)) == binds(consent, clause, commencement, day)
  }

  ratified_on = consent.ratification.day
  (basis, from) = first_day_bound(consent.ratification, clause, commencement)
  withdrawal = consent.withdrawal else return Term { ratified_on, basis, span: Span { from } }

  // A ratification has to outlast the day that its date is reckoned from, even if there's no wait.
  if withdrawal.day < from or withdrawal.day <= max(ratified_on, commencement.met_on) {
    return none
  }

  until = clause.withdrawal_notice.after(withdrawal.day)
  if until == from { return none }
  Term { ratified_on, basis, span: Span { from, until } }
}

fn first_day_bound(
  ratification: Action,
  clause: Clause,
  commencement: Commencement,
) -> (Basis, Date) {
  claim result.1 == due_date(ratification, clause, commencement)

  if clause.day_named_by(ratification) is some(named) {
    return if named < commencement.start {
      (:named_too_soon, commencement.start)
    } else {
      (:named, named)
    }
  }

  if ratification.day <= commencement.met_on { return (:original, commencement.start) }
  own_date = clause.latecomer_wait.after(ratification.day)
  if own_date < commencement.start {
    (:held_back, commencement.start)
  } else {
    (:latecomer, own_date)
  }
}

pub fn terms_of(history: History, clause: Clause, commencement: Commencement) -> List<Term> {
  claim every term in result { term.span.from >= commencement.start }
  claim result.is_empty() or history.actions.any(action => action.kind == :ratification)

  claim every term in result {
    history.actions.any(
      it => it.kind == :ratification and begins_when_due(term, it, clause, commencement)
    )
  }

  // The state is bound on just the days that one of its consents binds it.
  claim every day: Date {
    result.any(term => term.span.covers(day))
      == history.consents().any(consent => binds(consent, clause, commencement, day))
  }

  // No term is empty, and a state is never bound on a day that it's said to be released.
  claim are_apart(result.map(term => term.span))

  // A state that has ratified and never withdrawn isn't left without a date, and is never released.
  claim if history.first(:ratification) is some(given) and history.first(:withdrawal) is none {
    result.size == 1
      and result[0].span.from == due_date(given, clause, commencement)
      and result[0].span.until is none
  }

  consents = history.consents()
  var terms = List<Term>()
  for at, consent in consents {
    invariant terms.size <= at and are_apart(terms.map(term => term.span))
    invariant if at == 1 and consents[0].withdrawal is none {
      terms.size == 1
        and terms[0].span.from == due_date(consents[0].ratification, clause, commencement)
        and terms[0].span.until is none
    }

    invariant every day: Date {
      terms.any(term => term.span.covers(day))
        == consents[..at].any(it => binds(it, clause, commencement, day))
    }

    invariant if terms.last() is some(last) {
      every later in consents[at..] { comes_before(last.span, later, clause) }
    }

    term = term_of(consent, clause, commencement) else continue
    prove every later in consents[at + 1..] { comes_before(term.span, later, clause) } by {
      notices_keep_order(term.span, consent, later, clause)
    }

    // Neither this term nor the last one joined to it is empty.
    prove term.span.covers(term.span.from)
    prove if terms.last() is some(last) { last.span.from <= term.span.from }

    // A state that's back before its notice has run out never stops being a party.
    if terms.last()?.span.until is some(end) and term.span.from <= end {
      terms[terms.size - 1].span.until = term.span.until
    } else {
      terms.push(term)
    }
  }

  terms
}

// Naming a day, or changing one, moves neither the triggering day nor the start date. A state whose
// own actions are as they were is bound on the same days.
pub proof fn naming_moves_no_other_date(clause: Clause, one: Register, other: Register) {
  require differ_only_in_named_days(one.states, other.states)

  claim if commencement.find(clause, one) returns before
      and commencement.find(clause, other) returns after {
    before?.met_on == after?.met_on and before?.start == after?.start
  }

  claim if commencement.find(clause, one) returns some(before)
      and commencement.find(clause, other) returns some(after) {
    every consent: Consent {
      every day: Date {
        binds(consent, clause, before, day) == binds(consent, clause, after, day)
      }
    }
  }

  prove every day: Date { all_hold(clause, one, day) == all_hold(clause, other, day) } by {
    naming_keeps_the_count(clause, one, other, day)
  }
}

spec fn differ_only_in_named_days(states: [State], others: [State]) -> Bool {
  states.size == others.size and every at, state in states {
    (actions, twins) = (state.history.actions, others[at].history.actions)
    state.id == others[at].id
      and state.profile == others[at].profile
      and actions.size == twins.size
      and every place, action in actions {
        action.id == twins[place].id
          and action.day == twins[place].day
          and action.kind == twins[place].kind
      }
  }
}

// While the clause doesn't allow named days, a ratification has the term that it would have with
// none.
pub proof fn named_days_can_be_ignored(
  consent: Consent,
  clause: Clause,
  commencement: Commencement,
) {
  require not clause.allows_named_days

  spec plain = Consent {
    ..consent,
    ratification: Action { ..consent.ratification, named_day: none },
  }

  claim term_of(consent, clause, commencement) == term_of(plain, clause, commencement)
}

// This is why joining a later consent's term onto the span neither adds a day nor loses one.
spec fn comes_before(span: Span, later: Consent, clause: Clause) -> Bool {
  span.from <= later.ratification.day
    and span.until is some(end)
    and if later.withdrawal is some(ended) { end <= clause.withdrawal_notice.after(ended.day) }
}

proof fn notices_keep_order(span: Span, consent: Consent, later: Consent, clause: Clause) {
  require consent.withdrawal is some(ended)
    and span.from <= ended.day <= later.ratification.day
    and span.until == clause.withdrawal_notice.after(ended.day)
  require if later.withdrawal is some(ended) { later.ratification.day <= ended.day }

  claim comes_before(span, later, clause)

  // The later notice runs out no sooner.
  if consent.withdrawal is some(first) and later.withdrawal is some(second) {
    calendar.periods_keep_order(clause.withdrawal_notice, first.day, second.day)
  }
}
