// Where the treaty and each state stand at the close of one day.
import time { Date }
import ./calendar { Day }
import ./clause { Clause, Opening, all_hold }
import ./commencement { Commencement, fixes_date, has_true_trigger, stands_in }
import ./condition { Condition, goes_by_weight, head_count, is_satisfied }
import ./losses { Loss, has_fixed_date, is_true_loss, loses_date, losses_of, runs_from }
import ./prospects { Prospect, next_opening_met, prospects_on }
import ./register { Register, State, is_as_of }
import ./route { Route, route_holds }
import ./terms { Term, binds, terms_of }
import ./warning { Warning, warning_of }

part proofs/position

pub table Status | label: Str {
  party          | "Bound"
  leaving        | "Bound, leaving"
  waiting        | "Awaiting its date"
  ratified       | "Ratified"
  withdrawn      | "Withdrawn"
  signatory      | "Signed only"
  outside        | "Not signed"
}

pub fn Status.is_bound(self) -> Bool { self is :party | :leaving }

pub data Standing { state: State, terms: List<Term>, status: Status }

// The verdict, the timeline and the table of dates all draw from this type.
pub type Position {
  pub readonly day: Date,
  pub readonly commencement: Commencement?,
  pub readonly warning: Warning?,
  pub readonly loss: Loss?,        // The latest, while no new date has been fixed.
  pub readonly awaited: Opening?,  // The next that would fix one, if nothing else happened.
  pub readonly standings: List<Standing>,
  pub readonly prospects: List<Prospect>,
}
  // No state has a date before the treaty's own, or any date while the treaty has none.
  claim every standing in @standings {
    every term in standing.terms { is_in_force(@commencement, term.span.from) }
  }
  // No state is called bound on a day when the treaty isn't in force.
  claim every standing in @standings {
    if standing.status.is_bound() { is_in_force(@commencement, @day) }
  }

pub fn is_in_force(commencement: Commencement?, day: Date) -> Bool {
  commencement is some(found) and found.start <= day
}

// Actions after `day` are left out, and an opening after it fixes nothing yet. So this is what the
// secretariat could have said at the time.
pub fn Position.new(clause: Clause, register: Register, day: Date) -> Position {
  // It has just what the rules give for the register as it stood, so their claims hold of it.
  spec then = register.up_to(day)
  claim result.day == day
  claim result.commencement
    == if commencement.find(clause, then) is some(found) and found.met_on <= day {
      found
    } else {
      none
    }

  claim result.warning
    == if result.commencement is some(found) { warning_of(clause, then, found) } else { none }
  claim result.standings.size == register.states.size
  claim every at, standing in result.standings {
    is_as_of(standing.state, register.states[at], day)
      and follows_from(standing, clause, result.commencement, day)
  }

  claim if result.commencement is none {
    result.prospects == prospects_on(clause, then, day)
      and result.awaited == next_opening_met(clause, then, day)
  } else {
    result.prospects.is_empty() and result.awaited is none
  }

  // The verdict is true of the whole register too, and doesn't rest on a later action.
  claim if result.commencement is some(found) {
    found.met_on <= day
      and all_hold(clause, register, found.met_on)
      and has_true_trigger(clause, register, found)
  }

  // It never says that the conditions aren't met while they hold, or once a date has been fixed.
  claim every from: Day {
    if (from == day and all_hold(clause, register, from))
        or (from <= day and fixes_date(clause, register, from)) {
      result.commencement is some(found) and found.met_on <= from
    }
  }

  // This is the start date that a loss speaks of, on the day and on its eve.
  claim runs_from(clause, register, result.commencement?.met_on, day)

  // With no start date, it has the latest loss up to this day, if there has been one.
  claim if result.loss is some(loss) {
    result.commencement is none and loss.day <= day and is_true_loss(clause, register, loss)
  }

  claim every past: Day {
    if result.commencement is none and past <= day and loses_date(clause, register, past) {
      result.loss is some(loss) and past <= loss.day
    }
  }

  known = register.up_to(day)
  prove every other: Date {
    if other <= day {
      all_hold(clause, known, other) == all_hold(clause, register, other)
    } else if all_hold(clause, register, day) {
      all_hold(clause, known, other)
    }
  } by {
    looking_back_keeps_the_count(clause, known, register, day, other)
  }

  prove every from: Day {
    has_fixed_date(clause, register, from, day) == (from <= day and fixes_date(clause, known, from))
  }

  commencement: Commencement? = if commencement.find(clause, known) is some(found)
      and found.met_on <= day {
    found
  } else {
    none
  }

  prove if commencement is some(found) { has_true_trigger(clause, register, found) } by {
    if commencement is some(found) {
      looking_back_keeps_the_trigger(clause, known, register, day, found)
    }
  }

  Position {
    day,
    commencement,
    warning: if commencement is some(found) { warning_of(clause, known, found) } else { none },
    loss: if commencement is none {
      losses_of(clause, register).last_where(it => it.day <= day)
    } else {
      none
    },
    awaited: if commencement is none { next_opening_met(clause, known, day) } else { none },
    standings: known.states.map(state => standing_of(state, clause, commencement, day)),
    prospects: if commencement is none { prospects_on(clause, known, day) } else { [] },
  }
}

// The state has the terms that its history gives it, and is called bound just when it's in one.
pub spec fn follows_from(
  standing: Standing,
  clause: Clause,
  commencement: Commencement?,
  day: Date,
) -> Bool {
  opaque
  history = standing.state.history
  found = commencement else return standing.terms.is_empty() and not standing.status.is_bound()
  standing.terms == terms_of(history, clause, found)
    and standing.status.is_bound() == history.consents().any(it => binds(it, clause, found, day))
}

fn standing_of(state: State, clause: Clause, commencement: Commencement?, day: Date) -> Standing {
  claim identical(result.state, state) and follows_from(result, clause, commencement, day)
  claim every term in result.terms { is_in_force(commencement, term.span.from) }
  claim if result.status.is_bound() { is_in_force(commencement, day) }

  // A signature alone never binds a state.
  claim if result.status.is_bound() { state.history.actions.any(it => it.kind == :ratification) }

  terms = if commencement is some(found) { terms_of(state.history, clause, found) } else { [] }
  Standing { state, status: status_of(state, terms, day), terms }
}

fn status_of(state: State, terms: [Term], day: Date) -> Status {
  claim result.is_bound() == terms.any(term => term.span.covers(day))

  if terms.first_where(term => term.span.covers(day)) is some(term) {
    return if term.span.until is none { :party } else { :leaving }
  }

  if terms.any(term => term.span.from > day) { return :waiting }
  if state.history.counts_on(day) { return :ratified }
  if state.history.first(:ratification) is not none { return :withdrawn }
  if state.history.first(:signature) is not none { :signatory } else { :outside }
}

// Returns the days on which something happens or is due to, in order.
pub fn Position.milestones(self, clause: Clause) -> List<Date> {
  var days = Set<Date>()
  for opening in clause.openings() { days.add(opening.day) }
  if @commencement is some(commencement) { days.add(commencement.start) }
  for standing in @standings {
    for action in standing.state.history.actions { days.add(action.day) }
    for term in standing.terms {
      days.add(term.span.from)
      if term.span.until is some(end) { days.add(end) }
    }
  }

  days.keys().sorted()
}
