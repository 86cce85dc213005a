// What each line of the register did, if anything.
import time { Date }
import ./clause { Clause }
import ./commencement { Commencement }
import ./history { Action, Consent, History }
import ./register { Entry, Register }
import ./terms { term_of, terms_of }

pub type Effect =
  | signature_only
  | already_counted
  | nothing_to_withdraw
  | counts
  | triggers(start: Date)
  | joins(from: Date)
  | never_joins
  | takes_back
  | leaves(until: Date)
  | stays_bound

pub data Line { entry: Entry, effect: Effect }

pub fn annotate(clause: Clause, register: Register) -> List<Line> {
  treaty = commencement.find(clause, register)
  register.entries().map(entry => {
    state = register.state(entry.state) else panic("an entry comes from a state")
    Line { entry, effect: effect_of(entry.action, state.history, clause, treaty) }
  })
}

fn effect_of(action: Action, history: History, clause: Clause, treaty: Commencement?) -> Effect {
  consent =
    history.consents().first_where(it => it.ratification == action or it.withdrawal == action)
  match (action.kind, consent) {
    (:signature, _) => :signature_only
    (:ratification, none) => :already_counted
    (:withdrawal, none) => :nothing_to_withdraw
    (:ratification, some(given)) => effect_of_giving(given, clause, treaty)
    (:withdrawal, some(ended)) => effect_of_ending(ended, history, clause, treaty)
  }
}

fn effect_of_giving(consent: Consent, clause: Clause, treaty: Commencement?) -> Effect {
  claim if result is :joins(from) { treaty is some(known) and from >= known.start }

  if consent.withdrawal?.day == consent.ratification.day { return :never_joins }
  found = treaty else return :counts
  if consent.ratification == found.trigger.action { return :triggers(found.start) }
  if consent.ratification.day <= found.met_on { return :counts }
  term = term_of(consent, clause, found) else return :never_joins
  :joins(term.span.from)
}

fn effect_of_ending(
  consent: Consent,
  history: History,
  clause: Clause,
  treaty: Commencement?,
) -> Effect {
  found = treaty else return :takes_back
  until = term_of(consent, clause, found)?.span.until else return :takes_back
  is_back_in_time = terms_of(history, clause, found).any(term => term.span.covers(until))
  if is_back_in_time { :stays_bound } else { :leaves(until) }
}
