// What each line of the register did, if anything.
import time { Date }
import ./calendar { Day, eve_of }
import ./clause { Clause }
import ./commencement { Commencement }
import ./history { Action, Consent, History }
import ./losses { Loss, is_true_loss, loses_date, losses_of }
import ./register { Entry, Register }
import ./terms { binds, due_date, term_of, terms_of }

pub type Effect =
  | signature_only
  | already_counted
  | nothing_to_withdraw
  | counts
  | triggers(start: Date)
  | joins(from: Date)
  | keeps_bound(from: Date)
  | never_joins
  | takes_back
  | loses_start(start: Date)
  | leaves(until: Date)
  | stays_bound

pub data Line { entry: Entry, effect: Effect, named_day: Day? = none }

pub fn annotate(clause: Clause, register: Register) -> List<Line> {
  claim result.map(line => line.entry) == register.entries()
  claim every line in result {
    register.state(line.entry.state) is some(state)
      and is_borne_out(
        line.effect,
        line.entry.action,
        state.history,
        clause,
        commencement.find(clause, register),
      )
  }

  // Each withdrawal that takes something back tells of a date that's lost that day, and of no
  // other.
  claim every line in result {
    day = line.entry.action.day
    match line.effect {
      :takes_back => not loses_date(clause, register, day)
      :loses_start(start) => any met_on: Day {
        is_true_loss(clause, register, Loss { met_on, start, day })
      }
      else => true
    }
  }

  // A line tells of the day that its action names, unless that's ignored or the action is a repeat.
  claim every line in result {
    if clause.allows_named_days and line.effect != :already_counted {
      line.named_day == line.entry.action.named_day
    } else {
      line.named_day is none
    }
  }

  commencement = commencement.find(clause, register)
  lost = losses_of(clause, register)
  register.entries().map(entry => {
    state = register.state(entry.state) else panic("an entry comes from a state")
    effect = effect_of(entry.action, state.history, clause, commencement)
    if effect == :takes_back and lost.first_where(it => it.day == entry.action.day) is some(loss) {
      return Line { entry, effect: :loses_start(loss.start) }
    }

    if effect == :already_counted { return Line { entry, effect } }
    Line { entry, effect, named_day: clause.day_named_by(entry.action) }
  })
}

// What a line says is true of the count, the verdict and the state's terms.
pub spec fn is_borne_out(
  effect: Effect,
  action: Action,
  history: History,
  clause: Clause,
  commencement: Commencement?,
) -> Bool {
  opaque
  (kind, day) = (action.kind, action.day)
  notice_ends = clause.withdrawal_notice.after(day)
  match effect {
    :signature_only => kind == :signature
    :already_counted | :never_joins => kind == :ratification
    :nothing_to_withdraw | :takes_back | :loses_start(_) => kind == :withdrawal
    :counts => kind == :ratification and history.counts_on(day)
    :triggers(start) =>
      commencement is some(found) and found.trigger?.action == action and found.start == start
    :joins(from) => kind == :ratification
      and is_bound(history, clause, commencement, from)
      and commencement is some(found)
      and from == due_date(action, clause, found)
      and not is_bound(history, clause, commencement, eve_of(from))
    :keeps_bound(from) => kind == :ratification
      and commencement is some(found)
      and from == due_date(action, clause, found)
      and every between: Date {
        if day <= between <= from { is_bound(history, clause, commencement, between) }
      }
    :leaves(until) => kind == :withdrawal
      and until == notice_ends
      and not is_bound(history, clause, commencement, until)
    :stays_bound => kind == :withdrawal and is_bound(history, clause, commencement, notice_ends)
  }
}

spec fn is_bound(history: History, clause: Clause, commencement: Commencement?, day: Date) -> Bool {
  commencement is some(found)
    and history.consents().any(consent => binds(consent, clause, found, day))
}

fn effect_of(
  action: Action,
  history: History,
  clause: Clause,
  commencement: Commencement?,
) -> Effect {
  claim is_borne_out(result, action, history, clause, commencement)
    and result is not :loses_start(_)

  consent =
    history.consents().first_where(it => it.ratification == action or it.withdrawal == action)
  match (action.kind, consent) {
    (:signature, _) => :signature_only
    (:ratification, none) => :already_counted
    (:withdrawal, none) => :nothing_to_withdraw
    (:ratification, some(given)) => effect_of_giving(given, history, clause, commencement)
    (:withdrawal, some(ended)) => effect_of_ending(ended, history, clause, commencement)
  }
}

fn effect_of_giving(
  consent: Consent,
  history: History,
  clause: Clause,
  commencement: Commencement?,
) -> Effect {
  proved require history.consents().has(consent)

  claim is_borne_out(result, consent.ratification, history, clause, commencement)
  claim if result is :joins(from) | :keeps_bound(from) {
    commencement is some(known) and from >= known.start
  }

  if consent.withdrawal?.day == consent.ratification.day { return :never_joins }
  found = commencement else return :counts
  if found.trigger?.action == consent.ratification { return :triggers(found.start) }
  if consent.ratification.day <= found.met_on { return :counts }
  from = term_of(consent, clause, found)?.span.from else return :never_joins
  if is_in_time(consent, from, history, clause, found) { :keeps_bound(from) } else { :joins(from) }
}

// Whether a consent takes effect, on `from`, by the day that an earlier one's notice runs out.
fn is_in_time(
  consent: Consent,
  from: Date,
  history: History,
  clause: Clause,
  commencement: Commencement,
) -> Bool {
  proved require history.consents().has(consent)
  proved require from == due_date(consent.ratification, clause, commencement)
  proved require if consent.withdrawal is some(ended) { from <= ended.day }

  claim if result {
    every day: Date {
      if consent.ratification.day <= day < from { is_bound(history, clause, commencement, day) }
    }
  } else {
    not is_bound(history, clause, commencement, eve_of(from))
  }

  ratified_on = consent.ratification.day

  // Only a consent that had been withdrawn by then can bind the state any sooner.
  prove every other in history.consents() {
    from <= due_date(other.ratification, clause, commencement)
      or (other.withdrawal is some(ended) and ended.day <= ratified_on)
  }

  history.consents().any(earlier => {
    earlier.withdrawal is some(ended)
      and ended.day <= ratified_on
      and term_of(earlier, clause, commencement)?.span.until is some(released)
      and from <= released
  })
}

fn effect_of_ending(
  consent: Consent,
  history: History,
  clause: Clause,
  commencement: Commencement?,
) -> Effect {
  found = commencement else return :takes_back
  until = term_of(consent, clause, found)?.span.until else return :takes_back
  is_back_in_time = terms_of(history, clause, found).any(term => term.span.covers(until))
  if is_back_in_time { :stays_bound } else { :leaves(until) }
}
