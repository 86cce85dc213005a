// What one state has done about the treaty, and whether that makes it count on a given day.
import json { Json }
import time { Date }
import ./calendar { Day, Span }

pub table Kind | label: Str {
  signature    | "Signature"
  ratification | "Ratification"
  withdrawal   | "Withdrawal"
}

pub Kind is Json

// `named_day` is the day from which the state says that it will be bound, if the clause lets it.
pub data Action is Json { key id: Int, day: Day, kind: Kind, named_day: Day? = none }
  where named_day is none or kind == :ratification, "must be a ratification to name a day",
    not (named_day is some(named) and named < day), "must not name a day before its own"

// Ids rise as actions are entered, so they give the order of those that share a day.
pub fn Action.order(self) -> (Day, Int) { (@day, @id) }

pub type History { pub readonly actions: List<Action> }
  claim every later in 0..@actions.size {
    every earlier in 0..later { @actions[earlier].day <= @actions[later].day }
  }

pub History is StandIn {
  fn stand_in(self) -> List<Action> { copy @actions }

  fn from_stand_in(take actions: List<Action>) -> History? {
    History { actions: actions.sorted_by(action => action.order()) }
  }
}

pub fn History.new() -> History { History { actions: [] } }

pub fn History.add(edit self, action: Action) {
  claim is_permutation(@actions, old @actions + [action])

  @actions.push(action)
  @actions.sort_by(it => it.order())
}

pub fn History.remove(edit self, id: Int) {
  claim @actions == (old @actions).filter(action => action.id != id)

  @actions.retain(action => action.id != id)
}

pub fn History.up_to(self, day: Date) -> History {
  claim result.actions == @actions.filter(action => action.day <= day)
  claim every other: Date { result.counts_on(other) == @counts_on(min(other, day)) }

  prove every other: Date {
    stands_after(@actions.filter(action => action.day <= day), other)
      == stands_after(@actions, min(other, day))
  } by {
    later_actions_are_ignored(@actions, day, other)
  }

  History { actions: @actions.filter(action => action.day <= day) }
}

pub fn History.first(self, kind: Kind) -> Action? {
  @actions.first_where(action => action.kind == kind)
}

// Whether the state counts toward the conditions at the close of the day.
pub fn History.counts_on(self, day: Date) -> Bool {
  // It counts just when it has ratified by then, and hasn't withdrawn since.
  claim result == (any at, action in @actions {
    action.kind == :ratification and action.day <= day and every later in at + 1..@actions.size {
      @actions[later].kind != :withdrawal or @actions[later].day > day
    }
  })

  // A signature alone never counts.
  claim if @actions.all(action => action.kind == :signature) { not result }

  latest = @actions.last_where(action => action.kind != :signature and action.day <= day)
  latest is some(action) and action.kind == :ratification
}

// A ratification that made a state count, with the withdrawal that ended that.
pub data Consent { ratification: Action, withdrawal: Action? = none }

// Leaves out the signatures, repeated ratifications, and withdrawals with nothing to withdraw.
pub fn History.consents(self) -> List<Consent> {
  claim every consent in result {
    consent.ratification.kind == :ratification and @actions.has(consent.ratification)
  }

  claim every consent in result {
    if consent.withdrawal is some(ended) {
      ended.kind == :withdrawal and @actions.has(ended) and ended.day >= consent.ratification.day
    }
  }

  // Between them, they cover just the days on which the state counts.
  claim every day: Date {
    result.any(consent => consent.span().covers(day)) == @counts_on(day)
  }

  claim are_in_turn(result)

  // A repeat never takes the place of the first ratification.
  claim result.first()?.ratification == @first(:ratification)

  var consents = List<Consent>(), standing: Action? = none
  for at, action in @actions {
    invariant every consent in consents {
      consent.withdrawal is some(ended)
        and at > 0
        and ended.day <= @actions[at - 1].day
        and (if standing is some(given) { ended.day <= given.day })
    }

    invariant @actions[..at].first_where(it => it.kind == :ratification)
      == if consents.is_empty() { standing } else { some(consents[0].ratification) }

    invariant if standing is some(given) { at > 0 and given.day <= @actions[at - 1].day }
    invariant every day: Date {
      stands_after(@actions[..at], day)
        == (consents.any(consent => consent.span().covers(day))
          or (standing is some(given) and given.day <= day))
    }

    if action.kind == :ratification and standing is none { standing = action }
    if action.kind == :withdrawal and standing.take() is some(ratification) {
      consents.push(Consent { ratification, withdrawal: action })
    }
  }

  prove every day: Date { stands_after(@actions, day) == @counts_on(day) }
  if standing is some(ratification) { consents.push(Consent { ratification }) }
  consents
}

// Each has ended by the day that the next is given.
pub spec fn are_in_turn(consents: [Consent]) -> Bool {
  every later in 0..consents.size {
    every earlier in 0..later {
      consents[earlier].withdrawal is some(ended) and ended.day <= consents[later].ratification.day
    }
  }
}

// This is `counts_on`, taken an action at a time.
spec fn stands_after(actions: [Action], day: Date) -> Bool {
  claim result
    == (actions.last_where(action => action.kind != :signature and action.day <= day)
        is some(latest)
      and latest.kind == :ratification)

  last = actions.last() else return false
  if last.kind != :signature and last.day <= day { return last.kind == :ratification }
  stands_after(actions[..actions.size - 1], day)
}

proof fn later_actions_are_ignored(actions: [Action], cut: Date, day: Date) {
  claim stands_after(actions.filter(action => action.day <= cut), day)
    == stands_after(actions, min(day, cut))

  if actions.size > 0 {
    later_actions_are_ignored(actions[..actions.size - 1], cut, day)
  }
}

pub fn Consent.span(self) -> Span { Span { from: @ratification.day, until: @withdrawal?.day } }

// Returns the consent that stands at the close of the day.
pub fn History.consent_on(self, day: Date) -> Consent? {
  claim (result is not none) == @counts_on(day)
  claim if result is some(consent) { @has_stood(consent.ratification, day) }

  @consents().first_where(consent => consent.span().covers(day))
}

// The action is a ratification of this state's, which has counted from then until `day`.
pub spec fn History.has_stood(self, action: Action, day: Date) -> Bool {
  action.kind == :ratification
    and @actions.has(action)
    and action.day <= day
    and every between: Date {
      if action.day <= between <= day { @counts_on(between) }
    }
}
