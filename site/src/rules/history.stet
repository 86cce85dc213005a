// What one state has done about the treaty, and whether that makes it count on a given day.
import json { Json }
import time { Date }
import ./calendar { Day, Span }

pub table Kind | label: Str {
  signature    | "Signature"
  ratification | "Ratification"
  withdrawal   | "Withdrawal"
}

pub Kind is Json

pub data Action is Json { key id: Int, day: Day, kind: Kind }

// Ids rise as actions are entered, so they give the order of those that share a day.
pub fn Action.order(self) -> (Day, Int) { (@day, @id) }

pub type History { pub readonly actions: List<Action> }
  claim every later in 0..@actions.size {
    every earlier in 0..later { @actions[earlier].day <= @actions[later].day }
  }

pub History is StandIn {
  fn stand_in(self) -> List<Action> { copy @actions }

  fn from_stand_in(take actions: List<Action>) -> History? {
    History { actions: actions.sorted_by(action => action.order()) }
  }
}

pub fn History.new() -> History { History { actions: [] } }

pub fn History.add(edit self, action: Action) {
  claim is_permutation(@actions, old @actions + [action])

  @actions.push(action)
  @actions.sort_by(it => it.order())
}

pub fn History.remove(edit self, id: Int) {
  claim @actions == (old @actions).filter(action => action.id != id)

  @actions.retain(action => action.id != id)
}

pub fn History.up_to(self, day: Date) -> History {
  History { actions: @actions.filter(action => action.day <= day) }
}

pub fn History.first(self, kind: Kind) -> Action? {
  @actions.first_where(action => action.kind == kind)
}

// Whether the state counts toward the conditions at the close of the day.
pub fn History.counts_on(self, day: Date) -> Bool {
  // It counts just when it has ratified by then, and hasn't withdrawn since.
  claim result == (any at, action in @actions {
    action.kind == :ratification and action.day <= day and every later in at + 1..@actions.size {
      @actions[later].kind != :withdrawal or @actions[later].day > day
    }
  })

  // A signature alone never counts.
  claim if @actions.all(action => action.kind == :signature) { not result }

  latest = @actions.last_where(action => action.kind != :signature and action.day <= day)
  latest is some(action) and action.kind == :ratification
}

// A ratification that made a state count, with the withdrawal that ended that.
pub data Consent { ratification: Action, withdrawal: Action? = none }

// Leaves out the signatures, repeated ratifications, and withdrawals with nothing to withdraw.
pub fn History.consents(self) -> List<Consent> {
  claim every consent in result {
    consent.ratification.kind == :ratification and @actions.has(consent.ratification)
  }

  var consents = List<Consent>(), standing: Action? = none
  for action in @actions {
    if action.kind == :ratification and standing is none { standing = action }
    if action.kind == :withdrawal and standing.take() is some(ratification) {
      consents.push(Consent { ratification, withdrawal: action })
    }
  }

  if standing is some(ratification) { consents.push(Consent { ratification }) }
  consents
}

pub fn Consent.span(self) -> Span { Span { from: @ratification.day, until: @withdrawal?.day } }

// Returns the consent that stands at the close of the day.
pub fn History.consent_on(self, day: Date) -> Consent? {
  @consents().first_where(consent => consent.span().covers(day))
}
