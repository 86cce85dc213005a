// The conditions that a clause can set, and how near some states come to meeting one.
import json { Json }
import time { Date }
import ./register { Figure, Name, State, StateId }

pub type Count = Int where 1 <= it <= 999, "Enter a number from 1 to 999."
pub type Percent = Int where 1 <= it <= 100, "Enter a number from 1 to 100."

pub table Fraction | label: Str       | parts: Percent | whole: Percent {
  quarter          | "one quarter"    | 1              | 4
  third            | "one third"      | 1              | 3
  half             | "half"           | 1              | 2
  two_thirds       | "two thirds"     | 2              | 3
  three_quarters   | "three quarters" | 3              | 4
}

pub Fraction is Json

pub type Share = fraction(Fraction) | percent(Percent)

pub Share is Json

// A share stays a ratio of whole numbers, so that two thirds is exact.
pub fn Share.ratio(self) -> (Percent, Percent) {
  match self {
    :fraction(fraction) => (fraction.parts, fraction.whole)
    :percent(percent) => (percent, 100)
  }
}

pub type Comparison = at_least | more_than
pub Comparison is Json

// With no measure it's a share of the population, and with no group, of the whole region's.
pub data Portion is Json {
  comparison: Comparison,
  share: Share,
  measure: Name? = none,
  group: Name? = none,
}

// A condition as it's saved. That has two shapes for a share, since one of the region's population
// is saved as `:population`. So make a share by `Portion.condition`, and read it by `requirement`.
pub type Condition =
  | states(Count)
  | some_of_group(Count, Text)
  | all_of_group(Text)
  | population(Comparison, Share)
  | named_state(StateId)
  | portion(Portion)

pub Condition is Json

// What a condition asks for, with every share in one shape.
pub type Requirement =
  | states(Count)
  | some_of_group(Count, Text)
  | all_of_group(Text)
  | named_state(StateId)
  | portion(Portion)

pub fn Condition.requirement(self) -> Requirement {
  match self {
    :states(count) => :states(count)
    :some_of_group(count, group) => :some_of_group(count, group)
    :all_of_group(group) => :all_of_group(group)
    :named_state(id) => :named_state(id)
    :population(comparison, share) => :portion(Portion { comparison, share })
    :portion(portion) => :portion(portion)
  }
}

pub fn Portion.condition(self) -> Condition {
  claim result.requirement() == :portion(self)

  if @measure is none and @group is none {
    :population(@comparison, @share)
  } else {
    :portion(self)
  }
}

pub fn Condition.group(self) -> Text? {
  match @requirement() {
    :some_of_group(_, group) | :all_of_group(group) => group
    :portion(portion) => try portion.group
    else => none
  }
}

pub fn Condition.measure(self) -> Text? {
  if @requirement() is :portion(portion) { try portion.measure } else { none }
}

pub fn Condition.rename_measure(edit self, from: Str, to: Name) {
  if @requirement() is :portion(portion) and portion.measure == from {
    self = Portion { ..portion, measure: to }.condition()
  }
}

fn Portion.takes_in(self, state: State) -> Bool {
  if @group is some(group) { state.is_in(group) } else { true }
}

fn Portion.weight(self, state: State) -> Figure {
  // A state outside the group adds nothing, to the ratifiers or to the total, and nor does a blank.
  claim result
    == if @group is some(group) and not state.profile.groups.has(group) {
      0
    } else if @measure is some(measure) {
      state.profile.figures.get(measure) else 0
    } else {
      state.profile.population
    }

  if not @takes_in(state) { return 0 }
  measure = @measure else return state.profile.population
  state.profile.figures.get(measure) else 0
}

// Returns how many of the figures that make up this condition's total are blank.
pub fn Condition.blanks(self, region: [State]) -> Int {
  :portion(portion) = @requirement() else return 0
  measure = portion.measure else return 0
  region.count(state => portion.takes_in(state) and not state.profile.figures.has(measure))
}

// Both figures are numbers of states, or for a share, amounts of what it's a share of.
pub data Progress { have: Int, need: Int }

pub fn Progress.is_met(self) -> Bool { @have >= @need }

// Returns what the state adds to this condition, if it counts.
pub fn Condition.weight(self, state: State) -> Int {
  match @requirement() {
    :states(_) => 1
    :some_of_group(_, group) | :all_of_group(group) => if state.is_in(group) { 1 } else { 0 }
    :named_state(id) => if state.id == id { 1 } else { 0 }
    :portion(portion) => portion.weight(state)
  }
}

pub fn Condition.progress(self, region: [State], counted: [State]) -> Progress {
  claim result.is_met() == is_satisfied(self, region, counted)
  claim result.have == counted.sum(state => @weight(state))

  match @requirement() {
    :states(count) => Progress { have: counted.size, need: count }
    :some_of_group(count, group) => Progress { have: members(counted, group), need: count }
    // A group with no members is a slip in the drafting, which mustn't bring a treaty into force.
    :all_of_group(group) => Progress {
      have: members(counted, group),
      need: max(members(region, group), 1),
    }
    :named_state(id) => Progress { have: counted.count(state => state.id == id), need: 1 }
    :portion(portion) => Progress {
      have: amount(counted, portion),
      need: amount_needed(portion.comparison, portion.share, amount(region, portion)),
    }
  }
}

fn members(states: [State], group: Str) -> Int { states.count(state => state.is_in(group)) }

fn amount(states: [State], portion: Portion) -> Int {
  claim result == states.sum(state => portion.weight(state))

  // This is summed for every day of the register, so the usual share skips the tests in `weight`.
  if portion.measure is none and portion.group is none {
    return states.sum(state => state.profile.population)
  }

  states.sum(state => portion.weight(state))
}

// At least 1 is needed, so that a share of a total of 0 is never met.
fn amount_needed(comparison: Comparison, share: Share, total: Int) -> Int {
  (parts, whole) = share.ratio()
  match comparison {
    :at_least => max((total * parts).ceil_div(whole), 1)
    :more_than => (total * parts).floor_div(whole) + 1
  }
}

// What each condition means, with nothing rounded. This reads the saved shapes for itself, so that
// a slip in `requirement` would break a proof.
pub spec fn is_satisfied(condition: Condition, region: [State], counted: [State]) -> Bool {
  match condition {
    :states(count) => counted.size >= count
    :some_of_group(count, group) => counted.count(state => state.is_in(group)) >= count
    :all_of_group(group) => {
      ratified = counted.count(state => state.is_in(group))
      ratified > 0 and ratified >= region.count(state => state.is_in(group))
    }
    :population(comparison, share) => reaches(
      counted.sum(state => state.profile.population),
      comparison,
      share,
      region.sum(state => state.profile.population),
    )
    :named_state(id) => counted.any(state => state.id == id)
    :portion(portion) => reaches(
      counted.sum(state => portion.weight(state)),
      portion.comparison,
      portion.share,
      region.sum(state => portion.weight(state)),
    )
  }
}

spec fn reaches(ratified: Int, comparison: Comparison, share: Share, total: Int) -> Bool {
  (parts, whole) = share.ratio()
  ratified > 0
    and if comparison == :at_least {
      ratified * whole >= total * parts
    } else {
      ratified * whole > total * parts
    }
}

// A share of a total of 0 is never met, whichever states ratify.
pub proof fn share_of_nothing_is_never_met(portion: Portion, region: [State], day: Date) {
  require region.sum(state => portion.weight(state)) == 0

  claim not is_satisfied(:portion(portion), region, region.filter(it => it.history.counts_on(day)))
}

// Every state weighs 1 under this condition. So a lemma about weights, given this, says how many
// states count, which a proof needs because every route takes at least one.
pub const head_count = Condition.states(1)

// Only the states' total weight matters, so their order doesn't, and one more does no harm.
pub proof fn goes_by_weight(condition: Condition, region: [State], counted: [State]) {
  claim is_satisfied(condition, region, counted)
    == (counted.sum(it => condition.weight(it))
      >= weight_needed(condition, region.sum(it => condition.weight(it))))

  weights_add_up(condition, region)
}

pub spec fn weight_needed(condition: Condition, total: Int) -> Int {
  opaque
  match condition.requirement() {
    :states(count) | :some_of_group(count, _) => count
    :all_of_group(_) => max(total, 1)
    :named_state(_) => 1
    :portion(portion) => least_that_reaches(portion.comparison, portion.share, total)
  }
}

spec fn least_that_reaches(comparison: Comparison, share: Share, total: Int) -> Int {
  (parts, whole) = share.ratio()
  max((total * parts - Int(comparison == :at_least)).floor_div(whole) + 1, 1)
}

proof fn weights_add_up(condition: Condition, states: [State]) {
  claim states.sum(it => condition.weight(it)) == match condition.requirement() {
    :states(_) => states.size
    :some_of_group(_, group) | :all_of_group(group) => states.count(state => state.is_in(group))
    :named_state(id) => states.count(state => state.id == id)
    :portion(portion) => states.sum(state => portion.weight(state))
  }
}
