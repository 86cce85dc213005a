// The conditions that a clause can set, and how near some states come to meeting one.
import json { Json }
import ./register { State, StateId }

pub type Count = Int where 1 <= it <= 999, "Enter a number from 1 to 999."
pub type Percent = Int where 1 <= it <= 100, "Enter a number from 1 to 100."

pub table Fraction | label: Str       | parts: Percent | whole: Percent {
  quarter          | "one quarter"    | 1              | 4
  third            | "one third"      | 1              | 3
  half             | "half"           | 1              | 2
  two_thirds       | "two thirds"     | 2              | 3
  three_quarters   | "three quarters" | 3              | 4
}

pub Fraction is Json

pub type Share = fraction(Fraction) | percent(Percent)

pub Share is Json

// A share stays a ratio of whole numbers, so that two thirds is exact.
pub fn Share.ratio(self) -> (Percent, Percent) {
  match self {
    :fraction(fraction) => (fraction.parts, fraction.whole)
    :percent(percent) => (percent, 100)
  }
}

pub type Comparison = at_least | more_than
pub Comparison is Json

pub type Condition =
  | states(Count)
  | some_of_group(Count, Text)
  | all_of_group(Text)
  | population(Comparison, Share)
  | named_state(StateId)

pub Condition is Json

// Both figures are numbers of states, or of people for a condition about population.
pub data Progress { have: Int, need: Int }

pub fn Progress.is_met(self) -> Bool { @have >= @need }

// Returns what the state adds to this condition, if it counts.
pub fn Condition.weight(self, state: State) -> Int {
  match self {
    :states(_) => 1
    :some_of_group(_, group) | :all_of_group(group) => if state.is_in(group) { 1 } else { 0 }
    :population(_, _) => state.profile.population
    :named_state(id) => if state.id == id { 1 } else { 0 }
  }
}

pub fn Condition.progress(self, region: [State], counted: [State]) -> Progress {
  claim result.is_met() == is_satisfied(self, region, counted)
  claim result.have == counted.sum(state => @weight(state))

  match self {
    :states(count) => Progress { have: counted.size, need: count }
    :some_of_group(count, group) => Progress { have: members(counted, group), need: count }
    // A group with no members is a slip in the drafting, which mustn't bring a treaty into force.
    :all_of_group(group) => Progress {
      have: members(counted, group),
      need: max(members(region, group), 1),
    }
    :population(comparison, share) => Progress {
      have: people(counted),
      need: people_needed(comparison, share, people(region)),
    }
    :named_state(id) => Progress { have: counted.count(state => state.id == id), need: 1 }
  }
}

fn members(states: [State], group: Str) -> Int { states.count(state => state.is_in(group)) }

pub fn people(states: [State]) -> Int { states.sum(state => state.profile.population) }

fn people_needed(comparison: Comparison, share: Share, total: Int) -> Int {
  (parts, whole) = share.ratio()
  match comparison {
    :at_least => (total * parts).ceil_div(whole)
    :more_than => (total * parts).floor_div(whole) + 1
  }
}

// What each condition means, with nothing rounded.
pub spec fn is_satisfied(condition: Condition, region: [State], counted: [State]) -> Bool {
  match condition {
    :states(count) => counted.size >= count
    :some_of_group(count, group) => counted.count(state => state.is_in(group)) >= count
    :all_of_group(group) => {
      ratified = counted.count(state => state.is_in(group))
      ratified > 0 and ratified >= region.count(state => state.is_in(group))
    }
    :population(comparison, share) => {
      (parts, whole) = share.ratio()
      ratified = counted.sum(state => state.profile.population) * whole
      threshold = region.sum(state => state.profile.population) * parts
      if comparison == :at_least { ratified >= threshold } else { ratified > threshold }
    }
    :named_state(id) => counted.any(state => state.id == id)
  }
}

// Only the states' total weight matters, so their order doesn't, and one more does no harm.
pub proof fn goes_by_weight(condition: Condition, region: [State], counted: [State]) {
  claim is_satisfied(condition, region, counted)
    == (counted.sum(it => condition.weight(it))
      >= weight_needed(condition, region.sum(it => condition.weight(it))))

  weights_add_up(condition, region)
}

pub spec fn weight_needed(condition: Condition, total: Int) -> Int {
  opaque
  match condition {
    :states(count) | :some_of_group(count, _) => count
    :all_of_group(_) => max(total, 1)
    :population(comparison, share) => {
      (parts, whole) = share.ratio()
      (total * parts - Int(comparison == :at_least)).floor_div(whole) + 1
    }
    :named_state(_) => 1
  }
}

proof fn weights_add_up(condition: Condition, states: [State]) {
  claim states.sum(it => condition.weight(it)) == match condition {
    :states(_) => states.size
    :some_of_group(_, group) | :all_of_group(group) => states.count(state => state.is_in(group))
    :population(_, _) => states.sum(state => state.profile.population)
    :named_state(id) => states.count(state => state.id == id)
  }
}
