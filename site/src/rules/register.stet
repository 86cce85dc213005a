// The states of the region, each with the actions that are recorded for it.
import json { Json }
import time { Date }
import unicode
import ./calendar { Day }
import ./history { Action, History, Kind }
import ./spelling

part proofs/register

pub type StateId = distinct Int
pub StateId is Json

pub type Name = Text where not it.is_blank(), "Enter a name."
pub type Population = Int where 1 <= it <= 100_000_000_000, "Enter a number from 1 to 100 billion."

pub type Figure = Int
  where 0 <= it <= 100_000_000_000, "Enter a whole number from 0 to 100 billion."

pub data Profile is Json {
  name: Name,
  population: Population,
  groups: List<Text> = [],             // The classes that a clause can ask for, such as "coastal".
  figures: Map<Text, Figure> = Map(),  // By the measure's name. A blank is left out.
}

pub data State is Json { key id: StateId, profile: Profile, history: History }

// One line of the register.
pub data Entry { state: StateId, name: Text, action: Action }

pub data NameTaken { name: Text }

pub type Register { pub readonly states: List<State>, pub readonly next_id: Int }
  // No state is listed twice, whether by its id or under its name.
  claim every later in 0..@states.size {
    every earlier in 0..later { are_different(@states[earlier], @states[later]) }
  }
  claim every state in @states { Int(state.id) < @next_id }
  // No two actions share an id, now or later. A register in which they did couldn't be read back.
  claim every id: Int { times_used(id, @states) <= Int(id < @next_id) }

spec fn times_used(id: Int, states: [State]) -> Int {
  states.sum(state => state.history.actions.count(action => action.id == id))
}

// A register is saved as its states. That may be edited by hand, so it's checked as it's read.
pub Register is StandIn {
  fn stand_in(self) -> List<State> { copy @states }

  rejection = "must not list a state or an action twice"

  fn from_stand_in(take states: List<State>) -> Register? {
    names = states.map(state => unicode.name_key(state.profile.name))
    state_ids = states.map(state => Int(state.id))
    action_ids = states.flat_map(state => state.history.actions.map(action => action.id))
    if has_repeat(names) or has_repeat(state_ids) or has_repeat(action_ids) { return none }
    highest_id = max(state_ids.max() else 0, action_ids.max() else 0)
    prove every id: Int { times_used(id, states) <= Int(id <= highest_id) } by {
      uses_are_listed(id, states)
      listed_once(id, action_ids)
    }

    Register { states, next_id: try highest_id.checked_add(1) }
  }
}

fn has_repeat<T: Equal>(items: [T]) -> Bool {
  claim result == any later in 0..items.size {
    any earlier in 0..later { items[earlier] == items[later] }
  }

  for at, item in items {
    if items[..at].has(item) { return true }
  }

  false
}

pub fn are_different(a: State, b: State) -> Bool {
  a.id != b.id and unicode.name_key(a.profile.name) != unicode.name_key(b.profile.name)
}

pub fn Register.new() -> Register { Register { states: [], next_id: 1 } }

pub fn Register.state(self, id: StateId) -> read State? {
  @states.first_where(state => state.id == id)
}

// Returns the register as it stood at the close of the day.
pub fn Register.up_to(self, day: Date) -> Register {
  claim result.states.size == @states.size
  claim every at, state in @states { is_as_of(result.states[at], state, day) }

  states = @states.map(state => State { ..state, history: state.history.up_to(day) })
  prove every id: Int { times_used(id, states) <= times_used(id, @states) }

  Register { states, next_id: @next_id }
}

// `known` is the same state, with just its actions after `day` left out.
pub spec fn is_as_of(known: State, state: State, day: Date) -> Bool {
  known.id == state.id
    and known.profile == state.profile
    and known.history.actions == state.history.actions.filter(action => action.day <= day)
    and every other: Date {
      known.history.counts_on(other) == state.history.counts_on(min(other, day))
    }
}

// Returns the states that count toward the conditions at the close of the day.
pub fn Register.counted_on(self, day: Date) -> List<State> {
  claim identical(result, @states.filter(state => state.history.counts_on(day)))

  // No state is counted twice, however often it has ratified.
  claim every later in 0..result.size {
    every earlier in 0..later { are_different(result[earlier], result[later]) }
  }

  @states.filter(state => state.history.counts_on(day))
}

// Returns the same states in the order that they ratified, each with its ratification.
pub fn Register.roll_on(self, day: Date) -> List<(State, Action)> {
  claim is_permutation(result.map(line => line.0), @states.filter(it => it.history.counts_on(day)))
  claim every line in result { line.1.kind == :ratification }
  claim every line in result {
    @states.has(line.0) and line.0.history.has_stood(line.1, day)
  }

  claim every later in 0..result.size {
    every earlier in 0..later { result[earlier].1.order() <= result[later].1.order() }
  }

  roll = @counted_on(day).map(state => {
    consent = state.history.consent_on(day) else panic("a state that counts has ratified")
    (state, consent.ratification)
  })

  roll.sorted_by(((_, ratification)) => ratification.order())
}

// Returns the day of each action, in order.
pub fn Register.days(self) -> List<Day> {
  claim every state in @states {
    every action in state.history.actions { result.has(action.day) }
  }

  @states.flat_map(state => state.history.actions.map(action => action.day)).sorted()
}

pub fn State.is_in(self, group: Str) -> Bool { @profile.groups.has(group) }

pub fn State.entry(self, action: Action) -> Entry {
  Entry { state: @id, name: @profile.name, action }
}

// Returns every state's actions, in the order that they happened.
pub fn Register.entries(self) -> List<Entry> {
  all = @states.flat_map(state => state.history.actions.map(action => state.entry(action)))
  all.sorted_by(entry => entry.action.order())
}

// A state other than `except` has a name that a reader would take for this one.
spec fn is_taken(name: Str, states: [State], except: StateId?) -> Bool {
  any state in states {
    state.id != except and spelling.key_of(state.profile.name) == spelling.key_of(name)
  }
}

pub fn Register.add_state(edit self, profile: Profile) -> StateId {
  claim fails == is_taken(profile.name, old @states, except: none)

  @check_name_is_free(profile.name, except: none)
  id = StateId(@next_id)
  @next_id += 1
  @states.push(State { id, profile, history: History() })
  id
}

pub fn Register.amend_state(edit self, id: StateId, profile: Profile) {
  claim fails == is_taken(profile.name, old @states, except: id)

  @check_name_is_free(profile.name, except: id)
  at = @states.find_where(state => state.id == id) else panic("the state is listed")
  @states[at].profile = profile
}

fn Register.check_name_is_free(self, name: Str, except: StateId?) {
  wanted = spelling.key_of(name)
  for state in @states {
    if state.id != except and spelling.key_of(state.profile.name) == wanted {
      fail NameTaken { name: state.profile.name }
    }
  }
}

// Files each state's figure for a measure under another name, or with none, deletes it.
pub fn Register.move_figures(edit self, from: Str, to: Text?) {
  states =
    @states.map(state => State { ..state, profile: state.profile.with_figure_moved(from, to) })
  prove every id: Int { times_used(id, states) <= times_used(id, @states) }

  @states = states
}

fn Profile.with_figure_moved(self, from: Str, to: Text?) -> Profile {
  var figures = copy @figures
  if figures.swap_remove(from) is some(figure) and to is some(name) { figures[name] = figure }
  Profile { ..self, figures }
}

pub fn Register.remove_state(edit self, id: StateId) { @states.retain(state => state.id != id) }

// Returns the new action's id.
pub fn Register.record(
  edit self,
  state: StateId,
  kind: Kind,
  day: Day,
  named_day: Day? = none,
) -> ignorable Int {
  action = Action { id: @next_id, day, kind, named_day }
  @next_id += 1
  @file_under(state, action)
  action.id
}

// Replaces the action that has this one's id, which may have been another state's. Returns false if
// that action or the state has gone.
pub fn Register.amend_action(edit self, state: StateId, action: Action) -> ignorable Bool {
  claim result or identical(self, old self)

  if @state(state) is none or @place_of_action(action.id) is none { return false }
  @remove_action(action.id)
  @file_under(state, action)
  true
}

fn Register.file_under(edit self, id: StateId, action: Action) {
  proved require action.id < @next_id and times_used(action.id, @states) == 0

  at = @states.find_where(state => state.id == id) else panic("the state is listed")
  @states[at].history.add(action)
}

pub fn Register.remove_action(edit self, id: Int) {
  claim times_used(id, @states) == 0 and @next_id == old @next_id

  at = @place_of_action(id) else return
  @states[at].history.remove(id)
}

fn Register.place_of_action(self, id: Int) -> Size? {
  @states.find_where(state => state.history.actions.any(action => action.id == id))
}
