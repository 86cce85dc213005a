// A treaty in a file. That may have been edited by hand, so it's held to the rules of the forms.
import json
import ./spelling
import ./treaty { Treaty }

pub type Flaw =
  | malformed(Text)
  | state_twice(Text)
  | group_twice(Text, Text)
  | measure_twice(Text)
  | unlisted_state
  | unlisted_measure(Text)
  | id_too_large

// Many programs that edit JSON would round a larger id, and new ids are counted on from the
// highest.
const largest_id = 1 << 53

pub fn text_of(treaty: Treaty) -> Text { json.pretty(json.encode(treaty)) }

pub fn parse(text: Str) -> Treaty {
  claim if succeeds { is_sound(result) }

  // A misspelt field would otherwise be skipped, and take its default.
  found = json.decode_strict<Treaty>(text) catch error { fail Flaw.malformed("{error}") }
  if flaw_in(found) is some(flaw) { fail flaw }
  found
}

fn flaw_in(treaty: Treaty) -> Flaw? {
  claim (result is none) == is_sound(treaty)

  names = treaty.register.states.map(state => state.profile.name)
  if find_twins(names) is some((name, _)) { return :state_twice(name) }
  if find_twins(treaty.groups()) is some((one, other)) { return :group_twice(one, other) }
  if find_twins(treaty.quantities()) is some((name, _)) { return :measure_twice(name) }
  for condition in treaty.clause.all_conditions() {
    if condition is :named_state(id) and treaty.register.state(id) is none {
      return :unlisted_state
    }
  }

  if find_unlisted_measure(treaty) is some(name) { return :unlisted_measure(name) }
  if treaty.register.next_id > largest_id { :id_too_large } else { none }
}

fn find_unlisted_measure(treaty: Treaty) -> Text? {
  claim (result is none) == lists_its_measures(treaty)

  for condition in treaty.clause.all_conditions() {
    if condition.measure() is some(name) and not is_listed(name, treaty) { return name }
  }

  for state in treaty.register.states {
    for name, _ in state.profile.figures {
      if not is_listed(name, treaty) { return name }
    }
  }

  none
}

fn is_listed(name: Str, treaty: Treaty) -> Bool { treaty.measures.any(measure => measure == name) }

fn find_twins(names: [Text]) -> (Text, Text)? {
  claim (result is none) == are_distinct(names)

  keys = names.map(name => spelling.key_of(name))
  for later, name_key in keys {
    if keys[..later].find(name_key) is some(earlier) { return (names[earlier], names[later]) }
  }

  none
}

spec fn is_sound(treaty: Treaty) -> Bool {
  states = treaty.register.states
  are_distinct(states.map(state => state.profile.name))
    and are_distinct(treaty.groups())
    and (every condition in treaty.clause.all_conditions() {
      if condition is :named_state(id) {
        any state in states { state.id == id }
      }
    })
    and are_distinct(treaty.quantities())
    and lists_its_measures(treaty)
    and treaty.register.next_id <= largest_id
}

spec fn lists_its_measures(treaty: Treaty) -> Bool {
  opaque
  (every condition in treaty.clause.all_conditions() {
    if condition.measure() is some(name) { is_listed(name, treaty) }
  })
    and every state in treaty.register.states {
      every name, _ in state.profile.figures { is_listed(name, treaty) }
    }
}

spec fn are_distinct(names: [Text]) -> Bool {
  every later in 0..names.size {
    every earlier in 0..later {
      spelling.key_of(names[earlier]) != spelling.key_of(names[later])
    }
  }
}
