// A treaty in a file. That may have been edited by hand, so it's held to the rules of the forms.
import json
import ./spelling
import ./treaty { Treaty }

pub type Flaw =
  | malformed(Text)
  | state_twice(Text)
  | group_twice(Text, Text)
  | unlisted_state
  | id_too_large

// Many programs that edit JSON would round a larger id, and new ids are counted on from the
// highest.
const largest_id = 1 << 53

pub fn text_of(treaty: Treaty) -> Text { json.pretty(json.encode(treaty)) }

pub fn parse(text: Str) -> Treaty {
  claim if succeeds { is_sound(result) }

  json.try_decode<Treaty>(text) else fail Flaw.malformed("")
}

spec fn is_sound(treaty: Treaty) -> Bool {
  states = treaty.register.states
  are_distinct(states.map(state => state.profile.name))
    and are_distinct(treaty.groups())
    and (every condition in treaty.clause.conditions {
      if condition is :named_state(id) {
        any state in states { state.id == id }
      }
    })
    and treaty.register.next_id <= largest_id
}

spec fn are_distinct(names: [Text]) -> Bool {
  every later in 0..names.size {
    every earlier in 0..later {
      spelling.key_of(names[earlier]) != spelling.key_of(names[later])
    }
  }
}
