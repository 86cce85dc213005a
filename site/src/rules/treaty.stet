// The document that a drafter works on and saves.
import json { Json }
import unicode
import ./clause { Clause }
import ./register { Register }
import ./spelling

pub data Treaty is Json { title: Text, clause: Clause, register: Register }

pub fn Treaty.blank() -> Treaty {
  Treaty { title: "Untitled treaty", clause: Clause {}, register: Register() }
}

// Returns the groups that a state belongs to or that the clause asks for.
pub fn Treaty.groups(self) -> List<Text> {
  claim every state in @register.states {
    every group in state.profile.groups { result.has(group) }
  }

  claim every condition in @clause.conditions {
    if condition.group() is some(group) { result.has(group) }
  }

  var groups = Set.of(@register.states.flat_map(state => state.profile.groups))
  for at, condition in @clause.conditions {
    invariant every earlier in @clause.conditions[..at] {
      if earlier.group() is some(group) { groups.has(group) }
    }

    if condition.group() is some(group) { groups.add(group) }
  }

  groups.keys().sorted()
}

// Spells each group as the treaty already does, so that "Coastal" doesn't become a second group
// beside "coastal". Blanks and repeats are dropped.
pub fn Treaty.spell_groups(self, typed: [Text]) -> List<Text> {
  listed = @groups()
  known = Map.of(listed, group => (spelling.key_of(group), group))
  var spelled = Map<Text, Text>()
  for group in typed {
    name_key = spelling.key_of(group)
    if name_key.is_empty() { continue }

    // An older save may have two spellings of a group, and then the one that was picked stands.
    spelled[name_key] = if listed.has(group) {
      group
    } else {
      known.get(name_key) else unicode.trim(group)
    }
  }

  spelled.values()
}
