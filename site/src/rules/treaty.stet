// The document that a drafter works on and saves.
import json { Json }
import unicode
import ./clause { Clause }
import ./register { Name, Register }
import ./spelling

// The measures are what a share can be of besides the population, such as "tonnage".
pub data Treaty is Json {
  title: Text,
  measures: List<Name> = [],
  clause: Clause,
  register: Register,
}

pub data MeasureTaken { name: Text }
pub data MeasureInUse {}

pub fn Treaty.blank() -> Treaty {
  Treaty { title: "Untitled treaty", clause: Clause {}, register: Register() }
}

// Returns the groups that a state belongs to or that the clause asks for.
pub fn Treaty.groups(self) -> List<Text> {
  claim every state in @register.states {
    every group in state.profile.groups { result.has(group) }
  }

  claim every condition in @clause.all_conditions() {
    if condition.group() is some(group) { result.has(group) }
  }

  var groups = Set.of(@register.states.flat_map(state => state.profile.groups))
  conditions = @clause.all_conditions()
  for at, condition in conditions {
    invariant every earlier in conditions[..at] {
      if earlier.group() is some(group) { groups.has(group) }
    }

    if condition.group() is some(group) { groups.add(group) }
  }

  groups.keys().sorted()
}

// Spells each group as the treaty already does, so that "Coastal" doesn't become a second group
// beside "coastal". Blanks and repeats are dropped.
pub fn Treaty.spell_groups(self, typed: [Text]) -> List<Text> {
  listed = @groups()
  known = Map.of(listed, group => (spelling.key_of(group), group))
  var spelled = Map<Text, Text>()
  for group in typed {
    name_key = spelling.key_of(group)
    if name_key.is_empty() { continue }

    // An older save may have two spellings of a group, and then the one that was picked stands.
    spelled[name_key] = if listed.has(group) {
      group
    } else {
      known.get(name_key) else unicode.trim(group)
    }
  }

  spelled.values()
}

// Returns the name of everything that a share can be of.
pub fn Treaty.quantities(self) -> List<Text> {
  claim result.size == @measures.size + 1 and result[0] == "population"
  claim every at, measure in @measures { result[at + 1] == measure }

  var names: List<Text> = ["population"]
  for measure in @measures { names.push(measure) }
  names
}

// A reader would take the name for the population's, or for a measure's other than `except`.
spec fn is_taken(name: Str, measures: [Name], except: Text?) -> Bool {
  spelling.key_of(name) == spelling.key_of("population") or any measure in measures {
    except != measure and spelling.key_of(measure) == spelling.key_of(name)
  }
}

pub fn Treaty.add_measure(edit self, name: Name) {
  claim fails == is_taken(name, old @measures, except: none)

  @check_measure_is_free(name, except: none)
  @measures.push(name)
}

pub fn Treaty.rename_measure(edit self, from: Text, to: Name) {
  claim fails == is_taken(to, old @measures, except: from)

  @check_measure_is_free(to, except: from)
  at = @measures.find_where(measure => measure == from) else panic("the measure is listed")
  @measures[at] = to
  @clause.rename_measure(from, to)
  @register.move_figures(from, to)
}

fn Treaty.check_measure_is_free(self, name: Str, except: Text?) {
  wanted = spelling.key_of(name)
  if wanted == spelling.key_of("population") { fail MeasureTaken { name: "population" } }
  for measure in @measures {
    if except != measure and spelling.key_of(measure) == wanted {
      fail MeasureTaken { name: measure }
    }
  }
}

pub fn Treaty.remove_measure(edit self, name: Text) {
  claim fails == any route in old @clause.routes() {
    any condition in route.conditions { condition.measure() == name }
  }

  if @clause.all_conditions().any(condition => condition.measure() == name) { fail MeasureInUse {} }
  @measures.retain(measure => measure != name)
  @register.move_figures(name, to: none)
}
