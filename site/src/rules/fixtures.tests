// A small region for the tests of the rules.
import ./calendar { day_of }
import ./history { Kind }
import ./register { Figure, Profile, Register, State, StateId }

pub fn tons(figure: Figure) -> Map<Text, Figure> { Map.of([figure], it => ("tonnage", it)) }

// The populations add up to 100, so each is also a percentage. D's tonnage is blank.
const profiles = [
  Profile { name: "A", population: 40, figures: tons(20) },
  Profile { name: "B", population: 30, groups: ["coastal"], figures: tons(10) },
  Profile { name: "C", population: 20, groups: ["coastal"], figures: tons(30) },
  Profile { name: "D", population: 10, groups: ["coastal", "island"] },
]

pub fn id_of(name: Str) -> StateId {
  StateId(1 + (profiles.find_where(it => it.name == name) else panic("no such state")))
}

table kind_of(verb: Str) -> Kind {
  "signs"     => :signature
  "ratifies"  => :ratification
  "withdraws" => :withdrawal
  else        => panic("no such verb")
}

// Each line is like "2026-01-05 A ratifies", and may go on " naming 2026-02-01".
pub fn register_of(lines: [Str]) -> Register {
  var register = Register()
  for profile in profiles { _ = register.add_state(profile) }
  for line in lines {
    (action, named) = line.cut_text(" naming ")
    [day, name, verb] = action.words().list() else panic("not three words")
    register.record(id_of(name), kind_of(verb), day_of(day), named_day: named.map(day_of))
  }

  register
}

pub fn names(states: [State]) -> Text { states.map(state => state.profile.name).join("") }
