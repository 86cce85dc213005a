import ./calendar { day_of }
import ./fixtures { id_of, names, register_of }

fn counted(register: Register, day: Str) -> Text { names(register.counted_on(day_of(day))) }

test "a signature doesn't count, and doesn't undo a ratification" {
  register = register_of(["2026-01-01 A signs", "2026-01-02 B ratifies", "2026-01-03 B signs"])
  expect counted(register, "2026-01-01") == ""
  expect counted(register, "2026-01-03") == "B"
}

test "a state that ratifies twice counts once, and one withdrawal ends that" {
  register =
    register_of(["2026-01-01 A ratifies", "2026-01-02 A ratifies", "2026-01-03 A withdraws"])
  expect counted(register, "2026-01-02") == "A"
  expect counted(register, "2026-01-03") == ""
}

test "actions go by their dates, and within a day by the order of entry" {
  register = register_of([
    "2026-01-05 B withdraws", "2026-01-05 A ratifies", "2026-01-05 A withdraws",
    "2026-01-05 B ratifies", "2026-01-01 B ratifies",
  ])
  expect register.entries().map(entry => entry.name).join("") == "BBAAB"
  expect counted(register, "2026-01-05") == "B"
}

test "a state can't be listed again under another spelling" {
  var register = register_of([])
  expect register.add_state(Profile { name: " a", population: 1 }) fails NameTaken { name: "A" }
  expect register.amend_state(id_of("B"), Profile { name: "a", population: 1 }) fails NameTaken {
    ..,
  }

  register.amend_state(id_of("B"), Profile { name: "b", population: 1 })
  expect names(register.states) == "AbCD"
}

test "an amended action can move to another state and day" {
  var register = register_of(["2026-01-05 A ratifies"])
  action = Action { ..register.entries()[0].action, day: day_of("2026-01-02") }
  register.amend_action(id_of("C"), action)
  expect register.entries() == [Entry { state: id_of("C"), name: "C", action }]
}

test "a state's actions go with it" {
  var register = register_of(["2026-01-05 A ratifies", "2026-01-06 B ratifies"])
  register.remove_state(id_of("A"))
  expect register.entries().map(entry => entry.name) == ["B"]
}

test "a saved register reads back, unless it's been edited to repeat a state or an action" {
  register = register_of(["2026-01-05 A ratifies", "2026-01-06 B ratifies"])
  saved = json.encode(register)
  expect json.try_decode<Register>(saved) == register
  expect json.try_decode<Register>(saved.replace(`"B"`, `"a"`)) is none
  expect json.try_decode<Register>(saved.replace(`"id":2`, `"id":1`)) is none
  expect json.try_decode<Register>(saved.replace(`"id":6`, `"id":5`)) is none
}
