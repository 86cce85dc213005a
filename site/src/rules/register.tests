import ./calendar { day_of }
import ./clerk { Few, dates }
import ./fixtures { id_of, names, register_of }

fn counted(register: Register, day: Str) -> Text { names(register.counted_on(day_of(day))) }

test "a signature doesn't count, and doesn't undo a ratification" {
  register = register_of(["2026-01-01 A signs", "2026-01-02 B ratifies", "2026-01-03 B signs"])
  expect counted(register, "2026-01-01") == ""
  expect counted(register, "2026-01-03") == "B"
}

test "a state that ratifies twice counts once, and one withdrawal ends that" {
  register =
    register_of(["2026-01-01 A ratifies", "2026-01-02 A ratifies", "2026-01-03 A withdraws"])
  expect counted(register, "2026-01-02") == "A"
  expect counted(register, "2026-01-03") == ""
}

test "actions go by their dates, and within a day by the order of entry" {
  register = register_of([
    "2026-01-05 B withdraws", "2026-01-05 A ratifies", "2026-01-05 A withdraws",
    "2026-01-05 B ratifies", "2026-01-01 B ratifies",
  ])
  expect register.entries().map(entry => entry.name).join("") == "BBAAB"
  expect counted(register, "2026-01-05") == "B"
}

test "a state can't be listed again under another spelling" {
  var register = register_of([])
  expect register.add_state(Profile { name: " a", population: 1 }) fails NameTaken { name: "A" }
  expect register.amend_state(id_of("B"), Profile { name: "a", population: 1 }) fails NameTaken {
    ..,
  }

  register.amend_state(id_of("B"), Profile { name: "b", population: 1 })
  expect names(register.states) == "AbCD"
}

test "an amended action can move to another state and day" {
  var register = register_of(["2026-01-05 A ratifies"])
  action = Action { ..register.entries()[0].action, day: day_of("2026-01-02") }
  register.amend_action(id_of("C"), action)
  expect register.entries() == [Entry { state: id_of("C"), name: "C", action }]
}

test "a state's actions go with it" {
  var register = register_of(["2026-01-05 A ratifies", "2026-01-06 B ratifies"])
  register.remove_state(id_of("A"))
  expect register.entries().map(entry => entry.name) == ["B"]
}

test "a saved register reads back, unless it's been edited to repeat a state or an action" {
  register = register_of(["2026-01-05 A ratifies", "2026-01-06 B ratifies"])
  saved = json.encode(register)
  expect json.try_decode<Register>(saved) == register
  expect json.try_decode<Register>(saved.replace(`"B"`, `"a"`)) is none
  expect json.try_decode<Register>(saved.replace(`"id":2`, `"id":1`)) is none
  expect json.try_decode<Register>(saved.replace(`"id":6`, `"id":5`)) is none
}

// States and actions are picked by their places, counting around those that are left.
type Edit =
  | record(state: Few, kind: Kind, day: Few)
  | amend(line: Few, state: Few, kind: Kind, day: Few)
  | delete(line: Few)
  | replace_state(state: Few)
  | reload

test "an edited register has the lines of a plain list, and can always be saved" (
  edits: [Edit; 24],
) {
  var register = register_of([])
  var listed = register.states.map(state => state.id), lines = List<(StateId, Action)>()
  for turn, change in edits {
    match change {
      :record(state, kind, day) => {
        id = register.record(listed[state], kind, dates[day])
        lines.push((listed[state], Action { id, day: dates[day], kind }))
      }
      :amend(line, state, kind, day) => if lines.size > 0 {
        at = line % lines.size
        lines[at] = (listed[state], Action { id: lines[at].1.id, day: dates[day], kind })
        register.amend_action(listed[state], lines[at].1)
      }
      :delete(line) => if lines.size > 0 {
        register.remove_action(lines.remove(line % lines.size).1.id)
      }
      :replace_state(state) => {
        gone = listed.remove(state)
        lines.retain(line => line.0 != gone)
        register.remove_state(gone)
        listed.push(register.add_state(Profile { name: "State {turn}", population: 1 }))
      }
      :reload => register = json.decode<Register>(json.encode(register))
    }

    // The sort is stable, so a day's lines stay in the order that they were first entered.
    expect register.entries().map(it => (it.state, it.action))
      == lines.sorted_by(line => line.1.day)
    expect register.states.map(state => state.id) == listed
    for state in register.states {
      own = lines.filter(line => line.0 == state.id).map(line => line.1)
      expect state.history.actions == own.sorted_by(action => action.day)
    }
  }
}

test "a file whose actions are out of order is put in order as it's read" {
  saved = `[{"id":3,"day":"2026-01-05","kind":"withdrawal"},`
    + `{"id":2,"day":"2026-01-05","kind":"ratification"},`
    + `{"id":4,"day":"2026-01-01","kind":"signature"}]`
  expect json.decode<History>(saved).actions.map(action => action.id) == [4, 2, 3]
}

test "a correction to an action or a state that's gone changes nothing" {
  var register = register_of(["2026-01-05 A ratifies"])
  before = copy register
  (state, id) = each((id_of("A"), 6), (StateId(9), 5))
  register.amend_action(state, Action { id, day: day_of("2026-01-06"), kind: :withdrawal })
  expect register == before
}
