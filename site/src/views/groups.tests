// The field for groups, in the form for a state.
import test_tabs { BrowserTab, css, role }
import ../examples/invent
import ../rules/clause { Clause }
import ../rules/register { Profile }
import ../rules/treaty { Treaty }
import ./four_states { open_treaty }
import ./reading { headline, rows }

with test_tabs

const field = "Groups it belongs to"

fn chips(tab: BrowserTab) -> List<Text> {
  tab.texts(css("dialog .chip")).map(chip => chip.replace(" ×", ""))
}

// Only Arden has ratified.
fn begin_corvo(clause: Clause, ardens: List<Text>, brisas: List<Text>) -> BrowserTab {
  states = [
    Profile { name: "Arden", population: 1, groups: ardens },
    Profile { name: "Brisa", population: 1, groups: brisas },
  ]
  register = invent.register_of(states, [("2026-01-01", "Arden", :ratification)])
  tab = open_treaty(Treaty { title: "Draft", clause, register })
  tab.click(role(:tab, "States"))
  tab.click("Add a State")
  tab.type("Name", "Corvo")
  tab.type("Number of people", "2")
  tab
}

test "Enter takes the group that's typed, though its name is part of another's" {
  clause = Clause { conditions: [:all_of_group("riparian")] }
  tab = begin_corvo(clause, ["riparian"], ["non-riparian"])
  tab.type(field, each("riparian", "Riparian"))
  tab.press("enter")
  tab.click("Save")
  expect rows(tab)[2] == "Corvo | riparian | 2 | 50.0%"
  expect headline(tab) == "The conditions are not yet met"
  expect tab.texts(css(".candidates button")) == ["Corvo"]
}

test "Enter makes a new group, though its name is part of another's" {
  tab = begin_corvo(Clause {}, ["Annex II"], [])
  tab.type(field, "Annex I")
  tab.press("enter")
  expect chips(tab) == ["Annex I"]
}

test "a suggestion is picked by a click, or by the arrow keys and Enter" {
  tab = begin_corvo(Clause {}, ["Annex II"], [])
  tab.type(field, "Annex")
  if each(true, false) {
    tab.click(role(:option, "Annex II"))
  } else {
    tab.press("down")
    tab.press("enter")
  }

  expect chips(tab) == ["Annex II"] and tab.value(field) == ""
}

test "Enter in the empty field adds no group" {
  tab = begin_corvo(Clause {}, ["Annex II"], [])
  tab.click(field)
  expect tab.is_visible(role(:option, "Annex II"))
  tab.press("enter")
  expect chips(tab) == []
}
