// The field for groups, in the form for a state.
import test_tabs { BrowserTab, css, role }
import ../examples/invent
import ../rules/clause { Clause }
import ../rules/register { Profile }
import ../rules/treaty { Treaty }
import ./four_states { open_treaty }
import ./reading { begin_state, headline, rows }

with test_tabs

const field = "Groups it belongs to"

fn chips(tab: BrowserTab) -> List<Text> {
  tab.texts(css("dialog .chip")).map(chip => chip.replace(" ×", ""))
}

// Only Arden has ratified.
fn begin_corvo(clause: Clause, ardens: List<Text>, brisas: List<Text>) -> BrowserTab {
  states = [
    Profile { name: "Arden", population: 1, groups: ardens },
    Profile { name: "Brisa", population: 1, groups: brisas },
  ]
  register = invent.register_of(states, [("2026-01-01", "Arden", :ratification)])
  tab = open_treaty(Treaty { title: "Draft", clause, register })
  tab.click(role(:tab, "States"))
  begin_state(tab, "Corvo", "2")
  tab
}

test "Enter takes the group that's typed, though its name is part of another's" {
  clause = Clause { conditions: [:all_of_group("riparian")] }
  tab = begin_corvo(clause, ["riparian"], ["non-riparian"])
  tab.type(field, each("riparian", "Riparian"))
  tab.press("enter")
  tab.click("Save")
  expect rows(tab)[2] == "Corvo | riparian | 2 | 50.0%"
  expect headline(tab) == "The conditions are not yet met"
  expect tab.texts(css(".candidates button")) == ["Corvo"]
}

test "Enter makes a new group, though its name is part of another's" {
  tab = begin_corvo(Clause {}, ["Annex II"], [])
  tab.type(field, "Annex I")
  tab.press("enter")
  expect chips(tab) == ["Annex I"]
}

test "a suggestion is picked by a click, or by the arrow keys and Enter" {
  tab = begin_corvo(Clause {}, ["Annex II"], [])
  tab.type(field, "Annex")
  if each(true, false) {
    tab.click(role(:option, "Annex II"))
  } else {
    tab.press("down")
    tab.press("enter")
  }

  expect chips(tab) == ["Annex II"] and tab.value(field) == ""
}

test "Enter in the empty field adds no group" {
  tab = begin_corvo(Clause {}, ["Annex II"], [])
  tab.click(field)
  expect tab.is_visible(role(:option, "Annex II"))
  tab.press("enter")
  expect chips(tab) == []
}

// Each of these names is part of another, or has another in it, whichever way they're sorted.
const nested: List<Text> = ["Annex I", "Annex II", "non-riparian", "riparian"]

fn marked(tab: BrowserTab) -> List<Text> { tab.texts(css("[role=option][aria-selected=true]")) }

// Opens Brisa's form, and types in the field while its list is open.
fn type_for_brisa(tab: BrowserTab, typed: Str) {
  tab.click("Cancel")
  tab.click("Change Brisa")
  tab.click(field)
  if not typed.is_empty() { tab.type(field, typed) }
}

test "Enter and Tab both give just what's typed, whatever groups the treaty and the state have" {
  set_time_limit(120s)
  held: List<Text> = each([], ["Annex I", "riparian"])
  tab = begin_corvo(Clause {}, nested, held)
  parts: List<Text> = ["", " ", "a", "Annex", " annex i ", "RIPARIAN", "non-rip", "alpine"]
  for typed in nested + parts {
    meant = nested.first_where(it => it.equals_no_case_ascii(typed.trim())) else typed.trim()
    expected = if meant.is_empty() or held.has(meant) { copy held } else { held + [meant] }
    for key in ["enter", "tab"] {
      type_for_brisa(tab, typed)
      expect marked(tab).all(it => it == meant)
      tab.press(key)
      if not tab.is_visible("Cancel") { tab.click("Change Brisa") }
      expect (typed, key, chips(tab)) == (typed, key, expected)
    }
  }
}

test "the arrow keys reach each suggestion, and Enter takes the one that's marked" {
  set_time_limit(120s)
  tab = begin_corvo(Clause {}, nested, [])
  for typed in ["", "Annex I", "riparian"] {
    for at, group in nested.filter(it => it.contains(typed)) {
      type_for_brisa(tab, typed)
      for _ in 0..=at { tab.press("down") }
      expect marked(tab) == [group]
      tab.press("enter")
      expect chips(tab) == [group]
    }
  }
}

test "a chip that's being corrected becomes what's typed, or what's picked" {
  tab = begin_corvo(Clause {}, nested, [])
  tab.type(field, "Annex,")
  tab.press("backspace")
  expect tab.value(field) == "Annex"
  (arrows, expected) = each((0, "Annex"), (2, "Annex II"))
  for _ in 0..arrows { tab.press("down") }
  tab.press("enter")
  expect chips(tab) == [expected]
}
