import json
import test_tabs { BrowserTab, css, open_tab, role, wait }
import ../examples/amber_sea
import ./reading { begin_state, click_beside_dialog, headline, rows, trigger }

with test_tabs

fn open_states() -> BrowserTab {
  tab = open_tab("/")
  tab.click(role(:tab, "States"))
  tab
}

test "a state that does nothing still adds to the region's population" {
  tab = open_states()
  expect rows(tab)[0] == "Aldermark | 42,000,000 | 21.0%"
  begin_state(tab, " Aach ", "200,000,000")
  tab.click("Save")
  expect rows(tab)[..2] == ["Aach | 200,000,000 | 50.0%", "Aldermark | 42,000,000 | 10.5%"]
  expect headline(tab) == "The conditions are not yet met"
}

test "a state can't be added twice" {
  tab = open_states()
  begin_state(tab, "FENNICK ", "5")
  tab.click("Save")
  expect tab.is_visible("Fennick is already listed, and no State may be counted twice.")
  tab.click("Cancel")
  expect rows(tab).size == 16 and tab.is_disabled("Undo")
}

test "a state can't be added again under a name that only looks the same" {
  tab = open_states()
  tab.click("New")
  tab.click("Example: a wait that starts again")
  begin_state(tab, each("Great  Skarn", "Great\u{a0}Skarn", "Great Sk\u{ad}arn\u{200b}"), "5")
  tab.click("Save")
  expect tab.is_visible("Great Skarn is already listed, and no State may be counted twice.")
}

fn open_with_port_and_vale() -> BrowserTab {
  tab = open_states()
  tab.click("New")
  tab.click("A blank treaty")
  for (name, group) in [("Port d'Or", "land-locked"), ("Nord-Vale", "coastal")] {
    begin_state(tab, name, "5")
    tab.type("Groups it belongs to", group)
    tab.click("Save")
  }

  tab
}

test "a state can't be added or renamed to differ by just an apostrophe or a dash" {
  tab = open_with_port_and_vale()
  begin_state(tab, "Port d’Or", "5")
  tab.click("Save")
  expect tab.is_visible("Port d'Or is already listed, and no State may be counted twice.")
  tab.click("Cancel")
  tab.click("Change Port d'Or")
  tab.type("Name", "nord–vale")
  tab.click("Save")
  expect tab.is_visible("Nord-Vale is already listed, and no State may be counted twice.")
}

test "a name that lacks the mark is another state's, and a name is shown as it was typed" {
  tab = open_with_port_and_vale()
  for name in ["Port dOr", "Nord Vale", "Val—d’Est"] {
    begin_state(tab, name, "5")
    tab.click("Save")
  }

  expect Set.of(tab.texts(css("tbody tr > :first-child")))
    == Set.of(["Port d'Or", "Nord-Vale", "Port dOr", "Nord Vale", "Val—d’Est"].map(it => "{it}"))
}

test "a group that's typed with another dash is the one that's already there" {
  tab = open_with_port_and_vale()
  tab.click("Change Nord-Vale")
  tab.type("Groups it belongs to", "land–locked")
  tab.click("Save")
  expect rows(tab)[0] == "Nord-Vale | coastal, land-locked | 5 | 50.0%"
}

test "a search finds a state or a group whichever apostrophe or dash is typed" {
  tab = open_with_port_and_vale()
  tab.type(css("input[type=search]"), each("dʼOr", "land—locked"))
  wait(1s)
  expect rows(tab) == ["Port d'Or | land-locked | 5 | 50.0%"]
  tab.click("Add a State")
  tab.type("Groups it belongs to", "land–")
  expect tab.is_visible(role(:option, "land-locked"))
}

test "a treaty that was saved with two spellings of a state and of a group can be put right" {
  tab = open_tab("/")
  saved = json.encode(amber_sea.treaty())
    .replace("Aldermark", "Port d'Or")
    .replace("Belmora", "Port d’Or")
    .replace(`4500000,"groups":["coastal"]`, `4500000,"groups":["sea–going"]`)
    .replace("coastal", "sea-going")
  tab.store(each(:unsent, :local), "treaty", saved)
  tab.reload()
  tab.click(role(:tab, "States"))
  expect rows(tab).count(row => row.starts_with("Port d")) == 2
  expect trigger(tab) == "Ratification by Dravonia on 2 March 2026"
  tab.click("Change Port d’Or")
  tab.type("Name", "Belmora")
  tab.click("Save")
  tab.click("Change Marisca")
  tab.type("Groups it belongs to", "sea-going")
  tab.click("Save")
  expect rows(tab).count(row => row.starts_with("Port d")) == 1
  expect trigger(tab) == "Ratification by Marisca on 14 October 2025"
}

test "a state needs a name and some people" {
  tab = open_states()
  (name, population) = each((" ", "5"), ("Aach", ""), ("Aach", "0"), ("Aach", "many"))
  begin_state(tab, name, population)
  tab.click("Save")
  tab.click("Cancel")
  expect rows(tab).size == 16
}

test "a group is matched whatever its case, and is kept even if Enter wasn't pressed" {
  tab = open_states()
  tab.click("Change Orlune")
  tab.type("Groups it belongs to", "Coastal")
  if each(true, false) { tab.press("enter") }
  tab.click("Save")
  expect rows(tab)[14] == "Orlune | coastal | 3,000,000 | 1.5%"
  expect trigger(tab) == "Ratification by Orlune on 28 July 2025"
}

test "a group that's pasted with a soft hyphen is still the same group" {
  tab = open_states()
  tab.click("Change Orlune")
  tab.type("Groups it belongs to", "coast\u{ad}al")
  tab.click("Save")
  expect trigger(tab) == "Ratification by Orlune on 28 July 2025"
}

test "the next state starts from an empty form, and a new group can be used in the clause" {
  tab = open_states()
  begin_state(tab, "Aach", "1")
  tab.type("Groups it belongs to", "alpine")
  tab.click("Save and add another")
  expect ["Name", "Number of people", "Groups it belongs to"].all(field => tab.value(field) == "")
  expect tab.count(css("dialog .chip")) == 0
  tab.click("Cancel")
  tab.type("Group in (b)", "alpine")
  expect tab.is_visible("include at least two alpine States; and")
}

test "a state can be deleted, unless the clause names it" {
  tab = open_states()
  tab.click("Add a condition")
  tab.click("One particular State")
  tab.click("Change Aldermark")
  tab.click("Delete")
  expect tab.is_visible("The clause names this State. Remove that condition first.")
  tab.click("Cancel")
  tab.click("Change Marisca")
  tab.click("Delete")
  expect rows(tab).size == 15 and trigger(tab) == "Ratification by Dravonia on 2 March 2026"
}

test "a group that the clause asked for before it had any members is matched too" {
  tab = open_states()
  tab.click("New")
  tab.click("A blank treaty")
  tab.click("Add a condition")
  tab.click("Every State of a group")
  begin_state(tab, "Aach", "1")
  tab.type("Groups it belongs to", "Coastal")
  tab.click("Save")
  expect rows(tab) == ["Aach | coastal | 1 | 100.0%"]
}

test "a stray click beside the form doesn't lose what was typed" {
  tab = open_states()
  begin_state(tab, "Aach", "5")
  click_beside_dialog(tab)
  expect tab.value("Name") == "Aach"
  tab.press("escape")
  tab.click("Change Orlune")
  expect tab.value("Name") == "Orlune"
}
