import test_tabs { BrowserTab, css, open_tab, role }
import ./four_states { open_coastal_share }
import ./reading { begin_state, headline, record, rows, trigger }

with test_tabs

fn add_measure(tab: BrowserTab, name: Str) {
  tab.click("Add a measure")
  tab.type("Name", name)
  tab.click("Save")
}

fn listed(tab: BrowserTab) -> List<Text> { tab.texts(css(".measures span")) }

fn open_with_tonnage() -> BrowserTab {
  tab = open_tab("/")
  add_measure(tab, " tonnage ")
  tab
}

test "a measure is saved, and a new or an old share can be of it" {
  tab = open_with_tonnage()
  tab.reload()
  expect listed(tab) == ["population", "tonnage"]
  tab.click("Add a condition")
  tab.click("A share of the tonnage")
  tab.type("Measure in (c)", "tonnage")
  expect tab.texts(css(".lettered li"))[2..] == [
    "account for at least half of the region’s tonnage; and",
    "account for at least half of the region’s tonnage.",
  ]
  tab.type("Measure in (d)", "population")
  expect tab.is_visible("account for at least half of the region’s population.")
}

test "a second measure can't be named Tonnage or Population" {
  tab = open_with_tonnage()
  (name, taken) = each(("Tonnage", "tonnage"), ("Population", "population"))
  add_measure(tab, name)
  expect tab.is_visible("There is already a measure named “{taken}”.")
  tab.click("Cancel")
  expect listed(tab) == ["population", "tonnage"]
}

test "a measure can be deleted once no condition uses it, and Undo brings it back" {
  tab = open_with_tonnage()
  tab.type("Measure in (c)", "tonnage")
  tab.click("Change the measure tonnage")
  tab.click("Delete")
  expect tab.is_visible("A condition uses this measure. Change or remove that condition first.")
  tab.click("Cancel")
  tab.click("Remove condition (c)")
  tab.click("Change the measure tonnage")
  tab.click("Delete")
  expect listed(tab) == ["population"]
  tab.click("Undo")
  expect listed(tab) == ["population", "tonnage"]
}

test "a measure can't be renamed after another tab has deleted it" {
  (tab, other) = (open_with_tonnage(), open_tab("/"))
  tab.click("Change the measure tonnage")
  expect tab.is_visible("Save")
  other.click("Change the measure tonnage")
  other.click("Delete")
  expect not tab.is_visible("Save") and listed(tab) == ["population"]
}

fn set_tonnage(tab: BrowserTab, state: Str, figure: Str) {
  tab.click("Change {state}")
  tab.type("Figure for tonnage", figure)
  tab.click("Save")
}

fn meter(tab: BrowserTab) -> List<Text> { tab.texts(css(".meters li :is(b, small)")) }

test "a share of a group's tonnage leaves out the other states" {
  tab = open_coastal_share()
  expect meter(tab) == ["31.2%", "Needs 15 more in tonnage from coastal States."]
  expect tab.texts(css(".candidates button")) == ["Brisa"]
}

test "a blank figure counts as 0, and the meter says how many of its own are blank" {
  tab = open_coastal_share()
  for state in ["Arden", "Brisa"] { set_tonnage(tab, state, "") }
  expect trigger(tab) == "Ratification by Corvo on 2 January 2026"
  expect headline(tab) == "Enters into force on 2 April 2026"
  expect meter(tab) == ["83.3%", "Met, with ten to spare.", "One figure is blank, and counts as 0."]
  tab.type("States in (a)", "the region")
  expect meter(tab)[2] == "Two figures are blank, and count as 0."
  expect rows(tab)[1..3]
    == ["Brisa | coastal | 2 | 20.0% | blank", "Corvo | coastal | 1 | 10.0% | 25"]
}

test "a share of a total of 0 isn't met even once every state has ratified" {
  tab = open_coastal_share()
  for state in ["Brisa", "Corvo", "Dalby"] { set_tonnage(tab, state, "0") }
  for state in ["Brisa", "Dalby"] { record(tab, state, "Ratification", "2026-02-01") }
  expect headline(tab) == "The conditions are not yet met"
  expect meter(tab) == ["0.0%", "This can’t be met, even if every State ratifies."]
}

test "each measure has its own column" {
  tab = open_coastal_share()
  add_measure(tab, "trade")
  tab.click("Change Dalby")
  tab.type("Figure for trade", "7")
  tab.click("Save")
  expect tab.texts(css("thead th"))[4..6] == ["tonnage", "trade"]
  expect rows(tab)[2..]
    == ["Corvo | coastal | 1 | 10.0% | 25 | blank", "Dalby | coastal | 1 | 10.0% | 5 | 7"]
}

test "a new state gets no figure for a measure that another tab has renamed" {
  (tab, other) = (open_coastal_share(), open_tab("/"))
  begin_state(tab, "Aach", "10")
  tab.type("Figure for tonnage", "9")
  other.click("Change the measure tonnage")
  other.type("Name", "trade")
  other.click("Save")
  expect tab.value("Figure for trade") == ""
  tab.click("Save")
  expect rows(tab)[0] == "Aach | 10 | 50.0% | blank"
  expect not (tab.stored(:unsent, "treaty") else "tonnage").contains("tonnage")
}
