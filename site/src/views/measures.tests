import test_tabs { BrowserTab, css, open_tab }

with test_tabs

fn add_measure(tab: BrowserTab, name: Str) {
  tab.click("Add a measure")
  tab.type("Name", name)
  tab.click("Save")
}

fn listed(tab: BrowserTab) -> List<Text> { tab.texts(css(".measures span")) }

fn open_with_tonnage() -> BrowserTab {
  tab = open_tab("/")
  add_measure(tab, " tonnage ")
  tab
}

test "a measure is saved, and a new or an old share can be of it" {
  tab = open_with_tonnage()
  tab.reload()
  expect listed(tab) == ["population", "tonnage"]
  tab.click("Add a condition")
  tab.click("A share of the tonnage")
  tab.type("Measure in (c)", "tonnage")
  expect tab.texts(css(".lettered li"))[2..] == [
    "account for at least half of the region’s tonnage; and",
    "account for at least half of the region’s tonnage.",
  ]
  tab.type("Measure in (d)", "population")
  expect tab.is_visible("account for at least half of the region’s population.")
}

test "a second measure can't be named Tonnage or Population" {
  tab = open_with_tonnage()
  (name, taken) = each(("Tonnage", "tonnage"), ("Population", "population"))
  add_measure(tab, name)
  expect tab.is_visible("There is already a measure named “{taken}”.")
  tab.click("Cancel")
  expect listed(tab) == ["population", "tonnage"]
}

test "a measure can be deleted once no condition uses it, and Undo brings it back" {
  tab = open_with_tonnage()
  tab.type("Measure in (c)", "tonnage")
  tab.click("Change the measure tonnage")
  tab.click("Delete")
  expect tab.is_visible("A condition uses this measure. Change or remove that condition first.")
  tab.click("Cancel")
  tab.click("Remove condition (c)")
  tab.click("Change the measure tonnage")
  tab.click("Delete")
  expect listed(tab) == ["population"]
  tab.click("Undo")
  expect listed(tab) == ["population", "tonnage"]
}

test "a measure can't be renamed after another tab has deleted it" {
  (tab, other) = (open_with_tonnage(), open_tab("/"))
  tab.click("Change the measure tonnage")
  expect tab.is_visible("Save")
  other.click("Change the measure tonnage")
  other.click("Delete")
  expect not tab.is_visible("Save") and listed(tab) == ["population"]
}
