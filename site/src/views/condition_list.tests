import json
import test_tabs { BrowserTab, css, open_tab }
import ../rules/clause { Clause }
import ./four_states { open_with }
import ./reading { enter, headline, look_at, trigger }

with test_tabs

test "each condition that's removed brings the trigger forward" {
  tab = open_tab("/")
  tab.click("Remove condition (b)")
  expect trigger(tab) == "Ratification by Orlune on 28 July 2025"
  tab.click("Remove condition (a)")
  expect trigger(tab) == "Ratification by Aldermark on 19 May 2025"
  tab.click("Remove condition (a)")
  expect trigger(tab) == "Ratification by Pellam on 6 May 2024"
}

test "a number or a group can be changed" {
  tab = open_tab("/")
  enter(tab, "Number in (a)", "12")
  expect trigger(tab) == "Ratification by Jorvalia on 10 November 2025"
  tab.type("Group in (b)", "island")
  expect headline(tab) == "The conditions are not yet met"
}

// Jorvalia brings the share to 66.75%.
test "two thirds isn't the same as 67 per cent" {
  tab = open_tab("/")
  tab.type("Share in (c)", "two thirds")
  expect trigger(tab) == "Ratification by Jorvalia on 10 November 2025"
  tab.type("Share in (c)", "per cent")
  expect tab.value("Percentage in (c)") == "67"
  expect trigger(tab) == "Ratification by Dravonia on 2 March 2026"
  enter(tab, "Percentage in (c)", "55")
  tab.type("Comparison in (c)", "more than")
  expect tab.is_visible("account for more than 55 per cent of the region’s population.")
}

test "a state that's named has to ratify, and not just sign" {
  tab = open_tab("/")
  tab.click("Add a condition")
  tab.click("One particular State")
  tab.type("State in (d)", "Belmora")
  expect headline(tab) == "The conditions are not yet met"
  tab.type("State in (d)", "Elstrand")
  expect trigger(tab) == "Ratification by Elstrand on 21 September 2026"
}

test "each kind of condition can be added" {
  tab = open_tab("/")
  (choice, wording) = each(
    ("A number of States", "number at least three."),
    ("Some States of a group", "include at least two coastal States."),
    ("Every State of a group", "include every coastal State."),
    ("A share of the population", "account for at least half of the region’s population."),
  )
  tab.click("Add a condition")
  tab.click(choice)
  expect tab.texts(css(".lettered li"))[3] == wording
}

// The coastal states have 69 million people, and Pellam and Marisca have 6 million of them.
test "a share can be of one group's population, and of the region's again" {
  tab = open_tab("/")
  tab.type("States in (c)", "the coastal States")
  expect trigger(tab) == "Ratification by Elstrand on 21 September 2026"
  look_at(tab, "2025-10-14")
  expect tab.texts(css(".meters li:last-child :is(p > span, b, small)")) == [
    "(c) half of the population of the coastal States",
    "8.6%",
    "Needs 28,500,000 more people from coastal States.",
  ]
  tab.type("States in (c)", "the region")
  expect trigger(tab) == "Ratification by Marisca on 14 October 2025"
}

// These are the two ways in which a file can ask for the same share of the region's population.
const as_population = `{"population":["more_than",{"percent":80}]}`
const as_portion = `{"portion":{"comparison":"more_than","share":{"percent":80}}}`

fn open_saved_as(saved: Str) -> BrowserTab {
  open_with(Clause { conditions: [json.decode<Condition>(saved)] }, [])
}

fn downloads_as(tab: BrowserTab, saved: Str) -> Bool {
  tab.click("Download")
  tab.downloads()[0].text().words().list().join("").contains(`"conditions":[` + saved + "]")
}

test "a share of the population reads the same however it was saved, and is saved as it was" {
  saved = each(as_population, as_portion)
  tab = open_saved_as(saved)
  expect tab.texts(css(".lettered li"))
    == ["account for more than 80 per cent of the region’s population."]
  expect tab.texts(css(".meters li :is(p > span, b, small)"))
    == ["(a) over 80 per cent of the population", "80.0%", "Needs 1 more person."]
  expect tab.texts(css(".candidates button")) == ["Corvo", "Dalby"]
  expect downloads_as(tab, saved)
}

test "a share that's changed to a measure and back is saved as a share of the population" {
  tab = open_saved_as(as_population)
  for measure in ["tonnage", "population"] { tab.type("Measure in (a)", measure) }
  expect downloads_as(tab, as_population)
}
