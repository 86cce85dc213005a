import json
import test_tabs { css, open_tab, role }
import ./examples/skarn_plateau
import ./views/four_states { open_with, two_routes }
import ./views/reading { begin_state, headline, look_at, record, rows, trigger }

with test_tabs

test "the first screen has the example's trigger and start date" {
  tab = open_tab("/")
  expect tab.value("At the close of") == "2026-09-21"
  expect tab.texts(css(".verdict h2")) == ["In force since 14 January 2026"]
  expect tab.texts(css(".verdict dd")) == [
    "Ratification by Marisca",
    "on 14 October 2025",
    "14 January 2026",
    "three months after that day",
    "13 of 16",
    "and 1 with a date to come",
  ]
}

test "the example in README.md runs as shown" {
  set_time_limit(120s)
  tab = open_tab("/")
  for choice in ["New", "A blank treaty", "Add a condition", "A number of States"] {
    tab.click(choice)
  }

  expect tab.value("Number in (a)") == "3"
  tab.type("Number in (a)", "2")
  tab.press("enter")
  for (name, people) in [("Arden", "6"), ("Brisa", "2"), ("Corvo", "1")] {
    begin_state(tab, name, people)
    tab.click("Save")
  }

  record(tab, "Arden", "Ratification", "2026-01-01")
  record(tab, "Brisa", "Ratification", "2026-01-02")
  expect trigger(tab) == "Ratification by Brisa on 2 January 2026"
  expect headline(tab) == "Enters into force on 2 April 2026"
  record(tab, "Corvo", "Ratification", "2026-05-01")
  tab.click("Dates by State")
  expect rows(tab)[2]
    == "Corvo | Awaiting its date | 1 May 2026 | 31 May 2026 | – | Latecomer’s own date"
}

test "on the eve of the trigger, ten states have ratified and none has a date" {
  tab = open_tab("/")
  look_at(tab, "2025-10-13")
  expect tab.texts(css(".verdict dd")) == [
    "None yet",
    "it has to be a ratification",
    "Not fixed",
    "it runs from the trigger",
    "0 of 16",
    "on this day",
  ]
}

test "the article can be copied" {
  tab = open_tab("/")
  expect tab.texts(css(".lettered li")) == [
    "number at least ten;",
    "include at least two coastal States; and",
    "account for at least half of the region’s population.",
  ]
  tab.click("Copy article")
  expect (tab.copied() else "").contains("(b) include at least two coastal States; and")
}

test "the article's words follow a same-day wait, on the page and in a copy" {
  tab = open_tab("/")
  tab.type("If the conditions lapse", "the wait has to start again")
  tab.type("General wait: reckoning", "on the same day")
  tab.click("Copy article")
  for words in ["paragraph 1 shall apply afresh", "the conditions are met under paragraph 1"] {
    expect tab.has_text(css(".paper"), words) and (tab.copied() else "").contains(words)
  }
}

test "every sheet fits a phone" {
  set_time_limit(120s)
  tab = open_tab("/")
  if each(false, true) {
    tab.click("New")
    tab.click("Example: a fallback route, by share of trade")
  }

  tab.resize(360, 800)
  for sheet in ["Timeline", "Dates by State", "Register", "States"] {
    tab.click(role(:tab, sheet))
    expect not tab.overflows_horizontally(css("html"))
  }
}

test "the page says so if what was saved can't be read" {
  tab = open_tab("/")
  tab.store(each(:unsent, :local), "treaty", "damaged")
  tab.reload()
  expect tab.has_text(css(".alert.warning"), "can’t be read")
}

test "the page survives being used at random" {
  set_time_limit(120s)
  open_tab("/").run_random_steps(80)
}

test "a treaty with routes and a measure survives it too" {
  set_time_limit(120s)
  open_with(two_routes, []).run_random_steps(80)
}

// A number only takes effect once it's entered, since 1 is on the way to 12.
test "whatever has taken effect outlasts a reload, with the focus still in its field" {
  tab = open_tab("/")
  entries: List<(Str, Str)> = [
    ("Number in (a)", "9"),
    ("Group in (b)", "island"),
    ("Comparison in (c)", "more than"),
    ("Share in (c)", "per cent"),
    ("Percentage in (c)", "40"),
    ("General wait: reckoning", "days later"),
    ("but not before", "2030-01-01"),
    ("If the conditions lapse", "the wait has to start again"),
    ("Latecomer’s wait: length", "45"),
    ("Notice: length", "2"),
    ("Title of the treaty", "Draft 2"),
  ]
  for (field, text) in entries {
    before = tab.value(field)
    tab.type(field, text)
    if text.to_int() is not none { tab.press("enter") }
    entered = tab.value(field)
    tab.reload()
    expect entered != before and tab.value(field) == entered
  }
}

test "a save that can't be read can be downloaded before it's replaced" {
  tab = open_tab("/")
  tab.store(each(:unsent, :local), "treaty", "damaged")
  tab.reload()
  tab.click("Download what was saved")
  expect tab.downloads().map(file => file.text()) == ["damaged"]
  tab.type("Title of the treaty", "Draft 2")
  expect not tab.is_visible("Download what was saved")
}

// A test can't kill the browser, so this checks for the one area that outlasts that.
test "a change is saved where a crash can't undo it" {
  tab = open_tab("/")
  tab.type("Title of the treaty", "Draft 2")
  expect (tab.stored(:unsent, "treaty") else "").contains("Draft 2")
}

test "a treaty that an earlier version saved is still there, and takes changes" {
  tab = open_tab("/")
  tab.store(:local, "treaty", json.encode(skarn_plateau.treaty()))
  tab.reload()
  tab.type("Title of the treaty", "Draft 2")
  tab.reload()
  expect tab.value("Title of the treaty") == "Draft 2"
  expect tab.texts(css(".verdict h2")) == ["In force since 28 February 2026"]
}
