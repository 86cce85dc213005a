// What the whole page makes of a ratification that names a day. All dates are in 2026.
import test_tabs { BrowserTab, css, open_tab, role }
import ../rules/clause { Clause }
import ./four_states { date_stands, open_with }
import ./reading { preview, rows }

with test_tabs

const box = "A State may name its own date"
const naming = Clause { ..date_stands, allows_named_days: true }
const correct_corvo = "Correct: Ratification by Corvo on 1 May 2026"

const names_10_may =
  "A latecomer’s ratification, which takes effect on 10 May 2026. It names 10 May 2026."

fn previewed(tab: BrowserTab) -> Text { tab.texts(css(".preview")).join("") }

fn sheet(tab: BrowserTab, name: Str) -> List<Text> {
  tab.click(role(:tab, name))
  rows(tab)
}

fn ratify(tab: BrowserTab, state: Str, day: Str, named: Str) {
  _ = preview(tab, state, "Ratification", "2026-{day}")
  tab.type("Named day", "2026-{named}")
  tab.click("Save")
}

fn open_naming_10_may() -> BrowserTab {
  tab = open_with(naming, [])
  ratify(tab, "Corvo", "05-01", named: "05-10")
  tab.click(role(:tab, "Register"))
  tab
}

test "the form only has a named day for a ratification, and while the box is ticked" {
  tab = open_with(naming, [])
  _ = preview(tab, "Corvo", "Ratification", "2026-05-01")
  tab.type("Named day", "2026-05-10")
  expect previewed(tab) == names_10_may and tab.count(css("#named-day")) == 1
  for kind in ["Signature", "Withdrawal"] {
    tab.click(kind)
    expect tab.count(css("#named-day")) == 0 and not previewed(tab).contains("names")
  }

  tab.click("Cancel")
  tab.click(box)
  _ = preview(tab, "Corvo", "Ratification", "2026-05-01")
  expect tab.count(css("#named-day")) == 0
}

test "a repeated ratification's named day has no effect, and isn't spoken of" {
  tab = open_with(naming, [("05-01", "Corvo", :ratification)])
  ratify(tab, "Corvo", "05-05", named: "05-10")
  expect sheet(tab, "Register")[0]
    == "5 May 2026 | Corvo | Ratification | No effect: this State is already counted."
  expect sheet(tab, "Dates by State")[2]
    == "Corvo | Awaiting its date | 1 May 2026 | 31 May 2026 | – | Latecomer’s own date"
}

test "the form refuses a named day before the ratification, whichever is corrected" {
  tab = open_naming_10_may()
  (field, wrong, named, right) = each(
    ("Named day", "2026-04-30", "30 April", "2026-05-01"),
    ("Date of the action", "2026-05-11", "10 May", "2026-05-10"),
  )
  tab.click(correct_corvo)
  tab.type(field, wrong)
  expect previewed(tab) == "The named day, {named} 2026, can’t be before the date of the action."
  expect tab.is_disabled("Save")
  tab.type(field, right)
  expect tab.is_enabled("Save")
}

test "a named day can be cleared, or goes with a correction to a signature, and Undo brings it back" {
  tab = open_naming_10_may()
  tab.click(correct_corvo)
  if each(true, false) { tab.click("Signature") } else { tab.type("Named day", "") }
  tab.click("Save")
  expect not (tab.stored(:unsent, "treaty") else "").contains("2026-05-10")
  tab.click("Undo")
  tab.reload()
  expect sheet(tab, "Register")[0] == "1 May 2026 | Corvo | Ratification | {names_10_may}"
}

test "a correction with the box unticked keeps the named day, and can't pass it" {
  tab = open_naming_10_may()
  tab.click(box)
  tab.click(correct_corvo)
  tab.type("Date of the action", "2026-05-11")
  expect tab.is_disabled("Save") and previewed(tab).ends_with("first tick “{box}”.")
  tab.type("Date of the action", "2026-05-02")
  expect previewed(tab) == "A latecomer’s ratification, which takes effect on 1 June 2026."
  tab.click("Save")
  tab.click(box)
  expect rows(tab)[0] == "2 May 2026 | Corvo | Ratification | {names_10_may}"
}

test "one state's named day isn't carried over to the next" {
  tab = open_with(naming, [])
  _ = preview(tab, "Corvo", "Ratification", "2026-05-01")
  tab.type("Named day", "2026-05-10")
  tab.click("Save and add another")
  expect tab.value("Named day") == "" and tab.value("Date of the action") == "2026-05-01"
}

test "a named day that doesn't read isn't saved as a blank" {
  set_time_limit(120s)
  tab = open_with(naming, [])
  _ = preview(tab, "Corvo", "Ratification", "2026-05-01")
  if each(true, false) {
    tab.type("Named day", "0226-05-10")
  } else {
    tab.focus("Named day")
    for digit in "0510".chars { tab.press("{digit}") }
  }

  for button in ["Save and add another", "Save"] {
    tab.click(button)
    expect tab.is_visible("Cancel") and tab.is_disabled("Undo")
  }
}

test "a new action has no named day once another tab has unticked the box" {
  (tab, other) = (open_with(naming, []), open_tab("/"))
  _ = preview(tab, "Corvo", "Ratification", "2026-05-01")
  tab.type("Named day", "2026-05-10")
  other.click(box)
  tab.type(css("#acting-state"), "Corvo")
  tab.click("Save")
  tab.click(box)
  expect sheet(tab, "Register")[0].ends_with("takes effect on 31 May 2026.")
}
