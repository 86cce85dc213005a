import json
import test_tabs { BrowserTab, css, open_tab, role }
import ../examples/amber_sea
import ./reading { click_beside_dialog, previewed, rows, trigger }

with test_tabs

fn open_register() -> BrowserTab {
  tab = open_tab("/")
  tab.click(role(:tab, "Register"))
  tab
}

test "the form says what an action will do, and the register then agrees" {
  tab = open_register()
  tab.click("Record an action")
  tab.type(css("#acting-state"), "Belmora")
  tab.type("Date of the action", "2027-01-31")
  effect = "A latecomer’s ratification, which takes effect on 2 March 2027."
  expect previewed(tab) == effect
  tab.click("Save")
  expect rows(tab)[0] == "31 Jan 2027 | Belmora | Ratification | {effect}"
}

test "a form that's half filled can't be saved, and leaves nothing behind" {
  tab = open_register()
  tab.click("Record an action")
  expect tab.is_disabled("Save")
  tab.type(css("#acting-state"), "Belmora")
  tab.type("Date of the action", each("", "0226-01-01"))
  expect tab.is_disabled("Save") and previewed(tab).starts_with("Enter a whole date")
  tab.press("escape")
  expect tab.is_disabled("Undo")
  tab.click("Record an action")
  expect tab.value("Date of the action") == "2026-09-21" and tab.is_disabled("Save")
}

test "several states can sign on one day without the form closing" {
  tab = open_register()
  tab.click("Record an action")
  tab.click("Signature")
  tab.type(css("#acting-state"), "Norhaven")
  tab.click("Save and add another")
  expect tab.is_disabled("Save and add another") and tab.is_focused(css("#acting-state"))
  tab.type(css("#acting-state"), "Orlune")
  tab.click("Save")
  expect rows(tab)[0].starts_with("21 Sep 2026 | Orlune | Signature")
  expect rows(tab)[1].starts_with("21 Sep 2026 | Norhaven | Signature")
}

test "if the trigger was only a signature, or never happened, the next coastal state takes its place" {
  tab = open_register()
  tab.click("Correct: Ratification by Marisca on 14 October 2025")
  if each(true, false) {
    tab.click("Signature")
    tab.click("Save")
  } else {
    tab.click("Delete")
  }

  expect trigger(tab) == "Ratification by Dravonia on 2 March 2026"
  tab.click("Undo")
  expect trigger(tab) == "Ratification by Marisca on 14 October 2025"
}

test "a withdrawal during the wait does what the clause says" {
  tab = open_register()
  tab.click("Correct: Withdrawal by Elstrand on 20 January 2025")
  tab.type("Date of the action", "2025-07-01")
  tab.click("Save")
  expect trigger(tab) == "Ratification by Lumeria on 23 June 2025"
  tab.type("If the conditions lapse", "the wait has to start again")
  expect trigger(tab) == "Ratification by Marisca on 14 October 2025"
}

test "a correction can't be saved into a treaty that another tab has replaced" {
  (tab, other) = (open_tab("/"), open_tab("/"))
  (sheet, button) = each(
    ("Register", "Correct: Withdrawal by Elstrand on 20 January 2025"),
    ("States", "Change Elstrand"),
  )
  tab.click(role(:tab, sheet))
  tab.click(button)
  expect tab.is_visible("Save")
  other.click("New")
  other.click("Example: one ratification short")
  expect not tab.is_visible("Save")
}

test "a new action isn't saved under another state when another tab replaces the treaty" {
  (tab, other) = (open_tab("/"), open_tab("/"))
  tab.click("Record an action")
  tab.type(css("#acting-state"), "Belmora")
  tab.type("Date of the action", "2027-01-31")
  other.click("New")
  other.click("Example: one ratification short")
  expect tab.is_disabled("Save") and tab.value("Date of the action") == "2027-01-31"
}

// An id can come to mean another State, or none, so no form may go on holding one.
test "no form can be saved with what it picked before another tab changed the States" {
  tab = open_tab("/")
  forms: List<List<Str>> = [
    ["Go back to 13 October 2025", "Record a ratification by Belmora"],
    ["Signature by Belmora on 12 March 2024"],
    ["States", "Change Belmora"],
  ]
  replaced = json.encode(amber_sea.treaty()).replace("Belmora", "Aach")
  for clicks in forms {
    tab.store(:unsent, "treaty", json.encode(amber_sea.treaty()))
    tab.reload()
    for target in clicks { tab.click(target) }
    expect tab.is_enabled("Save")
    tab.store(:unsent, "treaty", replaced)
    expect tab.count(css("dialog .primary:enabled")) == 0
  }
}

test "a stray click beside the form doesn't lose what was entered" {
  tab = open_tab("/")
  tab.click("Record an action")
  tab.type("Date of the action", "2027-01-31")
  click_beside_dialog(tab)
  expect tab.value("Date of the action") == "2027-01-31"
}
