// An entry that a form should refuse is still refused, whatever else is done before it's saved.
import test_tabs { BrowserTab, css, open_tab, role }
import ../rules/clause { Clause }
import ./four_states { date_stands, open_with }
import ./reading { begin_action, begin_state, press_keys, rows }

with test_tabs

const groups = "Groups it belongs to"

fn saved(tab: BrowserTab) -> Text? { tab.stored(:unsent, "treaty") }

fn expect_refusal(tab: BrowserTab) {
  before = saved(tab)
  for button in tab.texts(css("dialog footer button:enabled")) {
    if button.starts_with("Save") { tab.click(button) }
    expect saved(tab) == before and tab.is_visible("Cancel")
  }
}

// Each of these changes the page.
type InStateForm = pick_group | remove_group | type_group | retype_name

fn InStateForm.do(self, tab: BrowserTab) {
  match self {
    :pick_group => for target in [groups, role(:option, "coastal")] { tab.click(target) }
    :remove_group => tab.click("Remove: coastal")
    :type_group => {
      tab.type(groups, "alpine")
      tab.click("Name")
    }
    :retype_name => tab.type("Name", "Aach")
  }
}

test "a number that doesn't read stays in its field, and no state is saved without it" {
  set_time_limit(120s)
  tab = open_with(date_stands, [])
  tab.click(role(:tab, "States"))
  form = each("Change Arden", "Add a State")
  for field in ["Figure for tonnage", "Number of people"] {
    for wrong in ["1 200", "12.5", "-1", "100000000001"] {
      tab.click(form)
      tab.type("Name", "Ardenne")
      tab.type("Number of people", "6")
      tab.type(field, wrong)
      for step in InStateForm.all {
        step.do(tab)
        expect (step, tab.value(field)) == (step, wrong)
      }

      expect_refusal(tab)
      expect tab.value(field) == wrong
      tab.click("Cancel")
    }
  }
}

test "a figure that doesn't read is still refused after another tab has changed the treaty" {
  (tab, other) = (open_with(date_stands, []), open_tab("/"))
  begin_state(tab, "Aach", "6")
  tab.type("Figure for tonnage", "1 200")
  other.click("Add a route")
  expect_refusal(tab)
  expect tab.value("Figure for tonnage") == "1 200"
}

fn open_naming_10_may() -> BrowserTab {
  tab = open_with(Clause { ..date_stands, allows_named_days: true }, [])
  tab.click(role(:tab, "Register"))
  begin_action(tab, "Corvo", "Ratification", "2026-05-01")
  tab.type("Named day", "2026-05-10")
  tab
}

test "no action is saved without a date that was mistyped" {
  set_time_limit(120s)
  tab = open_naming_10_may()
  tab.click("Save")
  form = each("Correct: Ratification by Corvo on 1 May 2026", "Record an action")
  for field in ["Named day", "Date of the action"] {
    for keys in ["09 31 2026", "09 30 26", "09 30 3000", "09 tab backspace"] {
      tab.click(form)
      press_keys(tab, field, keys)
      tab.click(css("dialog h2"))
      tab.type(css("#acting-state"), "Dalby")
      for kind in ["Ratification", "Signature", "Withdrawal", "Ratification"] { tab.click(kind) }
      expect_refusal(tab)
      tab.click("Cancel")
    }
  }
}

test "a mistyped named day doesn't stop a signature, and can be corrected" {
  tab = open_naming_10_may()
  press_keys(tab, "Named day", "09 31 2026")
  tab.click("Signature")
  tab.click("Save and add another")
  expect rows(tab)[0].starts_with("1 May 2026 | Corvo | Signature")
  tab.type(css("#acting-state"), "Corvo")
  tab.click("Ratification")
  expect tab.count(css("dialog input:invalid")) == 0
  press_keys(tab, "Named day", "09 31 2026 shift+tab 30")
  tab.click("Save")
  expect rows(tab)[0].ends_with("It names 30 September 2026.")
}
