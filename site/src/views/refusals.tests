// The numbers and dates that the forms refuse, whatever else is done before they're saved. The
// dates that have no form around them are in date_field.tests.
import test_tabs { BrowserTab, css, open_tab, role }
import ../examples/invent
import ../rules/clause { Clause }
import ../rules/condition { Portion }
import ../rules/fixtures { tons }
import ../rules/register { Profile }
import ../rules/treaty { Treaty }
import ./four_states {
  begin_naming_10_may, correct_corvo, date_stands, half_of_coastal_tonnage, names_10_may, naming,
  naming_box, open_coastal_share, open_naming_10_may, open_treaty, open_with,
}
import ./reading { begin_action, begin_state, headline, press_keys, previewed, rows }

with test_tabs

const groups = "Groups it belongs to"

fn saved(tab: BrowserTab) -> Text? { tab.stored(:unsent, "treaty") }

fn expect_refusal(tab: BrowserTab) {
  before = saved(tab)
  for button in tab.texts(css("dialog footer button:enabled")) {
    if button.starts_with("Save") { tab.click(button) }
    expect saved(tab) == before and tab.is_visible("Cancel")
  }
}

// Bad numbers, in the form for a state.

test "a figure has to be a whole number from 0 to 100 billion, whichever button saves it" {
  tab = open_coastal_share()
  begin_state(tab, "Aach", "10")
  button = each("Save", "Save and add another")
  for figure in ["-1", "1.5", "100000000001", "many"] {
    tab.type("Figure for tonnage", figure)
    tab.click(button)
    expect tab.value("Name") == "Aach" and tab.count(css("tbody tr")) == 4
    expect tab.value("Figure for tonnage") == figure
  }

  tab.type("Figure for tonnage", "100,000,000,000")
  tab.click(button)
  expect rows(tab)[0] == "Aach | 10 | 50.0% | 100,000,000,000"
}

test "bad numbers are refused one at a time, and a figure of 0 isn't a blank" {
  tab = open_with(date_stands, [])
  problem = css("dialog [role=alert]")
  tab.click(role(:tab, "States"))
  tab.click("Change Brisa")
  tab.type("Number of people", "0")
  tab.type("Figure for tonnage", "12.5")
  tab.click("Save")
  expect tab.texts(problem)
    == ["The number of people has to be a whole number from 1 to 100 billion."]
  tab.type("Number of people", "2")
  expect tab.texts(problem) == []
  tab.click("Save")
  expect tab.texts(problem)
    == ["The figure for tonnage has to be a whole number from 0 to 100 billion, or a blank."]
  tab.type("Figure for tonnage", "0")
  tab.click("Save")
  expect tab.is_visible("Brisa was saved.") and rows(tab)[1] == "Brisa | coastal | 2 | 20.0% | 0"
}

// Arden has ratified, and would have half of the tonnage if Brisa's were blank.
fn open_short_of_half() -> BrowserTab {
  states = [
    Profile { name: "Arden", population: 1, groups: ["coastal"], figures: tons(600) },
    Profile { name: "Brisa", population: 1, figures: tons(1000) },
  ]
  tab = open_treaty(Treaty {
    title: "Draft",
    measures: ["tonnage"],
    clause: Clause { conditions: [:portion(Portion { ..half_of_coastal_tonnage, group: none })] },
    register: invent.register_of(states, [("2026-01-01", "Arden", :ratification)]),
  })

  tab.click(role(:tab, "States"))
  tab
}

test "a bad figure is still refused after a group is clicked, until it's corrected or emptied" {
  tab = open_short_of_half()
  (wrong, right, shown, verdict) = each(
    ("1 200", "1200", "1,200", "The conditions are not yet met"),
    ("12.5", "", "blank", "Enters into force on 1 April 2026"),
  )
  tab.click("Change Brisa")
  tab.type("Figure for tonnage", wrong)
  tab.click("Groups it belongs to")
  tab.click(role(:option, "coastal"))
  tab.click("Save")
  expect rows(tab)[1] == "Brisa | 1 | 50.0% | 1,000" and tab.value("Figure for tonnage") == wrong
  tab.type("Figure for tonnage", right)
  tab.click("Save")
  expect rows(tab)[1] == "Brisa | coastal | 1 | 50.0% | {shown}" and headline(tab) == verdict
}

// Each of these changes the page.
type InStateForm = pick_group | remove_group | type_group | retype_name

fn InStateForm.do(self, tab: BrowserTab) {
  match self {
    :pick_group => for target in [groups, role(:option, "coastal")] { tab.click(target) }
    :remove_group => tab.click("Remove: coastal")
    :type_group => {
      tab.type(groups, "alpine")
      tab.click("Name")
    }
    :retype_name => tab.type("Name", "Aach")
  }
}

test "a number that doesn't read stays in its field, and no state is saved without it" {
  set_time_limit(120s)
  tab = open_with(date_stands, [])
  tab.click(role(:tab, "States"))
  form = each("Change Arden", "Add a State")
  for field in ["Figure for tonnage", "Number of people"] {
    for wrong in ["1 200", "12.5", "-1", "100000000001"] {
      tab.click(form)
      tab.type("Name", "Ardenne")
      tab.type("Number of people", "6")
      tab.type(field, wrong)
      for step in InStateForm.all {
        step.do(tab)
        expect (step, tab.value(field)) == (step, wrong)
      }

      expect_refusal(tab)
      expect tab.value(field) == wrong
      tab.click("Cancel")
    }
  }
}

test "a figure that doesn't read is still refused after another tab has changed the treaty" {
  (tab, other) = (open_with(date_stands, []), open_tab("/"))
  begin_state(tab, "Aach", "6")
  tab.type("Figure for tonnage", "1 200")
  other.click("Add a route")
  expect_refusal(tab)
  expect tab.value("Figure for tonnage") == "1 200"
}

// Named days that are too early, in the form for an action.

test "the form refuses a named day before the ratification, whichever is corrected" {
  tab = open_naming_10_may()
  (field, wrong, named, right) = each(
    ("Named day", "2026-04-30", "30 April", "2026-05-01"),
    ("Date of the action", "2026-05-11", "10 May", "2026-05-10"),
  )
  tab.click(correct_corvo)
  tab.type(field, wrong)
  expect previewed(tab) == "The named day, {named} 2026, can’t be before the date of the action."
  expect tab.is_disabled("Save")
  tab.type(field, right)
  expect tab.is_enabled("Save")
}

test "a correction with the box unticked keeps the named day, and can't pass it" {
  tab = open_naming_10_may()
  tab.click(naming_box)
  tab.click(correct_corvo)
  tab.type("Date of the action", "2026-05-11")
  expect tab.is_disabled("Save") and previewed(tab).ends_with("first tick “{naming_box}”.")
  tab.type("Date of the action", "2026-05-02")
  expect previewed(tab) == "A latecomer’s ratification, which takes effect on 1 June 2026."
  tab.click("Save")
  tab.click(naming_box)
  expect rows(tab)[0] == "2 May 2026 | Corvo | Ratification | {names_10_may}"
}

// Mistyped dates, in the same form.

test "a named day that doesn't read isn't saved as a blank" {
  set_time_limit(120s)
  tab = open_with(naming, [])
  begin_action(tab, "Corvo", "Ratification", "2026-05-01")
  if each(true, false) {
    tab.type("Named day", "0226-05-10")
  } else {
    tab.focus("Named day")
    for digit in "0510".chars { tab.press("{digit}") }
  }

  for button in ["Save and add another", "Save"] {
    tab.click(button)
    expect tab.is_visible("Cancel") and tab.is_disabled("Undo")
  }
}

test "a mistyped named day is left out of the preview, and either button points it out" {
  tab = open_with(naming, [])
  begin_action(tab, "Corvo", "Ratification", "2026-05-01")
  press_keys(tab, "Named day", "09 31 2026")
  for button in ["Save and add another", "Save"] {
    expect previewed(tab) == "A latecomer’s ratification, which takes effect on 31 May 2026."
    tab.click(button)
    expect tab.is_visible("Cancel") and tab.is_disabled("Undo") and tab.is_focused("Named day")
  }
}

test "a named day that's only begun is marked as wrong, whichever button is pressed" {
  tab = open_with(naming, [])
  begin_action(tab, "Corvo", "Ratification", "2026-05-01")
  press_keys(tab, "Named day", "05")
  tab.click(each("Save and add another", "Save"))
  expect tab.count(css("#named-day:user-invalid")) == 1
}

test "a mistyped named day isn't saved as a blank after a change of kind and back" {
  tab = open_naming_10_may()
  tab.click(correct_corvo)
  press_keys(tab, "Named day", "09 31 2026")
  for button in ["Signature", "Ratification", "Save"] { tab.click(button) }
  expect rows(tab)[0] == "1 May 2026 | Corvo | Ratification | {names_10_may}"
}

test "no action is saved without a date that was mistyped" {
  set_time_limit(120s)
  tab = open_naming_10_may()
  form = each(correct_corvo, "Record an action")
  for field in ["Named day", "Date of the action"] {
    for keys in ["09 31 2026", "09 30 26", "09 30 3000", "09 tab backspace"] {
      tab.click(form)
      press_keys(tab, field, keys)
      tab.click(css("dialog h2"))
      tab.type(css("#acting-state"), "Dalby")
      for kind in ["Ratification", "Signature", "Withdrawal", "Ratification"] { tab.click(kind) }
      expect_refusal(tab)
      tab.click("Cancel")
    }
  }
}

test "a mistyped named day doesn't stop a signature, and can be corrected" {
  tab = begin_naming_10_may()
  press_keys(tab, "Named day", "09 31 2026")
  tab.click("Signature")
  tab.click("Save and add another")
  expect rows(tab)[0].starts_with("1 May 2026 | Corvo | Signature")
  tab.type(css("#acting-state"), "Corvo")
  tab.click("Ratification")
  expect tab.count(css("dialog input:invalid")) == 0
  press_keys(tab, "Named day", "09 31 2026 shift+tab 30")
  tab.click("Save")
  expect rows(tab)[0].ends_with("It names 30 September 2026.")
}
