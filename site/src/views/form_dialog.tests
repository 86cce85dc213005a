// What the forms for an action, a state and a measure have in common, and where they differ.
import test_tabs { BrowserTab, css, open_tab, role }
import ./four_states { date_stands, open_with }
import ./reading { begin_action, click_beside_dialog, previewed }

with test_tabs

fn notices(tab: BrowserTab) -> List<Text> {
  tab.texts(css(".toast")).map(text => text.replace(" ×", ""))
}

fn problems(tab: BrowserTab) -> List<Text> { tab.texts(css("dialog [role=alert]")) }

test "a form that changes something closes when another tab changes the treaty, and says so" {
  (tab, other) = (open_with(date_stands, []), open_tab("/"))
  (sheet, button, title, closed) = each(
    ("States", "Change the measure tonnage", "Change a measure", "this measure’s form"),
    ("States", "Change Brisa", "Change a State", "this State’s form"),
    ("Timeline", "Ratification by Brisa on 2 January 2026", "Correct an action", "this correction"),
  )
  tab.click(role(:tab, sheet))
  tab.click(button)
  expect tab.texts(css("dialog h2")) == [title]
  expect tab.texts(css("dialog footer button")) == ["Delete", "Cancel", "Save"]
  other.click("Add a route")
  expect tab.count(css("dialog")) == 0
  expect notices(tab) == ["Another tab changed the treaty, so {closed} was closed."]

  // A change that came before a form was opened doesn't close it.
  tab.click(button)
  expect tab.texts(css("dialog h2")) == [title]
}

test "a new action keeps its date when another tab changes the treaty, but not its state" {
  (tab, other) = (open_with(date_stands, []), open_tab("/"))
  begin_action(tab, "Corvo", "Ratification", "2026-05-01")
  other.click("Add a route")
  expect tab.value("Date of the action") == "2026-05-01"
  expect notices(tab) == ["Another tab changed the treaty, so choose the State again."]
  expect previewed(tab) == "Choose a State to see what this would do."
}

test "a new measure keeps its name when another tab changes the treaty" {
  (tab, other) = (open_with(date_stands, []), open_tab("/"))
  tab.click("Add a measure")
  tab.type("Name", "emissions")
  other.click("Add a route")
  expect tab.value("Name") == "emissions" and notices(tab) == []
  expect tab.texts(css("dialog footer button")) == ["Cancel", "Save"]
  tab.click("Save")
  expect tab.texts(css(".measures span")) == ["population", "tonnage", "emissions"]
}

test "a form's message outlasts a click beside it, but isn't there in the next form" {
  tab = open_with(date_stands, [])
  tab.click("Add a measure")
  tab.type("Name", "Tonnage")
  tab.click("Save")
  click_beside_dialog(tab)
  expect tab.value("Name") == "Tonnage"
  expect problems(tab) == ["There is already a measure named “tonnage”."]
  for title in ["Add a State", "Add a measure"] {
    tab.press("escape")
    expect tab.count(css("dialog")) == 0
    tab.click(title)
    expect tab.texts(css("dialog h2")) == [title]
      and tab.value("Name") == ""
      and problems(tab) == []
  }
}
