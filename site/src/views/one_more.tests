import test_tabs { css, open_tab }
import ./four_states { open_with_only, two_routes }
import ./reading { enter, headline, look_at, record, trigger }

with test_tabs

test "on the eve of the trigger, any coastal state would do, and one can be recorded" {
  tab = open_tab("/")
  expect tab.texts(css(".one-more b")) == ["Belmora, Dravonia, Elstrand or Marisca"]
  tab.click("Go back to 13 October 2025")
  expect tab.texts(css(".candidates button")) == ["Belmora", "Dravonia", "Elstrand", "Marisca"]
  tab.click("Record a ratification by Elstrand")
  tab.click("Save")
  expect trigger(tab) == "Ratification by Elstrand on 13 October 2025"
  expect headline(tab) == "Enters into force on 13 January 2026"
}

test "if no one state is enough, each is shown with what would be missing" {
  tab = open_tab("/")
  look_at(tab, "2025-04-07")
  expect tab.is_visible("No single ratification would be enough.")
  tab.click("Why nine States would fall short")
  expect tab.texts(css(".one-more li"))[..3] == [
    "With Aldermark, it still needs two more States and one more coastal State.",
    "With Belmora, it still needs two more States.",
    "With Dravonia, it still needs two more States and 10,500,000 more people.",
  ]
}

test "a clause that can't be met has no candidates" {
  tab = open_tab("/")
  tab.type("Group in (b)", "island")
  expect tab.texts(css(".one-more .lead")) == ["No number of ratifications would do."]
}

test "a long list of states that would have done is given as a number" {
  tab = open_tab("/")
  tab.click("Remove condition (b)")
  expect tab.texts(css(".one-more b")) == ["any one of 7 States"]
}

test "the heading says whether one state would do, or any of several" {
  tab = open_tab("/")
  look_at(tab, "2025-10-13")
  expect tab.texts(css(".one-more .lead")) == ["Any one of these would complete the conditions."]
  tab.click("New")
  tab.click("Example: one ratification short")
  expect tab.texts(css(".one-more .lead")) == ["Only this one would complete the conditions."]
}

test "if the trigger took two ratifications on one day, no single one would have done" {
  tab = open_tab("/")
  enter(tab, "Number in (b)", "3")
  record(tab, "Belmora", "Ratification", "2025-10-14")
  expect trigger(tab) == "Ratification by Belmora on 14 October 2025"
  expect tab.texts(css(".one-more .muted"))
    == ["The day before the trigger, no single ratification would have been enough."]
}

test "only the routes that are open are tried, and each has its own shortfalls" {
  tab = open_with_only(two_routes, [("01-01", "Arden", :ratification)])
  look_at(tab, "2026-06-30")
  expect tab.is_visible("No single ratification would be enough.")
  tab.click("Why three States would fall short")
  expect tab.texts(css(".one-more li"))[0] == "With Brisa, route 1 still needs two more States."
  look_at(tab, "2026-07-01")
  expect tab.texts(css(".candidates button")) == ["Brisa"]
  expect tab.texts(css(".one-more li"))[0]
    == "With Corvo, route 1 still needs two more States; route 2 still needs 15 more in tonnage."
}

test "a clause isn't called hopeless while any route could be met, even one that's yet to open" {
  tab = open_with_only(two_routes, [("01-01", "Arden", :ratification)])
  enter(tab, "Number in (a) of route 1", "5")
  expect tab.texts(css(".one-more .lead")) == ["No single ratification would be enough."]
  enter(tab, "Number in (a) of route 2", "5")
  expect tab.texts(css(".one-more .lead")) == ["No number of ratifications would do."]
}
