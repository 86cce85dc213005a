import test_tabs { css, open_tab }
import ./reading { enter, headline }

with test_tabs

// The example's conditions are met on 14 October 2025.
test "each way to reckon the wait moves the start date" {
  tab = open_tab("/")
  tab.type("General wait: reckoning", "months later, then the next 1st")
  expect headline(tab) == "In force since 1 February 2026"
  tab.type("General wait: reckoning", "days later")
  enter(tab, "General wait: length", "90")
  expect headline(tab) == "In force since 12 January 2026"
  tab.type("General wait: reckoning", "on the same day")
  expect headline(tab) == "In force since 14 October 2025"
}

test "each period has its own menus, and its own place in the article" {
  tab = open_tab("/")
  expect ["General wait", "Latecomer’s wait", "Notice"].map(name => tab.value("{name}: length"))
    == ["3", "30", "6"]
  tab.type("Notice: reckoning", "days later")
  expect tab.has_text(css(".paper"), "six days after the day it is notified")
}

test "an earliest date leaves nobody bound until then, and can be cleared" {
  tab = open_tab("/")
  enter(tab, "but not before", "2030-01-01")
  expect headline(tab) == "Enters into force on 1 January 2030"
  expect tab.is_visible("0 of 16") and tab.is_visible("the earliest date that the clause allows")
  enter(tab, "but not before", "0030-01-01")
  expect headline(tab) == "Enters into force on 1 January 2030"
  enter(tab, "but not before", "")
  expect headline(tab) == "In force since 14 January 2026"
}

test "a length that makes no sense leaves the clause alone" {
  tab = open_tab("/")
  enter(tab, "General wait: length", each("", "0", "-2", "1.5", "1000"))
  expect headline(tab) == "In force since 14 January 2026" and tab.is_disabled("Undo")
  expect tab.value("General wait: length") == "3"
}

test "a change can be undone and redone, and outlasts a reload" {
  tab = open_tab("/")
  enter(tab, "General wait: length", "4")
  tab.click("Undo")
  expect headline(tab) == "In force since 14 January 2026"
  tab.press("ctrl+shift+z")
  tab.reload()
  expect headline(tab) == "In force since 14 February 2026"
}

test "two tabs share the treaty, and neither can undo the other's work" {
  (first, second) = (open_tab("/"), open_tab("/"))
  enter(first, "Notice: length", "1")
  enter(second, "Latecomer’s wait: length", "45")
  expect first.is_disabled("Undo")
  expect first.has_text(css(".paper"), "45 days after the day of its ratification")
  expect second.has_text(css(".paper"), "one month after the day it is notified")
}

test "the box for named days starts unticked, and ticking it is saved and can be undone" {
  (tab, box) = (open_tab("/"), "A State may name its own date")
  paragraphs = css(".paper > ol > li")
  expect not tab.is_checked(box) and tab.count(paragraphs) == 4
  tab.click(box)
  expect tab.is_checked(box) and tab.count(paragraphs) == 5
  tab.click("Undo")
  expect not tab.is_checked(box) and tab.count(paragraphs) == 4
  tab.click("Redo")
  tab.reload()
  expect tab.is_checked(box) and tab.count(paragraphs) == 5
}
