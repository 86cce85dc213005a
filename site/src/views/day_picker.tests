import test_tabs { open_blank_tab, open_tab, wait }
import time
import ./reading { headline, look_at, record, shown_day }

with test_tabs

test "nobody is bound until the very day that the treaty takes effect" {
  tab = open_tab("/")
  look_at(tab, "2026-01-13")
  expect headline(tab) == "Enters into force on 14 January 2026"
  expect tab.is_visible("0 of 16") and tab.is_visible("3 later actions left out")
  tab.click("Next event")
  expect headline(tab) == "In force since 14 January 2026" and tab.is_visible("12 of 16")
}

test "the steps go on past the last action, to the dates that it leads to" {
  tab = open_tab("/")
  tab.click("Next event")
  expect shown_day(tab) == "2026-10-21" and tab.is_visible("14 of 16")
  tab.click("Next event")
  expect shown_day(tab) == "2026-11-11" and tab.is_visible("13 of 16")
  expect tab.is_disabled("Next event")
  tab.click("Back to the latest action")
  tab.click("Previous event")
  expect shown_day(tab) == "2026-05-11"
}

test "an action that's recorded while looking back isn't left out" {
  tab = open_tab("/")
  look_at(tab, "2025-01-01")
  record(tab, "Belmora", "Ratification", "2025-08-01")
  expect headline(tab) == "In force since 1 November 2025"
}

test "a date can be typed a key at a time, though it's incomplete on the way" {
  tab = open_tab("/")
  field = each("At the close of", "but not before")
  tab.focus(field)
  for digit in "03042025".chars { tab.press("{digit}") }
  tab.focus("Title of the treaty")
  expect tab.value(field) == "2025-03-04" and tab.screen().contains("4 March 2025")
}

test "the day is shown even when it's past the last year that can be entered" {
  tab = open_tab("/")
  record(tab, "Belmora", "Ratification", "2999-12-31")
  tab.click("Next event")
  expect shown_day(tab) == "3000-01-30"
}

test "every day that the buttons lead to is shown, at both ends of the calendar" {
  tab = open_tab("/")
  for _ in 0..3 { tab.click("Remove condition (a)") }
  record(tab, "Belmora", "Ratification", "1800-01-01")
  record(tab, "Belmora", "Withdrawal", "2999-12-31")
  tab.click("Next event")
  expect shown_day(tab) == "3000-06-30"
  tab.click("Go back to 31 December 1799")
  expect shown_day(tab) == "1799-12-31"
  tab.click("Next event")
  expect shown_day(tab) == "1800-01-01"
  look_at(tab, "0226-01-01")
  look_at(tab, "1026-01-01")
  expect shown_day(tab) == "1800-01-01" and tab.is_visible("Enter a year from 1800 to 2999.")
  look_at(tab, "")
  expect shown_day(tab) == "2999-12-31"
}

test "Today goes to the reader's own date, even if the page has been open overnight" {
  tab = open_blank_tab()
  (zone, offset) = each(("Pacific/Kiritimati", 14h), ("Pacific/Pago_Pago", -11h))
  tab.set_time_zone(zone)
  tab.visit("/")
  for _ in 0..2 {
    tab.click("Today")
    expect shown_day(tab) == "{time.date(Clock.now() + offset)}"
    wait(24h)
  }
}

test "the two arrows stay side by side on a phone of any width" {
  set_time_limit(120s)
  tab = open_tab("/")
  for width in 300..=440 by 10 {
    tab.resize(width, 800)
    (previous, next) = (tab.bounding_box("Previous event"), tab.bounding_box("Next event"))
    expect next.y == previous.y and previous.x < next.x < previous.x + 2.0 * previous.width
  }
}
