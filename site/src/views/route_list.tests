import test_tabs { BrowserTab, css, open_tab, role }
import ../rules/calendar { day_of }
import ../rules/clause { Clause }
import ../rules/condition { Count }
import ../rules/route { Route }
import ./four_states { open_with }
import ./reading { enter, headline, trigger }

with test_tabs

fn open_with_second_route() -> BrowserTab {
  tab = open_tab("/")
  tab.click("Add a route")
  tab
}

test "a route starts as a copy of route 1, and is then changed by itself" {
  tab = open_with_second_route()
  expect tab.value("Number in (a) of route 2") == "10"
    and tab.value("Opening date of route 2") == ""
  expect headline(tab) == "In force since 14 January 2026"
  tab.click("Remove condition (b) of route 2")
  expect headline(tab) == "In force since 28 October 2025"
  enter(tab, "Opening date of route 2", "2025-08-15")
  enter(tab, "Number in (a) of route 1", "12")
  tab.reload()
  expect headline(tab) == "In force since 15 November 2025"
  expect tab.value("Number in (a) of route 2") == "10" and tab.count(css(".route li")) == 5
  enter(tab, "Opening date of route 2", "")
  expect headline(tab) == "In force since 28 October 2025"
}

test "there are up to four routes, and any but the first can be removed" {
  tab = open_with_second_route()
  enter(tab, "Number in (a) of route 2", "2")
  tab.click("Add a route")
  expect tab.value("Number in (a) of route 3") == "10"
  enter(tab, "Number in (a) of route 3", "3")
  tab.click("Add a route")
  expect not tab.is_visible("Add a route") and not tab.is_visible("Remove route 1")
  tab.click("Remove route 2")
  expect tab.value("Number in (a) of route 2") == "3" and tab.count(css(".route")) == 3
  tab.click("Undo")
  expect tab.value("Number in (a) of route 2") == "2" and tab.count(css(".route")) == 4
}

test "a state can't be deleted while any route names it" {
  tab = open_with_second_route()
  tab.click("Add a condition to route 2")
  tab.click("One particular State")
  expect tab.value("State in (d) of route 2") == "1"
  tab.click(role(:tab, "States"))
  tab.click("Change Aldermark")
  tab.click("Delete")
  expect tab.is_visible("The clause names this State. Remove that condition first.")
}

test "the article has each route's own conditions" {
  tab = open_with_second_route()
  for _ in 0..2 { tab.click("Remove condition (b) of route 2") }
  enter(tab, "Opening date of route 2", "2025-08-15")
  expect tab.texts(css(".alternative :is(p, li)")) == [
    "Route 1, open at all times, requires that they:",
    "number at least ten;",
    "include at least two coastal States; and",
    "account for at least half of the region’s population; or",
    "Route 2, open from 15 August 2025, requires that they:",
    "number at least ten.",
  ]
}

test "once a route is removed, those after it are renumbered, and each keeps its own opening" {
  asked: List<(Str, Count)> = [("2026-06-01", 3), ("2026-07-01", 2), ("2026-08-01", 1)]
  fallbacks =
    asked.map(((day, count)) => Route { opens: day_of(day), conditions: [:states(count)] })
  tab = open_with(Clause { conditions: [:states(4)], fallbacks }, [])
  tab.click("Remove route 2")
  expect tab.is_visible("Route 2 opens on 1 July 2026, and the States that count already meet it.")
  enter(tab, "Opening date of route 3", "2026-05-01")
  tab.reload()
  for (route, opens, count) in [(2, "2026-07-01", "2"), (3, "2026-05-01", "1")] {
    expect tab.value("Opening date of route {route}") == opens
    expect tab.value("Number in (a) of route {route}") == count
  }

  tab.click("Next event")
  expect trigger(tab) == "Opening of route 3 on 1 May 2026"
  expect headline(tab) == "Enters into force on 1 August 2026"
}
