// The dates that have no form around them, typed a key at a time and month first.
import test_tabs { BrowserTab, css }
import ../rules/calendar { day_of }
import ../rules/clause { Clause }
import ../rules/route { Route }
import ./four_states { date_stands, open_with, open_with_only }
import ./reading { headline, press_keys, shown_day }

with test_tabs

const earliest = "but not before"
const opening = "Opening date of route 2"
const chosen = "At the close of"
const june = day_of("2026-06-01")
const from_june = Clause { ..date_stands, not_before: june }
const fallback = Route { opens: june, conditions: [:states(1)] }
const notice = css("#notices, .toast")

fn key_in(tab: BrowserTab, field: Str, keys: Str) {
  press_keys(tab, field, keys)
  tab.click(css("h1"))
}

test "a refused earliest date leaves the clause as it was, even after a reload" {
  tab = open_with(from_june, [])
  (keys, reason) = each(("09 31 2026", "invalid date"), ("12 31 27", "Enter the year in full."))
  key_in(tab, earliest, keys)
  expect tab.has_text(notice, reason)
  for _ in 0..2 {
    expect headline(tab) == "Enters into force on 1 June 2026" and tab.is_disabled("Undo")
    expect tab.value(earliest) == "2026-06-01"
    expect tab.has_text(css(".paper"), "not before 1 June 2026")
    tab.reload()
  }
}

test "a good earliest date is one step for Undo, and emptying the field removes it" {
  tab = open_with(from_june, [])
  key_in(tab, earliest, "12 15 2027")
  expect headline(tab) == "Enters into force on 15 December 2027"
  tab.click("Undo")
  expect headline(tab) == "Enters into force on 1 June 2026" and tab.is_disabled("Undo")
  tab.click("Redo")
  expect headline(tab) == "Enters into force on 15 December 2027"
  key_in(tab, earliest, "backspace tab backspace tab backspace")
  expect headline(tab) == "Enters into force on 2 April 2026"
}

test "a refused date moves neither a route's opening nor the chosen day" {
  clause = Clause { ..date_stands, fallbacks: [fallback] }
  tab = open_with_only(clause, [("01-01", "Arden", :ratification)])
  key_in(tab, opening, "09 31 2026")
  expect tab.has_text(css(".paper"), "Route 2, open from 1 June 2026")
  key_in(tab, chosen, "09 31 2026")
  expect shown_day(tab) == "2026-01-01" and tab.texts(css(".later span")) == ["1 Jan 2026"]
}
