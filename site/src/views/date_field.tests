// The dates that have no form around them, typed a key at a time and month first.
import test_tabs { BrowserTab, css, open_tab, wait }
import ../rules/calendar { day_of }
import ../rules/clause { Clause }
import ../rules/route { Route }
import ./four_states { date_stands, open_with, open_with_only }
import ./reading { headline, press_keys, record, shown_day }

with test_tabs

const earliest = "but not before"
const opening = "Opening date of route 2"
const chosen = "At the close of"
const june = day_of("2026-06-01")
const from_june = Clause { ..date_stands, not_before: june }
const fallback = Route { opens: june, conditions: [:states(1)] }
const notice = css("#notices, .toast")

fn key_in(tab: BrowserTab, field: Str, keys: Str) {
  press_keys(tab, field, keys)
  tab.click(css("h1"))
}

test "a refused earliest date leaves the clause as it was, even after a reload" {
  tab = open_with(from_june, [])
  (keys, reason) = each(("09 31 2026", "invalid date"), ("12 31 27", "Enter the year in full."))
  key_in(tab, earliest, keys)
  expect tab.has_text(notice, reason)
  for _ in 0..2 {
    expect headline(tab) == "Enters into force on 1 June 2026" and tab.is_disabled("Undo")
    expect tab.value(earliest) == "2026-06-01"
    expect tab.has_text(css(".paper"), "not before 1 June 2026")
    tab.reload()
  }
}

test "a good earliest date is one step for Undo, and emptying the field removes it" {
  tab = open_with(from_june, [])
  key_in(tab, earliest, "12 15 2027")
  expect headline(tab) == "Enters into force on 15 December 2027"
  tab.click("Undo")
  expect headline(tab) == "Enters into force on 1 June 2026" and tab.is_disabled("Undo")
  tab.click("Redo")
  expect headline(tab) == "Enters into force on 15 December 2027"
  key_in(tab, earliest, "backspace tab backspace tab backspace")
  expect headline(tab) == "Enters into force on 2 April 2026"
}

test "a refused date moves neither a route's opening nor the chosen day" {
  clause = Clause { ..date_stands, fallbacks: [fallback] }
  tab = open_with_only(clause, [("01-01", "Arden", :ratification)])
  key_in(tab, opening, "09 31 2026")
  expect tab.has_text(css(".paper"), "Route 2, open from 1 June 2026")
  key_in(tab, chosen, "09 31 2026")
  expect shown_day(tab) == "2026-01-01" and tab.texts(css(".later span")) == ["1 Jan 2026"]
}

const every_field = [earliest, opening, chosen]

// The page follows the latest action, and Redo has a later one waiting.
fn open_every_field(clause: Clause) -> BrowserTab {
  tab = open_with(clause, [])
  record(tab, "Corvo", "Ratification", "2026-03-01")
  tab.click("Undo")
  expect tab.count(css("input[type=date]")) == every_field.size
  tab
}

// All that a date could change.
fn state_of(tab: BrowserTab) -> List<Text> {
  [tab.stored(:unsent, "treaty") else "", "{tab.is_enabled("Undo")} {tab.is_enabled("Redo")}"]
    + every_field.map(field => tab.value(field))
    + ["{tab.count(css("input[type=date]:invalid"))} unfinished"]
    + tab.texts(css(".verdict :is(h2, dd), .paper, .later span"))
}

test "no refused or unfinished date changes anything, in any field, however it's ended" {
  set_time_limit(120s)
  dated = Clause { ..from_june, fallbacks: [fallback] }
  undated = Clause { ..date_stands, fallbacks: [Route {}] }
  (field, clause) = each((earliest, dated), (opening, dated), (chosen, dated), (opening, undated))
  tab = open_every_field(clause)
  before = state_of(tab)
  refused = [
    "09 31 2026",
    "02 29 2027",
    "12 31 27",
    "12 31 1799",
    "02 03 3000",
    "11 backspace",
    "backspace tab backspace tab backspace 7",
  ]
  for keys in refused {
    for ends_with_enter in [false, true] {
      press_keys(tab, field, keys)
      expect tab.stored(:unsent, "treaty") == before[0]
      if ends_with_enter { tab.press("enter") } else { tab.click(css("h1")) }
      expect (keys, state_of(tab)) == (keys, before)
      expect tab.has_text(notice, "year") or tab.has_text(notice, "invalid date")
      tab.click(css("h1"))
      expect (keys, state_of(tab)) == (keys, before)
    }
  }

  tab.click("Redo")
  expect shown_day(tab) == "2026-03-01"
}

test "every good entry in the clause is one step for Undo, by keys or from the calendar" {
  set_time_limit(120s)
  field = each(earliest, opening)
  tab = open_every_field(Clause { ..from_june, fallbacks: [fallback] })
  entries = [
    ("12 15 2027", "2027-12-15"),
    ("01 01 1800 enter", "1800-01-01"),
    ("up up up", "2026-09-01"),
    ("09 31 2999 shift+tab 30", "2999-09-30"),
    ("space right right enter", "2026-06-03"),
    ("backspace tab backspace tab backspace", ""),
  ]
  for (keys, date) in entries {
    key_in(tab, field, keys)
    expect (keys, tab.value(field)) == (keys, date)
    tab.click("Undo")
    expect tab.value(field) == "2026-06-01" and tab.is_disabled("Undo")
  }

  key_in(tab, field, "06 01 2026")
  expect tab.is_disabled("Undo") and tab.is_enabled("Redo")
}

test "leaving the page keeps a good date that's still in its field, but not a refused one" {
  tab = open_with(from_june, [])
  (keys, kept) = each(("12 15 2027", "2027-12-15"), ("09 31 2026", "2026-06-01"))
  press_keys(tab, earliest, keys)
  if each(true, false) { tab.reload() } else { tab.close() }
  expect open_tab("/").value(earliest) == kept
}

test "a field still follows Undo and Redo after a refusal" {
  tab = open_with(date_stands, [])
  key_in(tab, earliest, "06 01 2026")
  key_in(tab, earliest, each("09 31 2026", "12 31 27"))
  for (button, date) in [("Undo", ""), ("Redo", "2026-06-01")] {
    tab.click(button)
    key_in(tab, earliest, "")
    expect tab.value(earliest) == date
  }
}

test "a refused date leaves another tab its steps of Undo" {
  (tab, other) = (open_with(from_june, []), open_tab("/"))
  other.click("Add a route")
  key_in(tab, earliest, "09 31 2026")
  expect other.is_enabled("Undo")
}

test "a press on the timeline chooses its own day, and no date that was being typed" {
  set_time_limit(120s)
  tab = open_with(from_june, [])
  press_keys(tab, each(earliest, chosen), "12 31 27")
  tab.click(css(".scrubber"))
  pressed = shown_day(tab)
  expect "2026-01-02" < pressed < "2026-06-01" and tab.value(earliest) == "2026-06-01"
  tab.click(css("h1"))
  expect shown_day(tab) == pressed and tab.is_disabled("Undo")
}

test "emptying the chosen day goes back to the latest action's, and shows it" {
  tab = open_with(from_june, [])
  if each(true, false) { key_in(tab, chosen, "03 04 2025") }
  key_in(tab, chosen, "backspace tab backspace tab backspace")
  expect shown_day(tab) == "2026-01-02" and tab.count(css(".toast")) == 0
}

test "a notice stays until the next entry, and is the only one" {
  tab = open_with(from_june, [])
  key_in(tab, earliest, "12 31 27")
  key_in(tab, earliest, "09 31 2026")
  wait(1m)
  expect tab.count(css(".toast")) == 1 and not tab.has_text(notice, "in full")
  expect tab.has_text(notice, "but not before: ")
  key_in(tab, earliest, "09 30 2026")
  expect tab.count(css(".toast")) == 0
}

test "the page follows the arrow keys in the chosen day, with no need to leave it" {
  tab = open_with(from_june, [])
  press_keys(tab, chosen, "up up")
  expect tab.texts(css(".later span")) == ["2 Mar 2026"]
}
