import json
import test_tabs { BrowserTab, css, open_tab, role }
import ../rules/clause { Clause }
import ../rules/condition { Condition }
import ./four_states { open_treaty }
import ./reading { begin_state, enter, headline, look_at, open_file, record, trigger }

with test_tabs

fn start(choice: Str) -> BrowserTab {
  tab = open_tab("/")
  look_at(tab, "2024-01-01")
  tab.click("New")
  tab.click(choice)
  tab
}

test "a treaty can be built from nothing" {
  tab = start("A blank treaty")
  expect tab.is_disabled("Record an action") and tab.is_visible("Add the region’s States to begin.")
  tab.click(role(:tab, "Register"))
  expect tab.is_visible("No actions have been recorded yet.")
  begin_state(tab, "Aach", "10")
  tab.click("Save")
  record(tab, "Aach", "Signature", "2023-11-01")
  expect headline(tab) == "The conditions are not yet met"
  record(tab, "Aach", "Ratification", "2023-11-30")
  expect headline(tab) == "Enters into force on 29 February 2024"
}

test "the river agreement waits for one state" {
  tab = start("Example: one ratification short")
  expect tab.texts(css(".candidates button")) == ["Tessary"]
  tab.click("Record a ratification by Tessary")
  tab.click("Save")
  expect headline(tab) == "Enters into force on 1 October 2026"
}

test "the plateau's pact has a date, loses it, and gets another" {
  tab = start("Example: a wait that starts again")
  expect headline(tab) == "In force since 28 February 2026"
  look_at(tab, "2025-03-02")
  expect headline(tab) == "Enters into force on 24 April 2025"
  tab.click("Next event")
  expect headline(tab) == "The conditions are no longer met"
}

test "the straits agreement starts by its fallback route, unless the last two states ratify" {
  tab = start("Example: a fallback route, by share of trade")
  expect tab.texts(css(".meters b")) == ["6", "6", "90.0%"]
  tab.click("Next event")
  expect trigger(tab) == "Opening of route 2 on 1 July 2026"
  for state in ["Farrow", "Hesper"] { record(tab, state, "Ratification", "2026-05-04") }
  expect trigger(tab) == "Ratification by Hesper on 4 May 2026, by route 1"
}

test "a downloaded treaty opens in another browser, and Undo brings back what it replaced" {
  tab = start("Example: a wait that starts again")
  tab.type("Title of the treaty", "Draft 2")
  tab.click("Download")
  file = tab.downloads()[0]
  expect file.name == "Draft 2.json"

  other = open_tab("/", browser: "colleague")
  open_file(other, file.name, file.body)
  expect other.value("Title of the treaty") == "Draft 2"
  expect trigger(other) == "Ratification by Caldera on 31 August 2025"
  other.click("Undo")
  expect trigger(other) == "Ratification by Marisca on 14 October 2025"
}

test "a treaty with no title and 28 conditions can be copied and downloaded" {
  clause = Clause { conditions: List.filled(28, Condition.states(1)) }
  tab = open_treaty(Treaty { ..Treaty.blank(), title: "", clause })
  tab.click("Copy article")
  items = (tab.copied() else "").lines().filter(line => line.starts_with("   ("))
  expect items[25..] == [
    "   (z) number at least one;",
    "   (aa) number at least one; and",
    "   (ab) number at least one.",
  ]
  tab.click("Download")
  expect tab.downloads().map(file => file.name) == ["Treaty.json"]
}

fn refuses(tab: BrowserTab, contents: [u8], reason: Str) -> Bool {
  open_file(tab, "bad.json", contents)
  tab.is_visible("That file isn’t a treaty that this page can read. {reason}".trim())
    and tab.is_disabled("Undo")
}

test "a file that isn't a sound treaty changes nothing" {
  tab = open_tab("/")
  listed_twice = json.encode(amber_sea.treaty()).replace("Belmora", "Aldermark")
  expect refuses(tab, [0xff], "")
  expect refuses(tab, "", "(must be JSON, but is empty)")
  expect refuses(tab, "\{}", `("title": is needed)`)
  expect refuses(tab, listed_twice, `("register": must not list a state or an action twice)`)
}

test "a file with a slip that would change the answer unnoticed isn't opened" {
  tab = open_tab("/")
  sound = json.encode(amber_sea.treaty())
  slips: List<(Str, Str, Str)> = [
    (
      `"conditions"`,
      `"condition"`,
      `("clause": line 1: condition isn't allowed here. Did you mean conditions?)`,
    ),
    (`{"states":10}`, `{"named_state":44}`, "Its clause names a State that isn’t listed."),
    (
      `4500000,"groups":["coastal"]`,
      `4500000,"groups":["Coastal"]`,
      "It spells a group both as “Coastal” and as “coastal”.",
    ),
    ("Belmora", "Alder\u{ad}mark", "It lists Aldermark twice."),
    (`"id":43`, `"id":9223372036854775806`, "One of its ids is too large."),
  ]
  for (right, slip, reason) in slips { expect refuses(tab, sound.replace(right, slip), reason) }
}

test "a file that lists a state with two kinds of apostrophe isn't opened" {
  listed_twice = json.encode(amber_sea.treaty())
    .replace("Aldermark", "Port d'Or")
    .replace("Belmora", "Port d’Or")
  expect refuses(open_tab("/"), listed_twice, "It lists Port d'Or twice.")
}

test "a drafter is asked before their own work is replaced" {
  tab = open_tab("/")
  enter(tab, "Number in (a)", "12")
  tab.click("New")
  tab.click("Example: one ratification short")
  (answer, number) = each(("Cancel", "12"), ("Replace", "5"))
  tab.click(answer)
  expect tab.value("Number in (a)") == number
}

// This is a download from the page as it was before it had routes or measures.
const older_file: [u8] = embed "../examples/amber_sea_before_routes.json"

test "a treaty from before there were routes has the same answer and the same article" {
  tab = start("A blank treaty")
  if each(true, false) {
    open_file(tab, "older.json", older_file)
  } else {
    tab.store(:unsent, "treaty", older_file.utf8_lossy())
    tab.reload()
  }

  expect not tab.is_checked("A State may name its own date")
  expect headline(tab) == "In force since 14 January 2026"
  expect trigger(tab) == "Ratification by Marisca on 14 October 2025"
  for day in ["2026-09-21", "2025-04-07"] {
    look_at(tab, day)
    expect not tab.screen().lower_ascii().contains("route 1")
  }

  tab.click("Copy article")
  expect (tab.copied() else "").lines().filter(line => not line.is_empty()) == [
    "Entry into force",
    "1. This Treaty shall enter into force three months after the first day at the close of which "
      + "the States that have ratified it and not withdrawn:",
    "   (a) number at least ten;",
    "   (b) include at least two coastal States; and",
    "   (c) account for at least half of the region’s population.",
    "2. If those conditions cease to be met before this Treaty enters into force, the date of "
      + "entry into force shall not be affected.",
    "3. For a State that ratifies after the day from which that period runs, this Treaty shall enter "
      + "into force 30 days after the day of its ratification, but not before it has done so under "
      + "paragraph 1.",
    "4. A Party’s withdrawal shall take effect six months after the day it is notified. A ratification "
      + "that is withdrawn before it has taken effect shall not bind the State.",
  ]
}
