// What the whole page makes of a ratification that names a day. All dates are in 2026.
import test_tabs { BrowserTab, css, open_tab, role }
import ./four_states {
  begin_naming_10_may, correct_corvo, names_10_may, naming, naming_box, open_naming_10_may,
  open_with,
}
import ./reading {
  begin_action, headline, look_at, open_file, previewed, record, rows, shown_day, trigger, warning,
}

with test_tabs

fn sheet(tab: BrowserTab, name: Str) -> List<Text> {
  tab.click(role(:tab, name))
  rows(tab)
}

fn ratify(tab: BrowserTab, state: Str, day: Str, named: Str) {
  begin_action(tab, state, "Ratification", "2026-{day}")
  tab.type("Named day", "2026-{named}")
  tab.click("Save")
}

test "the form only has a named day for a ratification, and while the box is ticked" {
  tab = begin_naming_10_may()
  expect previewed(tab) == names_10_may and tab.count(css("#named-day")) == 1
  for kind in ["Signature", "Withdrawal"] {
    tab.click(kind)
    expect tab.count(css("#named-day")) == 0 and not previewed(tab).contains("names")
  }

  tab.click("Cancel")
  tab.click(naming_box)
  begin_action(tab, "Corvo", "Ratification", "2026-05-01")
  expect tab.count(css("#named-day")) == 0
}

test "a repeated ratification's named day has no effect, and isn't spoken of" {
  tab = open_with(naming, [("05-01", "Corvo", :ratification)])
  ratify(tab, "Corvo", "05-05", named: "05-10")
  expect sheet(tab, "Register")[0]
    == "5 May 2026 | Corvo | Ratification | No effect: this State is already counted."
  expect sheet(tab, "Dates by State")[2]
    == "Corvo | Awaiting its date | 1 May 2026 | 31 May 2026 | – | Latecomer’s own date"
}

test "a named day can be cleared, or goes with a correction to a signature, and Undo brings it back" {
  tab = open_naming_10_may()
  tab.click(correct_corvo)
  if each(true, false) { tab.click("Signature") } else { tab.type("Named day", "") }
  tab.click("Save")
  expect not (tab.stored(:unsent, "treaty") else "").contains("2026-05-10")
  tab.click("Undo")
  tab.reload()
  expect sheet(tab, "Register")[0] == "1 May 2026 | Corvo | Ratification | {names_10_may}"
}

test "one state's named day isn't carried over to the next" {
  tab = begin_naming_10_may()
  tab.click("Save and add another")
  expect tab.value("Named day") == "" and tab.value("Date of the action") == "2026-05-01"
}

test "a new action has no named day once another tab has unticked the box" {
  (tab, other) = (begin_naming_10_may(), open_tab("/"))
  other.click(naming_box)
  tab.type(css("#acting-state"), "Corvo")
  tab.click("Save")
  tab.click(naming_box)
  expect sheet(tab, "Register")[0].ends_with("takes effect on 31 May 2026.")
}

test "a state awaits the day that it names, which is its next event" {
  tab = open_naming_10_may()
  expect rows(tab)[0] == "1 May 2026 | Corvo | Ratification | {names_10_may}"
  expect shown_day(tab) == "2026-05-01"
  tab.click("Next event")
  expect shown_day(tab) == "2026-05-10" and tab.is_disabled("Next event")
  dates = "1 May 2026 | 10 May 2026 | – | Named by the State"
  expect sheet(tab, "Dates by State")[2] == "Corvo | Bound | {dates}"
  look_at(tab, "2026-05-09")
  expect rows(tab)[2] == "Corvo | Awaiting its date | {dates}"
  tab.click(role(:tab, "Timeline"))
  expect tab.is_visible(role(:img, "Counted from 1 May 2026"))
  expect tab.is_visible(role(:img, "Bound from 10 May 2026"))
}

test "a state can name the day that it ratifies, or one after a latecomer's wait" {
  tab = open_with(naming, [])
  (named, status, from) = each(("05-01", "Bound", "1 May"), ("09-01", "Awaiting its date", "1 Sep"))
  ratify(tab, "Corvo", "05-01", named: named)
  expect sheet(tab, "Dates by State")[2]
    == "Corvo | {status} | 1 May 2026 | {from} 2026 | – | Named by the State"
}

fn open_with_brisa_naming(day: Str) -> BrowserTab {
  tab = open_with(naming, [])
  tab.click("Ratification by Brisa on 2 January 2026")
  tab.type("Named day", "2026-{day}")
  tab.click("Save")
  tab
}

test "a trigger that names a later day is still the trigger, but leaves the start short" {
  tab = open_with_brisa_naming("06-01")
  expect trigger(tab) == "Ratification by Brisa on 2 January 2026"
  expect headline(tab) == "Enters into force on 2 April 2026"
  expect sheet(tab, "Register")[0]
    == "2 Jan 2026 | Brisa | Ratification | "
      + "Completes the conditions. The treaty takes effect on 2 April 2026. It names 1 June 2026."
  expect sheet(tab, "Dates by State")[..2] == [
    "Arden | Awaiting its date | 1 Jan 2026 | 2 Apr 2026 | – | General start date",
    "Brisa | Awaiting its date | 2 Jan 2026 | 1 Jun 2026 | – | Named by the State",
  ]
  one_short = "The States bound on 2 April 2026 fall short: the conditions need one more State."
  expect warning(tab) == one_short
  look_at(tab, "2026-01-01")
  expect tab.attribute(css(".caution .unseen"), "data-text") == one_short
}

test "a state that names a day before the start is held to the general date" {
  tab = open_with_brisa_naming("02-01")
  look_at(tab, "2026-04-01")
  expect tab.is_visible("0 of 4") and tab.count(css(".caution :is(strong, .unseen)")) == 0
  expect sheet(tab, "Dates by State")[1]
    == "Brisa | Awaiting its date | 2 Jan 2026 | 2 Apr 2026 | – | "
      + "Named by the State, held to the general date"
}

test "a state that withdraws before its named day is never bound, and on that day gives notice" {
  tab = open_with(naming, [])
  ratify(tab, "Corvo", "05-01", named: "09-01")
  (day, row, effect) = each(
    ("08-31", "Withdrawn | 1 May 2026 | – | –", "Withdrawn before it took effect."),
    (
      "09-01",
      "Bound, leaving | 1 May 2026 | 1 Sep 2026 | 1 Mar 2027 | Named by the State",
      "A latecomer’s ratification, which takes effect on 1 September 2026.",
    ),
  )
  record(tab, "Corvo", "Withdrawal", "2026-{day}")
  expect sheet(tab, "Dates by State")[2] == "Corvo | {row}"
  expect sheet(tab, "Register")[1].ends_with("| {effect} It names 1 September 2026.")
}

test "a state that names the day of its release is bound without a break" {
  tab = open_with(naming, [("05-01", "Arden", :withdrawal)])
  ratify(tab, "Arden", "10-15", named: "11-01")
  expect sheet(tab, "Register")[0].ends_with(
    "| Takes effect on 1 November 2026, in time to keep the State bound. It names 1 November 2026."
  )
  expect sheet(tab, "Dates by State")[0]
    == "Arden | Bound | 1 Jan 2026 | 2 Apr 2026 | – | General start date"
  tab.click("Undo")
  record(tab, "Arden", "Ratification", "2026-10-15")
  expect rows(tab)[0]
    == "Arden | Bound, leaving | 1 Jan 2026 | 2 Apr 2026 | 1 Nov 2026 | "
      + "General start date Also bound from 14 November 2026"
}

test "a download has the same answers, but is refused once it names too early a day" {
  tab = open_naming_10_may()
  tab.click("Download")
  file = tab.downloads()[0].text()
  other = open_tab("/", browser: "colleague")
  open_file(other, "bad.json", file.replace("2026-05-10", "2026-04-30"))
  expect other.has_text(css(".toast"), "must not name a day before its own")
  expect other.is_disabled("Undo")
  open_file(other, "good.json", file)
  for name in ["Register", "Dates by State"] { expect sheet(other, name) == sheet(tab, name) }
}

test "unticking the box ignores a named day, and ticking it again brings it back" {
  tab = open_naming_10_may()
  paragraphs = tab.texts(css(".paper > ol > li"))
  tab.click(naming_box)
  expect paragraphs.size == 5 and tab.texts(css(".paper > ol > li")) == paragraphs[..4]
  expect rows(tab)[0].ends_with("| A latecomer’s ratification, which takes effect on 31 May 2026.")
  tab.reload()
  expect sheet(tab, "Dates by State")[2].ends_with("| 31 May 2026 | – | Latecomer’s own date")
  tab.click(naming_box)
  expect rows(tab)[2].ends_with("| 10 May 2026 | – | Named by the State")
}
