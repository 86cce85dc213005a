// What the whole page makes of a clause with a fallback route.
import test_tabs { BrowserTab, css, open_tab, role }
import ../rules/calendar { day_of }
import ../rules/clause { Clause }
import ../rules/condition { Share }
import ../rules/history { Kind }
import ../rules/register { StateId }
import ../rules/route { Route }
import ./four_states { from_july, open_with, open_with_only, two_routes }
import ./reading { enter, headline, look_at, open_file, record, rows, shown_day, trigger, warning }

with test_tabs

const awaited = "Route 2 opens on 1 July 2026, and the States that count already meet it."
const by_opening = "Opening of route 2 on 1 July 2026"

fn all_ratify(day: Str) -> List<(Str, Str, Kind)> {
  ["Arden", "Brisa", "Corvo", "Dalby"].map(name => (day, name, Kind.ratification))
}

test "an opening fixes nothing until its day, and is then the trigger" {
  tab = open_with(two_routes, [])
  expect shown_day(tab) == "2026-01-02" and headline(tab) == "The conditions are not yet met"
  expect trigger(tab) == "None yet {awaited}"
  tab.click(role(:tab, "Register"))
  expect rows(tab).map(row => row.ends_with("| Counts toward the conditions.")) == [true, true]
  tab.click("Next event")
  expect shown_day(tab) == "2026-07-01" and trigger(tab) == by_opening
  expect headline(tab) == "Enters into force on 1 October 2026"
  tab.click("Next event")
  expect headline(tab) == "In force since 1 October 2026"
}

test "a state that ratifies on the day of the opening has the general date, and a later one doesn't" {
  tab = open_with(two_routes, [
    ("07-01", "Corvo", :ratification), ("09-15", "Dalby", :ratification),
  ])
  expect trigger(tab) == by_opening
  tab.click("Dates by State")
  expect rows(tab)[2..] == [
    "Corvo | Awaiting its date | 1 Jul 2026 | 1 Oct 2026 | – | General start date",
    "Dalby | Awaiting its date | 15 Sep 2026 | 15 Oct 2026 | – | Latecomer’s own date",
  ]
}

test "the last ratification is the trigger on the eve of the opening, but not on its day" {
  (day, cause, start) = each(
    ("06-30", "Ratification by Dalby on 30 June 2026, by route 1", "30 September"),
    ("07-01", by_opening, "1 October"),
  )
  tab = open_with(two_routes, [("03-01", "Corvo", :ratification), (day, "Dalby", :ratification)])
  expect trigger(tab) == cause and headline(tab) == "Enters into force on {start} 2026"
}

test "the trigger only has to be a ratification once no opening is to come" {
  tab = open_with_only(two_routes, [("01-01", "Arden", :ratification)])
  look_at(tab, "2026-06-30")
  expect trigger(tab) == "None yet it can be a ratification, or the opening of a route"
  tab.click("Next event")
  expect trigger(tab) == "None yet it has to be a ratification"
  record(tab, "Brisa", "Ratification", "2026-07-01")
  expect trigger(tab) == "Ratification by Brisa on 1 July 2026, by route 2"
  expect headline(tab) == "Enters into force on 1 October 2026"
}

test "two routes are never mixed, and a tie goes to the lower" {
  (arden, brisa) = (StateId(1), StateId(2))
  second = Route {
    conditions: [:named_state(brisa), :population(:at_least, Share.fraction(:half))],
  }

  clause = Clause { conditions: [:states(3), :named_state(arden)], fallbacks: [second] }
  tab = open_with_only(clause, all_ratify("01-01")[1..])
  expect headline(tab) == "The conditions are not yet met"
  record(tab, "Arden", "Ratification", "2026-02-01")
  expect trigger(tab) == "Ratification by Arden on 1 February 2026, by route 1"
  expect headline(tab) == "Enters into force on 1 May 2026"
}

const restarting = Clause { ..two_routes, on_lapse: :wait_restarts }

test "nothing lapses if another route opens on the day of a withdrawal" {
  tab = open_with_only(restarting, all_ratify("05-01") + [("07-01", "Dalby", :withdrawal)])
  expect trigger(tab) == "Ratification by Dalby on 1 May 2026, by route 1"
  expect headline(tab) == "Enters into force on 1 August 2026" and warning(tab) == ""
}

test "a withdrawal on the eve of an opening loses the date, and the opening fixes another" {
  tab = open_with_only(restarting, all_ratify("05-01") + [("06-30", "Dalby", :withdrawal)])
  expect headline(tab) == "The conditions are no longer met" and tab.is_visible(awaited)
  expect tab.is_visible("1 August 2026 was lost on 30 June 2026")
  tab.click("Next event")
  expect headline(tab) == "Enters into force on 1 October 2026" and trigger(tab) == by_opening
}

test "there's no warning if the states meet a route that's open by the start date" {
  tab = open_with_only(two_routes, all_ratify("01-01") + [("02-01", "Dalby", :withdrawal)])
  one_short = "The States bound on 1 April 2026 fall short: the conditions need one more State."
  expect warning(tab) == one_short
  for (opens, said) in [("2026-04-01", ""), ("2026-04-02", one_short)] {
    enter(tab, "Opening date of route 2", opens)
    expect warning(tab) == said
  }
}

test "a warning has the shortfalls of the trigger's route" {
  tab = open_with(two_routes, [("08-01", "Brisa", :withdrawal)])
  expect warning(tab)
    == "The States bound on 1 October 2026 fall short: "
      + "the conditions need one more State and 40 more in tonnage."
}

test "of the routes that are met but not yet open, the verdict gives the next" {
  unmet = Route { opens: day_of("2026-02-01"), conditions: [:states(3)] }
  later = Route { ..from_july, opens: day_of("2026-08-01") }
  tab = open_with(Clause { ..two_routes, fallbacks: [later, unmet, from_july] }, [])
  expect tab.is_visible(awaited.replace("Route 2", "Route 4"))
  for day in ["2026-02-01", "2026-07-01", "2026-08-01", "2026-10-01"] {
    tab.click("Next event")
    expect shown_day(tab) == day
  }
}

test "a measure can be renamed and a route removed, and Undo brings each back" {
  tab = open_with(two_routes, [])
  look_at(tab, "2026-07-01")
  tab.click("Change the measure tonnage")
  tab.type("Name", "gross tonnage")
  tab.click("Save")
  expect tab.is_visible("account for at least 60 per cent of the region’s gross tonnage.")
  expect headline(tab) == "Enters into force on 1 October 2026"
  tab.click("Change the measure gross tonnage")
  tab.click("Delete")
  expect tab.has_text(css("dialog .alert"), "A condition uses this measure.")
  tab.click("Cancel")
  tab.click("Remove route 2")
  for day in ["2026-01-02", "2999-12-31", "2026-07-01"] {
    look_at(tab, day)
    expect headline(tab) == "The conditions are not yet met"
  }

  for _ in 0..2 { tab.click("Undo") }
  expect trigger(tab) == by_opening
  expect tab.is_visible("account for at least 60 per cent of the region’s tonnage.")
}

test "a download has the routes and figures, but is refused if it lists a measure twice" {
  tab = open_with(two_routes, [])
  tab.click("Download")
  file = tab.downloads()[0].text()
  other = open_tab("/", browser: "colleague")
  open_file(other, "bad.json", file.replace(`"measures": [`, `"measures": ["tonnage",`))
  expect other.has_text(css(".toast"), "It has the measure “tonnage” twice.")
  expect other.is_disabled("Undo")
  open_file(other, "good.json", file)
  expect other.is_visible(awaited)
    and other.stored(:unsent, "treaty") == tab.stored(:unsent, "treaty")
}

test "the words for an opening don't change the verdict's height" {
  set_time_limit(120s)
  tab = open_with(two_routes, [("12-01", "Dalby", :signature)])
  tab.resize(each(800, 1366), 800)
  heights = ["01-01", "01-02", "07-01"].map(day => {
    look_at(tab, "2026-{day}")
    tab.bounding_box(css(".verdict")).height
  })

  expect heights.all(height => height == heights[0])
}
