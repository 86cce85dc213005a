import test_tabs { BrowserTab, css, role }
import ../rules/clause { Clause }
import ../rules/condition { Share }
import ../rules/register { StateId }
import ./four_states { date_stands, open_with, wait_restarts }
import ./reading { headline, look_at, rows, warning }

with test_tabs

const one_short = "The States bound on 2 April 2026 fall short: the conditions need one more State."

const three_conditions = Clause {
  conditions: [:states(2), :population(:at_least, Share.fraction(:half)), :named_state(StateId(1))],
}

fn warning_on(tab: BrowserTab, day: Str) -> Text {
  look_at(tab, "2026-{day}")
  warning(tab)
}

fn speaks_of_a_loss(tab: BrowserTab) -> Bool {
  tab.click(role(:tab, "Register"))
  rows(tab).any(row => row.contains("lost"))
}

test "a date that stands is warned of as the states withdraw, and still once it has passed" {
  tab = open_with(date_stands, [("02-01", "Arden", :withdrawal), ("02-02", "Brisa", :withdrawal)])
  expect warning_on(tab, "01-31") == ""
  expect warning_on(tab, "02-01") == one_short
  expect warning_on(tab, "02-02") == "No State is bound on 2 April 2026."
  expect warning_on(tab, "05-01") == "No State is bound on 2 April 2026."
  expect headline(tab) == "In force since 2 April 2026" and not speaks_of_a_loss(tab)
}

test "the warning lists each shortfall in the clause's order" {
  tab = open_with(three_conditions, [("02-01", "Arden", :withdrawal)])
  expect warning_on(tab, "02-01")
    == "The States bound on 2 April 2026 fall short: "
      + "the conditions need one more State, 3 more people and Arden."
}

test "a replacement whose own date is a day late keeps the start date, but isn't bound on it" {
  tab = open_with(wait_restarts, [
    ("03-04", "Corvo", :ratification), ("03-25", "Arden", :withdrawal),
  ])
  expect ["03-24", "03-25", "05-01"].map(day => warning_on(tab, day)) == ["", one_short, one_short]
  expect not speaks_of_a_loss(tab)
}

test "a replacement that's bound on the start date makes up the number" {
  tab = open_with(wait_restarts, [
    ("03-03", "Corvo", :ratification), ("03-25", "Arden", :withdrawal),
  ])
  for day in ["01-01", "01-02", "03-03", "03-25", "04-02", "05-01"] {
    expect warning_on(tab, day) == ""
  }
}

test "a state that withdraws and ratifies again on one day misses the start" {
  tab = open_with(wait_restarts, [
    ("03-20", "Arden", :withdrawal), ("03-20", "Arden", :ratification),
  ])
  expect warning_on(tab, "03-20") == one_short and not speaks_of_a_loss(tab)
  tab.click("Dates by State")
  expect rows(tab)[0]
    == "Arden | Awaiting its date | 20 Mar 2026 | 19 Apr 2026 | – | Latecomer’s own date"
}

test "a state that gives notice on the start date is bound on it" {
  tab = open_with(wait_restarts, [("04-02", "Arden", :withdrawal)])
  expect warning_on(tab, "04-02") == "" and warning_on(tab, "11-01") == ""
  expect not speaks_of_a_loss(tab)
  tab.click("Dates by State")
  expect rows(tab)[0]
    == "Arden | Withdrawn | 1 Jan 2026 | 2 Apr 2026 | 2 Oct 2026 | General start date"
}

test "while there's no start date, the verdict gives the latest that was lost" {
  tab = open_with(wait_restarts, [
    ("02-01", "Arden", :withdrawal),
    ("03-01", "Corvo", :ratification),
    ("04-01", "Corvo", :withdrawal),
  ])
  verdicts: List<(Str, Str, Str)> = [
    ("01-01", "The conditions are not yet met", "Not fixed, it runs from the trigger"),
    (
      "02-01",
      "The conditions are no longer met",
      "Not fixed, 2 April 2026 was lost on 1 February 2026",
    ),
    (
      "02-28",
      "The conditions are no longer met",
      "Not fixed, 2 April 2026 was lost on 1 February 2026",
    ),
    ("03-01", "Enters into force on 1 June 2026", "1 June 2026, three months after that day"),
    (
      "04-01",
      "The conditions are no longer met",
      "Not fixed, 1 June 2026 was lost on 1 April 2026",
    ),
  ]
  for (day, answer, start) in verdicts {
    expect warning_on(tab, day) == "" and headline(tab) == answer
    expect tab.texts(css(".verdict dl > :nth-child(2) dd")).join(", ") == start
  }

  expect speaks_of_a_loss(tab)
}

test "the timeline keeps its place as a drag brings each warning" {
  tab = open_with(three_conditions, [
    ("02-01", "Arden", :withdrawal), ("03-01", "Brisa", :withdrawal),
  ])
  tab.resize(each(360, 800, 1366), 800)
  scrubber = css(".scrubber")
  width = tab.bounding_box(scrubber).width
  tab.point_at(scrubber, width * 0.25, 10.0)
  tab.pointer_down()
  top = tab.bounding_box(css(".timeline")).y
  var seen = Set<Text>()

  // The withdrawals are at 0.34 and 0.52 of the way along, and the start is at 0.74.
  for share in [0.25, 0.43, 0.63, 0.99, 0.25] {
    tab.point_at(scrubber, width * share, 10.0)
    seen.add(warning(tab))
    expect (tab.bounding_box(css(".timeline")).y - top).abs() < 1.0
  }

  expect seen.size == 3
}

test "the warning is on a phone's first screen, and covers nothing" {
  tab = open_with(three_conditions, [("02-01", "Arden", :withdrawal)])
  tab.resize(360, 640)
  (above, box, below) = (
    tab.bounding_box(css(".verdict .picker")),
    tab.bounding_box(css(".caution strong")),
    tab.bounding_box(css(".verdict dl")),
  )
  expect above.y + above.height < box.y and box.y + box.height < min(below.y, 640.0)
  expect not tab.overflows_horizontally(css("html"))
}

test "the words for a lost date don't change the verdict's height" {
  set_time_limit(120s)
  tab = open_with(wait_restarts, [("02-28", "Arden", :withdrawal), ("12-01", "Dalby", :signature)])
  tab.resize(each(390, 700, 1200, 1366), 800)
  heights = ["01-01", "02-27", "02-28"].map(day => {
    look_at(tab, "2026-{day}")
    tab.bounding_box(css(".verdict")).height
  })

  expect heights.all(height => height == heights[0])
}
