import test_tabs { BrowserTab, css, open_tab }
import ./four_states { open_with, two_routes }
import ./reading { headline, look_at, shown_day }

with test_tabs

fn lane(tab: BrowserTab, name: Str) -> List<Text> {
  marks = "[aria-label='Timeline of {name}'] .marks > "
  List.filled_by(tab.count(css("{marks}*")), at => tab.name_of(css("{marks}:nth-child({at + 1})")))
}

test "the lanes have each run, term and action, whichever day is chosen" {
  tab = open_tab("/")
  look_at(tab, each("2024-01-01", "2026-09-21"))
  expect lane(tab, "(b) two coastal States")
    == ["Holds from 29 July 2024 until 20 January 2025", "Holds from 14 October 2025"]
  expect lane(tab, "All together") == ["All hold from 14 October 2025"]
  expect lane(tab, "Belmora") == ["Signature by Belmora on 12 March 2024"]
  expect lane(tab, "Kestria") == [
    "Counted from 9 September 2024 until 11 May 2026",
    "Bound from 14 January 2026 until 11 November 2026",
    "Ratification by Kestria on 9 September 2024",
    "Withdrawal by Kestria on 11 May 2026",
  ]
}

test "the trigger's mark opens its action" {
  tab = open_tab("/")
  tab.click(css(".marks .trigger"))
  expect tab.value("Date of the action") == "2025-10-14"
}

// The axis has 1,093 days, from 3 February 2024. The treaty starts on day 711, and Kestria is
// released on day 1,012.
test "the bars are drawn at their dates, and none is bound before the treaty's line" {
  tab = open_tab("/")
  plot = tab.bounding_box(css(".plot"))
  start = tab.bounding_box(css(".in-force")).x
  kestria = tab.bounding_box(css("[aria-label='Timeline of Kestria'] .bound"))
  expect (start - plot.x - plot.width * 711.0 / 1093.0).abs() < 0.5
  expect (kestria.x - start).abs() < 0.5
    and (kestria.width - plot.width * 301.0 / 1093.0).abs() < 0.5
  bars = tab.bounding_boxes(css(".marks .bound"))
  expect bars.size == 14 and bars.all(bar => bar.x > start - 0.5)
}

// On that axis, 1 July 2024 is day 149, and the trigger is on day 619.
test "the marks, the ticks and the chosen day's line are drawn at their dates" {
  tab = open_tab("/")
  look_at(tab, "2026-01-14")
  plot = tab.bounding_box(css(".plot"))
  mark = tab.bounding_box(css(".marks .trigger"))
  expect tab.texts(css(".tick"))[0] == "Jul 2024"
  places = [
    (tab.bounding_boxes(css(".tick"))[0].x, 149.0),
    (mark.x + mark.width / 2.0, 619.0),
    (tab.bounding_box(css(".later")).x, 711.0),
  ]
  for (x, day) in places { expect (x - plot.x - plot.width * day / 1093.0).abs() < 0.5 }
}

test "a drag snaps to a nearby event, and stops when the button is let go" {
  tab = open_tab("/")
  scrubber = css(".scrubber")
  width = tab.bounding_box(scrubber).width
  tab.point_at(scrubber, 2.0, 10.0)
  tab.pointer_down()
  expect headline(tab) == "The conditions are not yet met"
  tab.point_at(scrubber, width * 711.0 / 1093.0 - 3.0, 10.0)
  tab.pointer_up()
  tab.point_at(scrubber, 2.0, 10.0)
  expect shown_day(tab) == "2026-01-14"
}

test "a touch that becomes a scroll leaves the day alone" {
  tab = open_tab("/")
  tab.finger_down(css(".scrubber"), 2.0, 10.0)
  expect shown_day(tab) != "2026-09-21"
  tab.cancel_touch()
  expect shown_day(tab) == "2026-09-21"
}

test "the timeline keeps its place on the page as the day changes" {
  tab = open_tab("/")
  tab.resize(1366, 900)
  top = tab.bounding_box(css(".timeline")).y
  for day in ["2024-04-01", "2025-10-13", "2025-10-14"] {
    look_at(tab, day)
    expect tab.bounding_box(css(".timeline")).y == top
  }
}

test "a long condition's name is shown in full, and covers no other" {
  tab = open_tab("/")
  tab.resize(each(360, 1366), 800)
  tab.type("Share in (c)", "three quarters")
  tab.type("Comparison in (c)", "more than")
  name = css(".lane .name", text: "(c) over three quarters of the population")
  expect not tab.overflows_horizontally(name)
  names = tab.bounding_boxes(css(".lane .name"))
  expect names[2].height > names[0].height * 1.5 and names[2].y + names[2].height <= names[3].y
}

test "the lanes are grouped by route, and look ahead to an opening" {
  tab = open_with(two_routes, [])
  expect tab.texts(css(".lane .name"))[..7] == [
    "Route 1, always open", "(a) four States", "All together",
    "Route 2, open from 1 July 2026", "(a) two States", "(b) 60 per cent of the tonnage",
    "All together",
  ]
  expect lane(tab, "All together of route 1").is_empty()
  expect lane(tab, "(a) two States of route 2") == ["Holds from 2 January 2026"]
  expect lane(tab, "All together of route 2") == ["All hold from 1 July 2026"]
  expect lane(tab, "Brisa")[1] == "Bound from 1 October 2026"
  expect tab.name_of(css(".marks .trigger")) == "Opening of route 2 on 1 July 2026"
  (mark, bar) = (tab.bounding_box(css(".marks .opening")), tab.bounding_box(css(".together .bar")))
  expect (mark.x + mark.width / 2.0 - bar.x).abs() < 0.5
  expect tab.bounding_box(css(".in-force")).x == tab.bounding_boxes(css(".marks .bound"))[0].x
}

test "a press on an opening's mark goes to its day" {
  tab = open_with(two_routes, [])
  (mark, plot) = (tab.bounding_box(css(".marks .opening")), tab.bounding_box(css(".scrubber")))
  tab.point_at(css(".scrubber"), mark.x + 2.0 - plot.x, mark.y + 7.0 - plot.y)
  tab.pointer_down()
  tab.pointer_up()
  expect shown_day(tab) == "2026-07-01"
}
