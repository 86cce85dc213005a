import test_tabs { css, open_tab, role, wait }
import ./four_states { date_stands, open_with, wait_restarts }
import ./reading { begin_action, look_at, previewed, record, rows }

with test_tabs

test "the register has the latest action first, and says what each did" {
  tab = open_tab("/")
  tab.click(role(:tab, "Register"))
  lines = rows(tab)
  latecomer = "Ratification | A latecomer’s ratification, which takes effect on"
  expect lines[..6] == [
    "21 Sep 2026 | Elstrand | {latecomer} 21 October 2026.",
    "11 May 2026 | Kestria | Withdrawal | Gives notice, which releases the State on 11 November 2026.",
    "2 Mar 2026 | Dravonia | {latecomer} 1 April 2026.",
    "10 Nov 2025 | Jorvalia | {latecomer} 14 January 2026.",
    "14 Oct 2025 | Marisca | Ratification | Completes the conditions. The treaty takes effect on "
      + "14 January 2026.",
    "1 Sep 2025 | Dravonia | Signature | Doesn’t count: a signature isn’t a ratification.",
  ]
  expect lines[10]
    == "10 Mar 2025 | Fennick | Ratification | No effect: this State is already counted."
  expect lines[11..13] == [
    "17 Feb 2025 | Halvora | Ratification | Counts toward the conditions.",
    "20 Jan 2025 | Elstrand | Withdrawal | Takes the ratification back before it has taken effect.",
  ]
  expect tab.texts(css("tbody .trigger"))
    == ["Completes the conditions. The treaty takes effect on 14 January 2026."]
}

test "actions that come to nothing say so" {
  tab = open_tab("/")
  for kind in ["Ratification", "Withdrawal", "Withdrawal"] {
    record(tab, "Norhaven", kind, "2026-10-01")
  }

  tab.click(role(:tab, "Register"))
  expect rows(tab)[..3] == [
    "1 Oct 2026 | Norhaven | Withdrawal | No effect: there is no ratification to withdraw.",
    "1 Oct 2026 | Norhaven | Withdrawal | Takes the ratification back before it has taken effect.",
    "1 Oct 2026 | Norhaven | Ratification | Withdrawn before it took effect.",
  ]
}

test "the actions after the chosen day are marked" {
  tab = open_tab("/")
  tab.click(role(:tab, "Register"))
  look_at(tab, "2026-03-02")
  expect tab.texts(css("tbody .left-out")) == ["21 Sep 2026", "11 May 2026"]
}

test "the register and the table of dates agree that a state which is back in time is never released" {
  tab = open_tab("/")
  record(tab, "Kestria", "Ratification", "2026-10-12")
  tab.click(role(:tab, "Register"))
  expect rows(tab)[2]
    == "11 May 2026 | Kestria | Withdrawal | "
      + "Gives notice, but a later ratification keeps the State bound."
  tab.click("Dates by State")
  expect rows(tab)[10] == "Kestria | Bound | 9 Sep 2024 | 14 Jan 2026 | – | General start date"
}

test "a state that never left isn't called a latecomer, in the form or in the register" {
  tab = open_with(date_stands, [("05-01", "Arden", :withdrawal)])
  (day, ratification, withdrawal) = each(
    (
      "2026-10-02",
      "Takes effect on 1 November 2026, in time to keep the State bound.",
      "Gives notice, but a later ratification keeps the State bound.",
    ),
    (
      "2026-10-03",
      "A latecomer’s ratification, which takes effect on 2 November 2026.",
      "Gives notice, which releases the State on 1 November 2026.",
    ),
  )
  begin_action(tab, "Arden", "Ratification", day)
  expect previewed(tab) == ratification
  tab.click("Save")
  tab.click(role(:tab, "Register"))
  expect rows(tab)[0].ends_with(" | Arden | Ratification | {ratification}")
  expect rows(tab)[1] == "1 May 2026 | Arden | Withdrawal | {withdrawal}"
}

const takes_back = "Takes the ratification back before it has taken effect."

fn loses(start: Str) -> Text {
  "{takes_back} The conditions lapse that day, so the start date of {start} is lost."
}

test "a withdrawal that loses a start date says so, in the form and once there's a new date" {
  tab = open_with(wait_restarts, [
    ("02-01", "Arden", :withdrawal), ("03-01", "Corvo", :ratification),
  ])
  tab.click(role(:tab, "Register"))
  expect rows(tab)[1] == "1 Feb 2026 | Arden | Withdrawal | {loses("2 April 2026")}"
  begin_action(tab, "Corvo", "Withdrawal", "2026-04-01")
  expect previewed(tab) == loses("1 June 2026")
  tab.click("Save")
  expect rows(tab)[0] == "1 Apr 2026 | Corvo | Withdrawal | {loses("1 June 2026")}"
  expect rows(tab)[2] == "1 Feb 2026 | Arden | Withdrawal | {loses("2 April 2026")}"
}

test "each withdrawal that takes something back that day tells of the loss, and no other" {
  tab = open_with(wait_restarts, [
    ("01-10", "Corvo", :ratification),
    ("01-20", "Corvo", :withdrawal),
    ("02-01", "Arden", :withdrawal),
    ("02-01", "Dalby", :withdrawal),
    ("02-01", "Brisa", :withdrawal),
  ])
  tab.click(role(:tab, "Register"))
  expect rows(tab)[..4] == [
    "1 Feb 2026 | Brisa | Withdrawal | {loses("2 April 2026")}",
    "1 Feb 2026 | Dalby | Withdrawal | No effect: there is no ratification to withdraw.",
    "1 Feb 2026 | Arden | Withdrawal | {loses("2 April 2026")}",
    "20 Jan 2026 | Corvo | Withdrawal | {takes_back}",
  ]
}

test "with the oldest first, a day's actions are in the order that they count in" {
  tab = open_tab("/")
  record(tab, "Belmora", "Ratification", "2024-01-01")
  record(tab, "Belmora", "Withdrawal", "2024-01-01")
  tab.click(role(:tab, "Register"))
  tab.click(role(:button, "Date"))
  expect rows(tab)[..2] == [
    "1 Jan 2024 | Belmora | Ratification | Withdrawn before it took effect.",
    "1 Jan 2024 | Belmora | Withdrawal | Takes the ratification back before it has taken effect.",
  ]
}

test "sorting by date gives the register's own order or its reverse, and a date can be found" {
  tab = open_tab("/")
  tab.click("New")
  tab.click("Example: one ratification short")
  record(tab, "Quillon", "Ratification", "2025-03-22")
  record(tab, "Sorrel", "Withdrawal", "2026-08-31")
  tab.click(role(:tab, "Register"))
  latest_first = rows(tab)
  expect latest_first.size == 11
  tab.click(role(:button, "Date"))
  expect rows(tab) == latest_first.reversed()
  tab.click(role(:button, "Date"))
  expect rows(tab) == latest_first
  tab.type(css("input[type=search]"), "2025-03-22")
  wait(1s)
  expect rows(tab) == latest_first[7..]
}
