import test_tabs { css, open_tab, wait }
import ./reading { look_at, record, rows }

with test_tabs

test "each state has its own dates, and the reason for them" {
  tab = open_tab("/")
  tab.click("Dates by State")
  lines = rows(tab)
  expect lines.size == 16
  expect [0, 1, 3, 4, 5, 9, 10, 13].map(at => lines[at]) == [
    "Aldermark | Bound | 19 May 2025 | 14 Jan 2026 | – | General start date",
    "Belmora | Signed only | – | – | –",
    "Dravonia | Bound | 2 Mar 2026 | 1 Apr 2026 | – | Latecomer’s own date",
    "Elstrand | Awaiting its date | 21 Sep 2026 | 21 Oct 2026 | – | Latecomer’s own date",
    "Fennick | Bound | 18 Jun 2024 | 14 Jan 2026 | – | General start date",
    "Jorvalia | Bound | 10 Nov 2025 | 14 Jan 2026 | – | Latecomer, held to the general date",
    "Kestria | Bound, leaving | 9 Sep 2024 | 14 Jan 2026 | 11 Nov 2026 | General start date",
    "Norhaven | Not signed | – | – | –",
  ]
}

test "a state that left and came back has both of its terms" {
  tab = open_tab("/")
  record(tab, "Kestria", "Ratification", "2027-03-01")
  tab.click("Dates by State")
  expect rows(tab)[10]
    == "Kestria | Awaiting its date | 1 Mar 2027 | 31 Mar 2027 | – | "
      + "Latecomer’s own date Also bound from 14 January 2026 until 11 November 2026"
}

test "nobody has a date while the conditions aren't met" {
  tab = open_tab("/")
  tab.type("Group in (b)", "island")
  tab.click("Dates by State")
  lines = rows(tab)
  expect lines[0] == "Aldermark | Ratified | 19 May 2025 | – | –"
  expect lines[4] == "Elstrand | Ratified | 21 Sep 2026 | – | –"
  expect lines[10] == "Kestria | Withdrawn | 9 Sep 2024 | – | –"
  expect lines.all(line => line.ends_with("| – | –"))
}

test "looking back gives the dates as they were known then" {
  tab = open_tab("/")
  look_at(tab, "2026-01-13")
  tab.click("Dates by State")
  lines = rows(tab)
  expect lines[3] == "Dravonia | Signed only | – | – | –"
  expect lines[10]
    == "Kestria | Awaiting its date | 9 Sep 2024 | 14 Jan 2026 | – | General start date"
}

test "a state that's serving its notice shows that term before the one to come" {
  tab = open_tab("/")
  record(tab, "Kestria", "Ratification", "2026-11-01")
  tab.click("Dates by State")
  expect rows(tab)[10]
    == "Kestria | Bound, leaving | 9 Sep 2024 | 14 Jan 2026 | 11 Nov 2026 | "
      + "General start date Also bound from 1 December 2026"
}

test "a search finds the words under Basis" {
  tab = open_tab("/")
  tab.click("Dates by State")
  (word, found) = each(("latecomer", "Dravonia Elstrand Jorvalia"), ("held", "Jorvalia"))
  tab.type(css("input[type=search]"), word)
  wait(1s)
  expect tab.texts(css("tbody tr > :first-child")).join(" ") == found
}
