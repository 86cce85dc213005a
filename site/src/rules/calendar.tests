fn end(reckoning: Reckoning, length: Length, from: Str) -> Text {
  "{Period { reckoning, length }.after(day_of(from))}"
}

test "periods give the dates on which real treaties took effect" {
  expect end(:days, 90, "2004-11-18") == "2005-02-16"        // The Kyoto Protocol
  expect end(:days, 30, "2016-10-05") == "2016-11-04"        // The Paris Agreement
  expect end(:months, 12, "1993-11-16") == "1994-11-16"      // The Law of the Sea
  expect end(:month_start, 3, "2004-03-18") == "2004-07-01"  // The Convention on Cybercrime
}

test "a month that's too short ends on its last day" {
  expect end(:months, 3, "2025-11-30") == "2026-02-28"
  expect end(:months, 3, "2023-11-30") == "2024-02-29"
}

test "a period that expires on the first of a month waits for the next month" {
  expect end(:month_start, 3, "2026-03-01") == "2026-07-01"
  expect end(:month_start, 3, "2026-02-28") == "2026-06-01"
}

test "the longest period can run from the last day" {
  expect end(:month_start, 999, "2999-12-31") == "3083-04-01"
}

expect end(:same_day, 5, "2026-03-09") == "2026-03-09"

test "a span has its first day but not the day that ends it" {
  span = Span { from: day_of("2026-03-09"), until: day_of("2026-03-11") }
  covered = ["08", "09", "10", "11"].map(day => span.covers(day_of("2026-03-{day}")))
  expect covered == [false, true, true, false]
}

test "the first and last days are the ends of what a Day can hold" {
  for (limit, step) in [(first_day, -1), (last_day, 1)] {
    expect limit.plus_days(step) is some(beyond) and Day.of(beyond) is none
  }

  expect years == "from 1800 to 2999"
}
