import ../rules/calendar { Period, day_of }

fn labels(from: Str, to: Str) -> List<Text> {
  Axis.around(day_of(from), day_of(to)).ticks().map(it => it.label)
}

test "the ticks suit the length of the axis" {
  expect labels("2026-01-10", "2026-01-10") == ["Jan 2026", "Feb 2026"]
  expect labels("1982-12-10", "1994-11-16") == ["1984", "1986", "1988", "1990", "1992", "1994"]
}

test "the longest axis has a few ticks too" {
  last = Period { reckoning: :month_start, length: 999 }.after(day_of("2999-12-31"))
  expect Axis.around(day_of("1800-01-01"), last).ticks().size == 7
}

test "a point gives its day, unless a milestone is within reach" {
  axis = Axis { first: day_of("2026-01-01"), last: day_of("2026-01-21") }
  milestones: List<Date> = [day_of("2026-01-13")]
  expect axis.percent(milestones[0]) == 60.0
  expect axis.day_near(50.0, milestones, 9.0) == day_of("2026-01-11")
  expect axis.day_near(50.0, milestones, 11.0) == day_of("2026-01-13")
  expect axis.day_near(-30.0, milestones, 1.0) == axis.first
}
