import ./calendar { day_of }
import ./clerk { Rules, Step, dates }
import ./effects { annotate }
import ./fixtures { register_of }

test "the lost dates are the clerk's, and the register tells of each" (
  drawn: Rules,
  steps: [Step; 16],
) {
  rules = each(copy drawn, drawn.eventful())
  (clause, register) = (rules.clause(), rules.register(steps))
  expected: List<(Day, Date)> =
    rules.losses(steps).map(((day, start)) => (dates[day], dates[start]))
  expect losses_of(clause, register).map(loss => (loss.day, loss.start)) == expected
  lines = annotate(clause, register)
  for (day, start) in expected {
    effects = lines.filter(line => line.entry.action.day == day).map(line => line.effect)
    expect effects.has(:loses_start(start)) and not effects.has(:takes_back)
  }

  for line in lines {
    if line.effect is :loses_start(start) { expect expected.has((line.entry.action.day, start)) }
  }
}

test "a date can be lost on its eve, or while the earliest date holds it back, but not once it has come" {
  clause = Clause { on_lapse: :wait_restarts }
  held_back = Clause { ..clause, not_before: day_of("2027-01-01") }
  on_the_eve = register_of(["2026-01-02 A ratifies", "2026-04-01 A withdraws"])
  on_the_day = register_of(["2026-01-02 A ratifies", "2026-04-02 A withdraws"])
  expect losses_of(clause, on_the_eve).map(loss => "{loss.start}") == ["2026-04-02"]
  expect losses_of(clause, on_the_day).is_empty()
  expect losses_of(held_back, on_the_day).map(loss => "{loss.start}") == ["2027-01-01"]
}
