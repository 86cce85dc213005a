import ../rules/calendar { day_of }
import ../rules/fixtures { id_of, register_of }

fn days(spans: [Span]) -> List<(Int, Int?)> { spans.map(span => (span.from.day, span.until?.day)) }

test "two conditions hold together only where their runs overlap" {
  route = Route { conditions: [:named_state(id_of("A")), :named_state(id_of("B"))] }
  lines = [
    "2026-01-01 A ratifies",
    "2026-01-03 B ratifies",
    "2026-01-03 A withdraws",
    "2026-01-07 A ratifies",
  ]
  runs = runs_of(route, register_of(lines))
  expect days(runs.separately[0]) == [(1, 3), (7, none)]
  expect days(runs.separately[1]) == [(3, none)]
  expect days(runs.together) == [(7, none)]
}

test "a route only holds once it's open, though its conditions may have held before" {
  route = Route { opens: day_of("2026-01-05"), conditions: [:states(1)] }
  runs = runs_of(route, register_of(["2026-01-01 A ratifies", "2026-01-07 A withdraws"]))
  expect days(runs.separately[0]) == [(1, 7)] and days(runs.together) == [(5, 7)]
}
