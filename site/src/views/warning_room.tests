import ../rules/calendar { day_of }
import ../rules/clerk { Rules, Step, dates, horizon }
import ../rules/fixtures { register_of }
import ../rules/losses { losses_of }
import ../rules/position { Position }
import ../rules/route { turning_days }

fn is_no_worse(warning: Warning, worst: Warning) -> Bool {
  (:falls_short(missing), :falls_short(most)) = (warning, worst) else return warning == worst
  missing.all(
    one => most.any(it => it.condition == one.condition and it.progress.have <= one.progress.have)
  )
}

test "no day's warning is worse than those that the page leaves room for" (
  drawn: Rules,
  steps: [Step; 16],
) {
  rules = each(copy drawn, drawn.eventful())
  (clause, register) = (rules.clause(), rules.register(steps))
  commencement = Position(clause, register, dates[horizon - 1]).commencement
  worst = worst_warnings(clause, register, losses_of(clause, register), commencement)
  for day in turning_days(clause.routes(), register) {
    position = Position(clause, register, day)
    warning = position.warning else continue
    expect worst.any(it => it.1 == position.commencement?.start and is_no_worse(warning, it.0))
  }
}

test "room is left for the shortfalls of the trigger's route, and not route 1's" {
  clause = Clause { conditions: [:states(4)], fallbacks: [Route { conditions: [:states(2)] }] }
  register =
    register_of(["2026-01-01 A ratifies", "2026-01-02 B ratifies", "2026-02-01 A withdraws"])
  position = Position(clause, register, day_of("2026-02-01"))
  worst = worst_warnings(clause, register, [], position.commencement)
  expect position.warning is some(warning) and worst.map(it => it.0) == [warning]
}

test "room is left for a warning during a wait that's later lost" {
  clause = Clause { conditions: [:states(2)], on_lapse: :wait_restarts }
  register = register_of([
    "2026-01-01 A ratifies", "2026-01-02 B ratifies", "2026-03-20 C ratifies",
    "2026-03-21 A withdraws", "2026-03-25 B withdraws",
  ])
  worst = worst_warnings(clause, register, losses_of(clause, register), none)
  expect Position(clause, register, day_of("2026-03-21")).warning is some(warning)
    and worst.map(it => it.0) == [warning]
}
