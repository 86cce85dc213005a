import ./calendar { day_of }
import ./clerk { Rules, Slot, Step, dates, id_at }
import ./condition { Share }
import ./fixtures { register_of }

test "a further ratification has to complete all the conditions" {
  share = Share.percent(60)
  clause = Clause { conditions: [:some_of_group(1, "coastal"), :population(:at_least, share)] }
  register = register_of(["2026-01-01 A ratifies", "2026-01-01 B signs"])
  found = prospects_on(clause, register, day_of("2026-01-01"))
  expect found.map(it => "{it.state.profile.name} {it.would_complete()}")
    == ["B true", "C true", "D false"]
  expect found[2].gaps[0].shortfalls.map(it => it.progress) == [Progress { have: 50, need: 60 }]
}

test "a state that has withdrawn can ratify again, but one that counts can't count twice" {
  register =
    register_of(["2026-01-01 A ratifies", "2026-01-02 A withdraws", "2026-01-03 B ratifies"])
  found = prospects_on(Clause { conditions: [:states(2)] }, register, day_of("2026-01-03"))
  expect found.filter(it => it.would_complete()).map(it => it.state.profile.name) == ["A", "C", "D"]
}

test "a state's shortfalls are the clerk's unmet conditions, for just the routes that are open" (
  rules: Rules,
  steps: [Step; 6],
  slot: Slot,
) {
  (clause, today) = (rules.clause(), rules.day(slot))
  for prospect in prospects_on(clause, rules.register(steps), dates[today]) {
    inside = rules.rolls(steps)[today] + [0, 1, 2, 3].filter(it => id_at(it) == prospect.state.id)
    var expected = List<(Int, Condition)>()
    for at, way in rules.ways() {
      for place, demand in way.demands {
        if rules.is_open(way, today) and not demand.is_met_by(inside) {
          expected.push((at, clause.routes()[at].conditions[place]))
        }
      }
    }

    expect prospect.gaps.flat_map(gap => gap.shortfalls.map(it => (Int(gap.route), it.condition)))
      == expected
  }
}
