import ./calendar { day_of }
import ./fixtures { register_of }

test "every line is given its effect" {
  cases: List<(Text, Effect)> = [
    ("2026-01-01 A signs", :signature_only),
    ("2026-01-02 A withdraws", :nothing_to_withdraw),
    ("2026-01-03 A ratifies", :counts),
    ("2026-01-04 A ratifies", :already_counted),
    ("2026-01-05 B ratifies", :triggers(day_of("2026-04-05"))),
    ("2026-01-05 C ratifies", :counts),
    ("2026-05-01 D ratifies", :never_joins),
    ("2026-05-30 D withdraws", :takes_back),
    ("2026-06-01 D ratifies", :joins(day_of("2026-07-01"))),
    ("2026-06-02 A withdraws", :leaves(day_of("2026-12-02"))),
  ]
  register = register_of(cases.map(it => it.0[..]))
  effects = annotate(Clause { conditions: [:states(2)] }, register).map(line => line.effect)
  expect effects == cases.map(it => it.1)
}

fn effects_of(lines: [Str]) -> List<Effect> {
  annotate(Clause {}, register_of(lines)).map(line => line.effect)
}

test "a notice isn't said to release a state that's back before it runs out" {
  lines = ["2026-01-10 A ratifies", "2026-05-01 A withdraws"]
  expect effects_of(lines + ["2026-10-02 A ratifies"])[1] == :stays_bound
  expect effects_of(lines + ["2026-10-03 A ratifies"])[1] == :leaves(day_of("2026-11-01"))
}

test "a ratification that's withdrawn the same day isn't said to count" {
  expect effects_of(["2026-01-10 A ratifies", "2026-01-10 A withdraws"])
    == [:never_joins, :takes_back]
}
