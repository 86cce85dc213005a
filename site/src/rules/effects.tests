import ./calendar { Period, day_of }
import ./fixtures { register_of }

test "every line is given its effect" {
  cases: List<(Text, Effect)> = [
    ("2026-01-01 A signs", :signature_only),
    ("2026-01-02 A withdraws", :nothing_to_withdraw),
    ("2026-01-03 A ratifies", :counts),
    ("2026-01-04 A ratifies", :already_counted),
    ("2026-01-05 B ratifies", :triggers(day_of("2026-04-05"))),
    ("2026-01-05 C ratifies", :counts),
    ("2026-05-01 D ratifies", :never_joins),
    ("2026-05-30 D withdraws", :takes_back),
    ("2026-06-01 D ratifies", :joins(day_of("2026-07-01"))),
    ("2026-06-02 A withdraws", :leaves(day_of("2026-12-02"))),
  ]
  register = register_of(cases.map(it => it.0[..]))
  effects = annotate(Clause { conditions: [:states(2)] }, register).map(line => line.effect)
  expect effects == cases.map(it => it.1)
}

fn effects_of(lines: [Str]) -> List<Effect> {
  annotate(Clause {}, register_of(lines)).map(line => line.effect)
}

test "a notice isn't said to release a state that's back before it runs out" {
  lines = ["2026-01-10 A ratifies", "2026-05-01 A withdraws"]
  expect effects_of(lines + ["2026-10-02 A ratifies"])[1] == :stays_bound
  expect effects_of(lines + ["2026-10-03 A ratifies"])[1] == :leaves(day_of("2026-11-01"))
}

test "a ratification that's withdrawn the same day isn't said to count" {
  expect effects_of(["2026-01-10 A ratifies", "2026-01-10 A withdraws"])
    == [:never_joins, :takes_back]
}

test "a ratification keeps a state bound only if it takes effect by the day of release" {
  lines = ["2026-01-10 A ratifies", "2026-05-01 A withdraws"]
  expect effects_of(lines + ["2026-10-02 A ratifies"])[2] == :keeps_bound(day_of("2026-11-01"))
  expect effects_of(lines + ["2026-10-03 A ratifies"])[2] == :joins(day_of("2026-11-02"))
  second_try = ["2026-06-01 A ratifies", "2026-06-02 A withdraws", "2026-08-01 A ratifies"]
  expect effects_of(lines[..] + second_try)[2..]
    == [:never_joins, :takes_back, :keeps_bound(day_of("2026-08-31"))]
}

test "a state that withdrew before it was bound comes back as a latecomer" {
  lines = ["2026-01-10 A ratifies", "2026-04-09 A withdraws", "2026-04-09 A ratifies"]
  expect effects_of(lines)[2] == :joins(day_of("2026-05-09"))
}

test "a state can leave and be back on the very day that it's first bound" {
  clause = Clause { latecomer_wait: Period { reckoning: :same_day } }
  register =
    register_of(["2026-01-10 A ratifies", "2026-04-10 A withdraws", "2026-04-10 A ratifies"])
  expect annotate(clause, register)[2].effect == :keeps_bound(day_of("2026-04-10"))
}
