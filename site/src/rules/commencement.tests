import ./calendar { day_of }
import ./condition { Share }
import ./fixtures { id_of, register_of }

const two_states = Clause { conditions: [:states(2)] }

fn outcome(clause: Clause, lines: [Str]) -> Text {
  found = find(clause, register_of(lines)) else return "never"
  "{found.trigger?.name else "opening"} on {found.met_on}, in force {found.start}"
}

test "the treaty starts three months after the last condition is met" {
  clause = Clause { conditions: [:states(2), :some_of_group(2, "coastal")] }
  lines = [
    "2026-01-01 A ratifies",
    "2026-01-10 B ratifies",
    "2026-01-31 D ratifies",
    "2026-02-05 C ratifies",
  ]
  expect outcome(clause, lines) == "D on 2026-01-31, in force 2026-04-30"
}

test "signatures and repeats don't make up the number" {
  lines = ["2026-01-01 A ratifies", "2026-01-02 A ratifies", "2026-01-03 B signs"]
  expect outcome(two_states, lines) == "never"
}

test "conditions that hold on different days aren't enough" {
  half = Share.fraction(:half)
  clause = Clause { conditions: [:population(:at_least, half), :some_of_group(2, "coastal")] }
  lines = [
    "2026-01-01 A ratifies",
    "2026-01-02 D ratifies",
    "2026-01-03 A withdraws",
    "2026-01-04 C ratifies",
  ]
  expect outcome(clause, lines) == "never"
}

test "a withdrawal later the same day cancels out a ratification" {
  lines = ["2026-01-01 A ratifies", "2026-01-02 B ratifies", "2026-01-02 A withdraws"]
  expect outcome(two_states, lines) == "never"
  expect outcome(two_states, lines + ["2026-01-02 C ratifies"])
    == "C on 2026-01-02, in force 2026-04-02"
}

test "of one day's ratifications, the trigger is the one that makes up the number" {
  lines = [
    "2026-01-01 D ratifies",
    "2026-01-01 C ratifies",
    "2026-01-01 A ratifies",
    "2026-01-01 B ratifies",
  ]
  expect outcome(two_states, lines) == "C on 2026-01-01, in force 2026-04-01"
}

test "an earliest date can put off the start, but can't bring it forward" {
  lines = ["2026-01-01 A ratifies"]
  expect outcome(Clause { not_before: day_of("2026-04-02") }, lines).ends_with("2026-04-02")
  expect outcome(Clause { not_before: day_of("2026-03-31") }, lines).ends_with("2026-04-01")
}

test "a clause with no conditions still needs a ratification" {
  expect outcome(Clause {}, ["2026-01-01 A signs"]) == "never"
}

test "a withdrawal during the wait restarts it only if the clause says so" {
  strict = Clause { ..two_states, on_lapse: :wait_restarts }
  lines = ["2026-01-01 A ratifies", "2026-01-02 B ratifies", "2026-04-01 A withdraws"]
  expect outcome(two_states, lines) == "B on 2026-01-02, in force 2026-04-02"
  expect outcome(strict, lines) == "never"
  expect outcome(strict, lines + ["2026-05-05 C ratifies"])
    == "C on 2026-05-05, in force 2026-08-05"
}

test "a withdrawal on the first day in force is too late to restart the wait" {
  strict = Clause { ..two_states, on_lapse: :wait_restarts }
  lines = ["2026-01-01 A ratifies", "2026-01-02 B ratifies", "2026-04-02 A withdraws"]
  expect outcome(strict, lines) == "B on 2026-01-02, in force 2026-04-02"
}

test "a withdrawal that's made good on the same day doesn't restart the wait" {
  strict = Clause { ..two_states, on_lapse: :wait_restarts }
  lines = ["2026-01-01 A ratifies", "2026-01-02 B ratifies", "2026-02-01 A withdraws"]
  expect outcome(strict, lines + ["2026-02-01 C ratifies"])
    == "B on 2026-01-02, in force 2026-04-02"
}

fn or_from_february(first: Condition, second: Condition) -> Clause {
  Clause {
    conditions: [first],
    fallbacks: [Route { opens: day_of("2026-02-01"), conditions: [second] }],
  }
}

test "an opening is the trigger only if earlier ratifications that still stand meet its route" {
  clause = or_from_february(:states(3), :states(2))
  lines = ["2026-01-01 A ratifies", "2026-01-02 B ratifies", "2026-02-01 C ratifies"]
  expect outcome(clause, lines) == "opening on 2026-02-01, in force 2026-05-01"
  expect outcome(clause, lines + ["2026-02-01 B withdraws"])
    == "C on 2026-02-01, in force 2026-05-01"
  expect outcome(clause, lines[..2] + ["2026-02-01 B withdraws", "2026-02-01 B ratifies"])
    == "B on 2026-02-01, in force 2026-05-01"
}

test "the trigger's route is the one that's completed first, though a lower one is met that day" {
  clause = or_from_february(:states(2), :named_state(id_of("A")))
  (first, second, route) = each(("A", "B", 1), ("B", "A", 0))
  found = find(clause, register_of(["2026-02-02 {first} ratifies", "2026-02-02 {second} ratifies"]))
  expect found?.trigger?.name == "A" and found?.route == route
}
