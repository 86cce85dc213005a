import ./calendar { Period }
import ./commencement
import ./fixtures { register_of }

const at_once = Period { reckoning: :same_day }

// A's ratification meets the conditions on 10 January, so the treaty starts on 10 April. Latecomers
// wait 30 days, and notice is six months.
const usual = Clause { conditions: [:named_state(fixtures.id_of("A"))] }

fn terms_of_b(clause: Clause, lines: [Str]) -> List<Text> {
  register = register_of(lines + ["2026-01-10 A ratifies"])
  commencement = commencement.find(clause, register) else panic("A has ratified")
  terms_of(register.states[1].history, clause, commencement).map(term => {
    end = term.span.until.map(day => " until {day}") else ""
    "{term.basis.name} {term.span.from}{end}"
  })
}

test "a state that has ratified by the triggering day starts with the treaty" {
  slow = Clause { ..usual, latecomer_wait: Period { reckoning: :months, length: 12 } }
  expect terms_of_b(slow, ["2026-01-10 B ratifies"]) == ["original 2026-04-10"]
  expect terms_of_b(slow, ["2026-01-11 B ratifies"]) == ["latecomer 2027-01-11"]
}

test "a latecomer's own date is never before the treaty's" {
  expect terms_of_b(usual, ["2026-02-01 B ratifies"]) == ["held_back 2026-04-10"]
  expect terms_of_b(usual, ["2026-04-01 B ratifies"]) == ["latecomer 2026-05-01"]
}

test "a second ratification doesn't move a latecomer's date" {
  lines = ["2026-04-01 B ratifies", "2026-04-20 B ratifies"]
  expect terms_of_b(usual, lines) == ["latecomer 2026-05-01"]
}

test "a state that withdraws before its date is never bound, and after that it gives notice" {
  expect terms_of_b(usual, ["2026-01-01 B ratifies", "2026-04-09 B withdraws"]) == []
  lines = ["2026-01-01 B ratifies", "2026-04-10 B withdraws"]
  expect terms_of_b(usual, lines) == ["original 2026-04-10 until 2026-10-10"]
  expect terms_of_b(Clause { ..usual, withdrawal_notice: at_once }, lines) == []
}

test "a state that withdraws on the triggering day isn't caught by a treaty that starts at once" {
  lines = ["2026-01-01 B ratifies", "2026-01-10 B withdraws"]
  expect terms_of_b(Clause { ..usual, wait: at_once }, lines) == []
}

test "a state that comes back has a gap only if its notice ran out first" {
  lines = ["2026-01-01 B ratifies", "2026-05-01 B withdraws"]
  expect terms_of_b(usual, lines + ["2026-10-02 B ratifies"]) == ["original 2026-04-10"]
  expect terms_of_b(usual, lines + ["2026-10-03 B ratifies"])
    == ["original 2026-04-10 until 2026-11-01", "latecomer 2026-11-02"]
}

const naming = Clause { ..usual, allows_named_days: true }

test "a named day is the state's own date, whenever it ratified, unless the clause ignores it" {
  (line, named, ignored) = each(
    ("2026-05-01 B ratifies naming 2026-05-01", "named 2026-05-01", "latecomer 2026-05-31"),
    ("2026-05-01 B ratifies naming 2999-12-31", "named 2999-12-31", "latecomer 2026-05-31"),
    ("2026-02-01 B ratifies naming 2026-04-11", "named 2026-04-11", "held_back 2026-04-10"),
    ("2026-01-01 B ratifies naming 2026-06-01", "named 2026-06-01", "original 2026-04-10"),
  )
  expect terms_of_b(naming, [line]) == [named] and terms_of_b(usual, [line]) == [ignored]
}

test "a named day never binds a state before the treaty takes effect" {
  given = each("2026-01-01 B ratifies", "2026-04-01 B ratifies")
  expect terms_of_b(naming, ["{given} naming 2026-04-09"]) == ["named_too_soon 2026-04-10"]
  expect terms_of_b(naming, ["{given} naming 2026-04-10"]) == ["named 2026-04-10"]
}

test "a ratification that names its own day still has to outlast it" {
  lines = ["2026-05-01 B ratifies naming 2026-05-01", "2026-05-01 B withdraws"]
  expect terms_of_b(naming, lines) == []
}

test "a named day goes with the ratification that's withdrawn" {
  lines = [
    "2026-05-01 B ratifies naming 2026-12-01",
    "2026-06-01 B withdraws",
    "2026-06-01 B ratifies",
  ]
  expect terms_of_b(naming, lines) == ["latecomer 2026-07-01"]
}
