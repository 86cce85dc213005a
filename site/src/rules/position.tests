import ./calendar { Day, Period, day_of }
import ./condition { Condition, Share }
import ./fixtures { id_of, register_of }
import ./history { Kind }

test "a state goes through each status in turn" {
  register = register_of([
    "2026-01-02 B signs",
    "2026-01-03 B ratifies",
    "2026-01-10 A ratifies",
    "2026-05-01 B withdraws",
  ])
  clause = Clause { conditions: [:states(2)] }
  days = ["01-01", "01-02", "01-09", "04-09", "04-10", "10-31", "11-01"]
  statuses = days.map(day => Position(clause, register, day_of("2026-{day}")).standings[1].status)
  expect statuses == [:outside, :signatory, :ratified, :waiting, :party, :leaving, :withdrawn]
}

// The rest compares the rules with a clerk who goes through the calendar a day at a time, and who
// shares no code with them. Days are numbered from 0, and states are those of the fixtures.

const horizon = 24

type Few = Int where 0 <= it <= 3
type Offset = Int where 0 <= it <= 12
data Step { day: Offset, state: Few, kind: Kind }

data Rules {
  states: Few,
  coastal: Few,
  needs_half: Bool,
  wait: Few,
  late: Few,
  notice: Few,
  floor: Offset,
  restarts: Bool,
}

fn day_at(offset: Int) -> Day { day_of("2026-01-{(offset + 1).zero_pad(2)}") }

fn days(length: Few) -> Period {
  if length == 0 { Period { reckoning: :same_day } } else { Period { reckoning: :days, length } }
}

fn Rules.clause(self) -> Clause {
  var conditions: List<Condition> = [:states(@states + 1)]
  if @coastal > 0 { conditions.push(:some_of_group(@coastal, "coastal")) }
  if @needs_half {
    conditions.push(:population(:at_least, Share.fraction(:half)))
  }

  Clause {
    conditions,
    wait: days(@wait),
    not_before: day_at(@floor),
    on_lapse: if @restarts { :wait_restarts } else { :date_stands },
    latecomer_wait: days(@late),
    withdrawal_notice: days(@notice),
  }
}

fn register_from(steps: [Step]) -> Register {
  var register = register_of([])
  for step in steps {
    register.record(register.states[step.state].id, step.kind, day_at(step.day))
  }

  register
}

// Returns the day that the conditions are met, and the day that the treaty starts.
fn Rules.clerk_dates(self, steps: [Step]) -> (Int, Int)? {
  var is_in = [false; 4], held = List<Bool>()
  for day in 0..horizon {
    for step in steps {
      if step.day == day and step.kind != :signature {
        is_in[step.state] = step.kind == :ratification
      }
    }

    inside = [0, 1, 2, 3].filter(state => is_in[state])
    has_people = not @needs_half or inside.sum(state => 40 - 10 * state) >= 50
    held.push(inside.size > @states and inside.count(state => state > 0) >= @coastal and has_people)
  }

  for day in 0..=12 {
    start = max(day + @wait, @floor)
    if held[day] and not (@restarts and held[day..start].has(false)) { return (day, start) }
  }

  none
}

// Says for each day whether the state is bound.
fn Rules.clerk_diary(self, steps: [Step], state: Int) -> List<Bool> {
  (met, start) = @clerk_dates(steps) else return List.filled(horizon, false)
  var due: Int? = none, is_member = false, released = 0, diary = List<Bool>()
  for day in 0..horizon {
    if due == day and day > met { is_member = true }
    for step in steps.filter(it => it.day == day and it.state == state) {
      if step.kind == :ratification and due is none {
        due = if day <= met { start } else { max(start, day + @late) }
      } else if step.kind == :withdrawal {
        if is_member { released = day + @notice }
        is_member = false
        due = none
      }
    }

    if due == day { is_member = true }
    diary.push(is_member or day < released)
  }

  diary
}

test "the treaty's dates are the clerk's" (rules: Rules, steps: [Step; 16]) {
  found = Position(rules.clause(), register_from(steps), day_at(horizon)).commencement
  expected = rules.clerk_dates(steps).map(((met, start)) => "{day_at(met)} {day_at(start)}")
  expect found.map(it => "{it.met_on} {it.start}") == expected
  if found is some(treaty) {
    expect treaty.trigger.action.kind == :ratification
      and treaty.trigger.action.day == treaty.met_on
  }
}

test "a state is bound on the clerk's days, at the time and in hindsight" (
  rules: Rules,
  steps: [Step; 16],
  today: Offset,
) {
  then = Position(rules.clause(), register_from(steps), day_at(today))
  later = Position(rules.clause(), register_from(steps), day_at(horizon))
  for state, standing in later.standings {
    diary = rules.clerk_diary(steps, state)
    expect then.standings[state].status.is_bound() == diary[today]
    expect List.filled_by(horizon, day => standing.terms.any(it => it.span.covers(day_at(day))))
      == diary
  }
}

test "a ratification that's said to complete the conditions does, and no other" (
  rules: Rules,
  steps: [Step; 6],
) {
  (clause, day) = (rules.clause(), day_at(12))

  // Making good a withdrawal on the same day keeps a wait running, along with its trigger.
  running = Position(clause, register_from(steps), day_at(11)).commencement?.trigger.state
  for prospect in Position(clause, register_from(steps), day).prospects {
    var register = register_from(steps)
    register.record(prospect.state.id, :ratification, day)
    trigger = Position(clause, register, day).commencement?.trigger.state
    expect trigger
      == if prospect.would_complete() { some(running else prospect.state.id) } else { none }
  }
}
