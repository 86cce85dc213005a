import ./calendar { day_of }
import ./clerk { Few, Rules, Slot, Step, dates, horizon, id_at }
import ./effects { annotate }
import ./fixtures { register_of }

test "a state goes through each status in turn" {
  register = register_of([
    "2026-01-02 B signs",
    "2026-01-03 B ratifies",
    "2026-01-10 A ratifies",
    "2026-05-01 B withdraws",
  ])
  clause = Clause { conditions: [:states(2)] }
  days = ["01-01", "01-02", "01-09", "04-09", "04-10", "10-31", "11-01"]
  statuses = days.map(day => Position(clause, register, day_of("2026-{day}")).standings[1].status)
  expect statuses == [:outside, :signatory, :ratified, :waiting, :party, :leaving, :withdrawn]
}

test "the treaty's dates and its trigger are the clerk's" (rules: Rules, steps: [Step; 16]) {
  found = Position(rules.clause(), rules.register(steps), dates[horizon - 1]).commencement
  expected =
    rules.finding(steps).map(it => (dates[it.met], it.way, it.trigger.map(id_at), dates[it.start]))
  expect found.map(it => (it.met_on, Int(it.route), it.trigger?.state, it.start)) == expected
  if found is some(commencement) and commencement.trigger is some(entry) {
    expect entry.action.kind == :ratification and entry.action.day == commencement.met_on
  }
}

test "a state is bound on the clerk's days, at the time and in hindsight" (
  rules: Rules,
  steps: [Step; 16],
  slot: Slot,
  days_later: Few,
) {
  today = rules.day(slot) + days_later
  then = Position(rules.clause(), rules.register(steps), dates[today])
  later = Position(rules.clause(), rules.register(steps), dates[horizon - 1])
  for state in 0..4 {
    diary = rules.diary(steps, state)
    expect then.standings[state].status.is_bound() == diary[today]
    expect dates.map(day => later.standings[state].terms.any(it => it.span.covers(day))) == diary
  }
}

test "each state's status is the one that the clerk would have given at the time" (
  rules: Rules,
  steps: [Step; 16],
  slot: Slot,
  days_later: Few,
) {
  today = rules.day(slot) + days_later
  known = steps.filter(step => rules.day(step.slot) <= today)
  standings = Position(rules.clause(), rules.register(steps), dates[today]).standings
  for state in 0..4 {
    diary = rules.diary(known, state, today)
    kinds = known.filter(step => step.state == state).map(step => step.kind)
    expect standings[state].status == clerk_status(
      is_bound: diary[today],
      will_change: diary[today..].has(not diary[today]),
      counts: rules.rolls(known)[today].has(state),
      has_ratified: kinds.has(:ratification),
      has_signed: kinds.has(:signature),
    )
  }
}

table clerk_status(
  is_bound: Bool,
  will_change: Bool,
  counts: Bool,
  has_ratified: Bool,
  has_signed: Bool,
) -> Status {
  true  | false | _     | _     | _     => :party
  true  | true  | _     | _     | _     => :leaving
  false | true  | _     | _     | _     => :waiting
  false | false | true  | _     | _     => :ratified
  false | false | false | true  | _     => :withdrawn
  false | false | false | false | true  => :signatory
  false | false | false | false | false => :outside
}

test "a ratification that's said to complete the conditions does, and no other" (
  drawn: Rules,
  steps: [Step; 6],
) {
  rules = each(copy drawn, Rules { ..drawn.eventful(), restarts: true })
  (clause, today) = (rules.clause(), rules.day(12))

  // Making good a withdrawal on the same day keeps a wait running, along with its trigger.
  running = Position(clause, rules.register(steps), dates[today - 1]).commencement
  for prospect in Position(clause, rules.register(steps), dates[today]).prospects {
    var register = rules.register(steps)
    register.record(prospect.state.id, :ratification, dates[today])
    commencement = Position(clause, register, dates[today]).commencement
    expect (commencement is not none) == prospect.would_complete()
    if commencement is not none and running is not none { expect commencement == running }
    if commencement is not none and running is none {
      expect commencement?.trigger?.state == prospect.state.id
    }
  }
}

test "a day with no start date has the clerk's latest loss" (drawn: Rules, steps: [Step; 16]) {
  rules = Rules { ..drawn.eventful(), restarts: true }
  lost = rules.losses(steps)
  for today in List.filled_by(13, slot => rules.day(slot)) {
    loss = Position(rules.clause(), rules.register(steps), dates[today]).loss
    if rules.start_known_on(steps, today) is none
        and lost.last_where(it => it.0 <= today) is some((day, start)) {
      expect loss?.day == dates[day] and loss?.start == dates[start]
    } else {
      expect loss is none
    }
  }
}

test "a day with no start date awaits the opening that would fix one if nothing else happened" (
  rules: Rules,
  steps: [Step; 6],
) {
  for today in List.filled_by(13, slot => rules.day(slot)) {
    awaited = Position(rules.clause(), rules.register(steps), dates[today]).awaited
    known = steps.filter(step => rules.day(step.slot) <= today)
    if rules.finding(known) is some(ahead) and ahead.met > today {
      expect awaited?.day == dates[ahead.met] and awaited?.route == ahead.way
    } else {
      expect awaited is none
    }
  }
}

test "on no day does another route delay the start date, or take it away" (
  drawn: Rules,
  steps: [Step; 16],
) {
  rules = each(copy drawn, drawn.eventful())
  (clause, register) = (rules.clause(), rules.register(steps))
  for at in 0..clause.fallbacks.size {
    var fewer = copy clause
    _ = fewer.fallbacks.remove(at)
    for day in List.filled_by(13, slot => dates[rules.day(slot)]) {
      before = Position(fewer, register, day).commencement else continue
      expect Position(clause, register, day).commencement is some(after)
        and after.start <= before.start
    }
  }
}

fn without_named_days(steps: [Step], state: Few?) -> List<Step> {
  steps.map(step => Step {
    ..step,
    lead: if state is none or state == step.state { none } else { step.lead },
  })
}

fn cause_of(position: Position) -> (Day, Size, Int?, Date)? {
  position.commencement.map(it => (it.met_on, it.route, it.trigger?.action.id, it.start))
}

test "on no day does naming change the trigger, the start date or another state's dates" (
  drawn: Rules,
  steps: [Step; 16],
  namer: Few,
) {
  rules = Rules { ..each(copy drawn, drawn.eventful()), may_name: true }
  (named, plain) = (rules.register(steps), rules.register(without_named_days(steps, namer)))
  for day in List.filled_by(13, slot => dates[rules.day(slot)]) {
    (one, other) = (Position(rules.clause(), named, day), Position(rules.clause(), plain, day))
    expect cause_of(one) == cause_of(other) and one.loss == other.loss
    for state in 0..4 {
      if state != namer { expect one.standings[state] == other.standings[state] }
    }
  }
}

test "a clause that doesn't allow named days has the answers that it would have with none" (
  drawn: Rules,
  steps: [Step; 16],
) {
  rules = Rules { ..each(copy drawn, drawn.eventful()), may_name: false }
  clause = rules.clause()
  (named, plain) = (rules.register(steps), rules.register(without_named_days(steps, none)))
  expect annotate(clause, named).map(it => it.effect)
    == annotate(clause, plain).map(it => it.effect)
  for day in List.filled_by(13, slot => dates[rules.day(slot)]) {
    (one, other) = (Position(clause, named, day), Position(clause, plain, day))
    expect cause_of(one) == cause_of(other) and one.warning == other.warning
    expect one.milestones(clause) == other.milestones(clause)
    expect one.standings.map(it => (it.status, it.terms))
      == other.standings.map(it => (it.status, it.terms))
  }
}
