// The meters, the timeline and the register's effects are each worked out apart from the position,
// which the verdict and the table of dates draw. These check that they all tell the same story.
import time { Date }
import ../chart/runs { runs_of }
import ./calendar { Span }
import ./clerk { Few, Rules, Slot, Step, dates, horizon, id_at }
import ./effects { annotate }
import ./position { Position }
import ./tally { tallies_on }

fn in_the_end(rules: Rules, steps: [Step]) -> Position {
  Position(rules.clause(), rules.register(steps), dates[horizon - 1])
}

fn covered_days(spans: [Span]) -> List<Bool> { dates.map(day => spans.any(it => it.covers(day))) }

test "the meters have the clerk's count, and are all met just when the verdict has a date" (
  rules: Rules,
  steps: [Step; 16],
  slot: Slot,
  days_later: Few,
) {
  (clause, register, today) = (rules.clause(), rules.register(steps), rules.day(slot) + days_later)
  commencement = Position(clause, register, dates[today]).commencement
  shown = commencement?.met_on else dates[today]
  day = dates.find(shown) else panic("not in the clerk's calendar")
  roll = rules.rolls(steps)[day]
  var met = List<Int>()
  for place, route in clause.routes() {
    (way, tallies) = (rules.ways()[place], tallies_on(route, register, shown))
    is_all_met = roll.size > 0 and tallies.all(it => it.progress.is_met())
    if is_all_met and rules.is_open(way, day) { met.push(place) }
    expect tallies.map(it => it.condition) == route.conditions
    for at, tally in tallies {
      expect tally.progress.is_met() == way.demands[at].is_met_by(roll)
      expect tally.is_possible() == way.demands[at].is_met_by([0, 1, 2, 3])
      expect tally.parts.sum(part => part.weight) == tally.progress.have
      blocks = tally.parts.map(part => part.state)
      expect blocks == roll.map(id_at).filter(id => blocks.has(id))
    }
  }

  expect if commencement is some(found) { met.has(found.route) } else { met.is_empty() }
}

test "the timeline's bars are on the clerk's days, and one begins at the verdict's trigger" (
  rules: Rules,
  steps: [Step; 16],
) {
  (register, rolls) = (rules.register(steps), rules.rolls(steps))
  runs = rules.clause().routes().map(route => runs_of(route, register))
  for at, way in rules.ways() {
    expect covered_days(runs[at].together)
      == List.filled_by(horizon, day => rules.is_open(way, day) and way.is_met_by(rolls[day]))
    expect runs[at].separately.map(spans => covered_days(spans))
      == way.demands.map(demand => rolls.map(roll => demand.is_met_by(roll)))
  }

  for at, state in register.states {
    counted = state.history.consents().map(consent => consent.span())
    expect covered_days(counted) == rolls.map(roll => roll.has(at))
  }

  if in_the_end(rules, steps).commencement is some(commencement) {
    expect runs[commencement.route].together.count(run => run.from == commencement.met_on) == 1
  } else {
    expect runs.flat_map(it => it.together).all(run => rules.restarts and run.until is not none)
  }
}

test "the register marks the verdict's trigger, and no other" (rules: Rules, steps: [Step; 16]) {
  commencement = in_the_end(rules, steps).commencement
  lines = annotate(rules.clause(), rules.register(steps))
  expect lines.map(line => (line.entry.state, line.entry.action.kind))
    == steps.sorted_by(step => step.slot).map(step => (id_at(step.state), step.kind))
  marked = lines.filter(line => line.effect is :triggers(_))
  expect marked.size == Int(commencement?.trigger is not none)
  if commencement is some(found) and found.trigger is some(entry) {
    expect marked[0].entry == entry and marked[0].effect == :triggers(found.start)
  }
}

test "what the register says of each action is borne out by the count and the table of dates" (
  rules: Rules,
  steps: [Step; 16],
) {
  lines = annotate(rules.clause(), rules.register(steps))
  position = in_the_end(rules, steps)
  for standing in position.standings {
    (history, spans) = (standing.state.history, standing.terms.map(term => term.span))
    var has_ratified = false, release: Date? = none
    for line in lines.filter(it => it.entry.state == standing.state.id) {
      (kind, day) = (line.entry.action.kind, line.entry.action.day)
      gives = kind == :ratification and not has_ratified
      ends = kind == :withdrawal and has_ratified
      is_late = position.commencement is some(commencement) and day > commencement.met_on
      withdrew_that_day = history.actions.any(it => it.kind == :withdrawal and it.day == day)
      notice_ends = rules.clause().withdrawal_notice.after(day)
      match line.effect {
        :signature_only => expect kind == :signature
        :already_counted => expect kind == :ratification and has_ratified
        :nothing_to_withdraw => expect kind == :withdrawal and not has_ratified
        :counts | :triggers(_) => expect gives and not is_late and history.counts_on(day)
        :joins(from) => {
          expect gives and is_late and spans.any(span => span.from == from)
          expect not (release is some(due) and from <= due)
        }
        :keeps_bound(from) => {
          expect gives and is_late and spans.any(span => span.covers(day) and span.covers(from))
          expect release is some(due) and from <= due
        }
        :never_joins => expect gives and (is_late or withdrew_that_day)
        :takes_back | :loses_start(_) => expect ends
        :leaves(until) => expect ends and spans.any(span => span.until == until)
        :stays_bound =>
          expect ends and spans.any(span => span.covers(day) and span.covers(notice_ends))
      }

      if line.effect is :leaves(_) | :stays_bound { release = notice_ends }
      if kind != :signature { has_ratified = kind == :ratification }
    }
  }
}

test "each date in the table is accounted for in the register" (rules: Rules, steps: [Step; 16]) {
  position = in_the_end(rules, steps)
  lines = annotate(rules.clause(), rules.register(steps))
  for standing in position.standings {
    own = lines.filter(line => line.entry.state == standing.state.id)
    for term in standing.terms {
      that_day = own.filter(line => line.entry.action.day == term.ratified_on).map(it => it.effect)
      is_named = term.basis is :named | :named_too_soon
      if term.basis == :original
          or (is_named
            and position.commencement is some(commencement)
            and term.ratified_on <= commencement.met_on) {
        expect that_day.any(effect => effect is :counts | :triggers(_))
      } else {
        expect that_day.has(:joins(term.span.from))
      }

      if term.basis is not :latecomer | :named {
        expect position.commencement?.start == term.span.from
      }

      if term.span.until is some(end) { expect own.any(line => line.effect == :leaves(end)) }
    }
  }
}
