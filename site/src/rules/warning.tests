import ./clerk { Few, Rules, Slot, Step, dates, horizon }
import ./condition { Condition }
import ./losses { losses_of }
import ./position { Position }

test "the warning is given just when the clerk finds too few states bound at the start" (
  drawn: Rules,
  steps: [Step; 16],
  slot: Slot,
  days_later: Few,
) {
  rules = each(copy drawn, drawn.eventful())
  (clause, today) = (rules.clause(), rules.day(slot) + days_later)
  warning = Position(clause, rules.register(steps), dates[today]).warning
  known = steps.filter(step => rules.day(step.slot) <= today)
  start = rules.finding(known)?.start else {
    expect warning is none
    return
  }

  bound = [0, 1, 2, 3].filter(state => rules.diary(known, state)[start])
  match warning {
    none => expect rules.are_met_by(bound)
    some(:nobody_bound) => expect bound.is_empty()
    some(:falls_short(missing)) => {
      expect not bound.is_empty() and not rules.are_met_by(bound)
      var unmet = List<Condition>()
      for at, demand in rules.demands {
        if not demand.is_met_by(bound) { unmet.push(clause.conditions[at]) }
      }

      expect missing.map(it => it.condition) == unmet
    }
  }
}

fn is_no_worse(warning: Warning, worst: Warning) -> Bool {
  (:falls_short(missing), :falls_short(most)) = (warning, worst) else return warning == worst
  missing.all(
    one => most.any(it => it.condition == one.condition and it.progress.have <= one.progress.have)
  )
}

test "no day's warning is worse than those that the page leaves room for" (
  drawn: Rules,
  steps: [Step; 16],
) {
  rules = each(copy drawn, drawn.eventful())
  (clause, register) = (rules.clause(), rules.register(steps))
  treaty = Position(clause, register, dates[horizon - 1]).commencement
  worst = worst_warnings(clause, register, losses_of(clause, register), treaty)
  for day in register.days() {
    position = Position(clause, register, day)
    warning = position.warning else continue
    expect worst.any(it => it.1 == position.commencement?.start and is_no_worse(warning, it.0))
  }
}
