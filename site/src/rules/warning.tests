import ./clerk { Few, Rules, Slot, Step, dates }
import ./condition { Condition }
import ./position { Position }

test "the warning is given just when the clerk finds too few states bound at the start" (
  drawn: Rules,
  steps: [Step; 16],
  slot: Slot,
  days_later: Few,
) {
  rules = each(copy drawn, drawn.eventful())
  (clause, today) = (rules.clause(), rules.day(slot) + days_later)
  warning = Position(clause, rules.register(steps), dates[today]).warning
  known = steps.filter(step => rules.day(step.slot) <= today)
  start = rules.finding(known)?.start else {
    expect warning is none
    return
  }

  bound = [0, 1, 2, 3].filter(state => rules.diary(known, state)[start])
  match warning {
    none => expect rules.are_met_by(bound)
    some(:nobody_bound) => expect bound.is_empty()
    some(:falls_short(missing)) => {
      expect not bound.is_empty() and not rules.are_met_by(bound)
      var unmet = List<Condition>()
      for at, demand in rules.demands {
        if not demand.is_met_by(bound) { unmet.push(clause.conditions[at]) }
      }

      expect missing.map(it => it.condition) == unmet
    }
  }
}
