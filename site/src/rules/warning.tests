import ./clerk { Few, Finding, Rules, Slot, Step, dates }
import ./condition { Condition }
import ./position { Position }

test "the warning is given just when the clerk finds too few states bound at the start" (
  drawn: Rules,
  steps: [Step; 16],
  slot: Slot,
  days_later: Few,
) {
  rules = each(copy drawn, drawn.eventful())
  (clause, today) = (rules.clause(), rules.day(slot) + days_later)
  warning = Position(clause, rules.register(steps), dates[today]).warning
  known = steps.filter(step => rules.day(step.slot) <= today)
  Finding { start, way, .. } = rules.finding(known, today) else {
    expect warning is none
    return
  }

  bound = [0, 1, 2, 3].filter(state => rules.diary(known, state)[start])
  match warning {
    none => expect rules.way_met_by(bound, start) is not none
    some(:nobody_bound) => expect bound.is_empty()
    some(:falls_short(missing)) => {
      expect not bound.is_empty() and rules.way_met_by(bound, start) is none
      var unmet = List<Condition>()
      for at, demand in rules.ways()[way].demands {
        if not demand.is_met_by(bound) { unmet.push(clause.routes()[way].conditions[at]) }
      }

      expect missing.map(it => it.condition) == unmet
    }
  }
}
