// What one more ratification would do.
import time { Date }
import ./clause { Clause }
import ./condition { Condition, Progress, is_satisfied }
import ./register { Register, State }

pub data Shortfall { condition: Condition, progress: Progress }

// A state that doesn't count yet, and what would still be missing if it ratified.
pub data Prospect { state: State, shortfalls: List<Shortfall> }

pub fn Prospect.would_complete(self) -> Bool { @shortfalls.is_empty() }

pub fn prospects_on(clause: Clause, register: Register, day: Date) -> List<Prospect> {
  spec before = register.states.filter(state => state.history.counts_on(day))

  // Every state that doesn't count is tried, and none that already does.
  claim result.map(it => it.state) == register.states.filter(it => not it.history.counts_on(day))
  claim every prospect in result {
    prospect.would_complete() == every condition in clause.conditions {
      is_satisfied(condition, register.states, before + [prospect.state])
    }
  }

  counted = register.counted_on(day)
  others = register.states.filter(state => not state.history.counts_on(day))
  others.map(state => Prospect {
    state,
    shortfalls: shortfalls(clause, register.states, (copy counted) + [state]),
  })
}

pub fn shortfalls(clause: Clause, region: [State], counted: [State]) -> List<Shortfall> {
  claim result.is_empty()
    == every condition in clause.conditions { is_satisfied(condition, region, counted) }
  claim result.map(it => it.condition)
    == clause.conditions.filter(it => not is_satisfied(it, region, counted))

  var missing = List<Shortfall>()
  for condition in clause.conditions {
    progress = condition.progress(region, counted)
    if not progress.is_met() { missing.push(Shortfall { condition, progress }) }
  }

  missing
}
