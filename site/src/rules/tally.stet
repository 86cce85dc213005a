// How each condition stands on a day, and which states make up its figure.
import time { Date }
import ./condition { Condition, Progress, goes_by_weight, is_satisfied }
import ./register { Register, StateId }
import ./route { Route }

pub data Part { key state: StateId, name: Text, weight: Int }

// The parts are in the order that the states ratified. `most` is what all the states would give.
pub data Tally {
  condition: Condition,
  progress: Progress,
  parts: List<Part>,
  most: Int,
  blanks: Int,  // How many of the figures that make up `most` are blank.
}

pub fn Tally.is_possible(self) -> Bool { @most >= @progress.need }

pub fn tallies_on(route: Route, register: Register, day: Date) -> List<Tally> {
  spec counting = register.states.filter(state => state.history.counts_on(day))

  // Each meter counts the states that the verdict does, and is met just when its condition is.
  claim result.map(tally => tally.condition) == route.conditions
  claim every tally in result {
    tally.progress.have == counting.sum(state => tally.condition.weight(state))
      and tally.progress.is_met() == is_satisfied(tally.condition, register.states, counting)
      and tally.is_possible() == is_satisfied(tally.condition, register.states, register.states)
  }

  counted = register.roll_on(day).map(((state, _)) => state)
  prove every condition in route.conditions {
    counted.sum(it => condition.weight(it)) == counting.sum(it => condition.weight(it))
      and is_satisfied(condition, register.states, counted)
        == is_satisfied(condition, register.states, counting)
  } by {
    // The roll has the same states in another order, so they weigh the same.
    goes_by_weight(condition, register.states, counted)
    goes_by_weight(condition, register.states, counting)
  }

  route.conditions.map(condition => {
    parts =
      counted.map(it => Part { state: it.id, name: it.profile.name, weight: condition.weight(it) })
    Tally {
      condition,
      progress: condition.progress(register.states, counted),
      parts: parts.filter(part => part.weight > 0),
      most: condition.progress(register.states, register.states).have,
      blanks: condition.blanks(register.states),
    }
  })
}
