// How each condition stands on a day, and which states make up its figure.
import time { Date }
import ./clause { Clause }
import ./condition { Condition, Progress }
import ./register { Register, StateId }

pub data Part { key state: StateId, name: Text, weight: Int }

// The parts are in the order that the states ratified. `most` is what all the states would give.
pub data Tally { condition: Condition, progress: Progress, parts: List<Part>, most: Int }

pub fn Tally.is_possible(self) -> Bool { @most >= @progress.need }

pub fn tallies_on(clause: Clause, register: Register, day: Date) -> List<Tally> {
  counted = register.roll_on(day).map(((state, _)) => state)
  clause.conditions.map(condition => {
    parts =
      counted.map(it => Part { state: it.id, name: it.profile.name, weight: condition.weight(it) })
    Tally {
      condition,
      progress: condition.progress(register.states, counted),
      parts: parts.filter(part => part.weight > 0),
      most: condition.progress(register.states, register.states).have,
    }
  })
}
