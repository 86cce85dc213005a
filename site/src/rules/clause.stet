// The clause that says when a treaty takes effect.
import json { Json }
import time { Date }
import ./calendar { Day, Period }
import ./condition { Condition, is_satisfied }
import ./register { Name, Register, State }
import ./route { Route }

// What happens if a withdrawal breaks the conditions before the treaty has entered into force.
pub type OnLapse = date_stands | wait_restarts

pub OnLapse is Json

pub data Clause is Json {
  conditions: List<Condition> = [],
  wait: Period = Period { reckoning: :months, length: 3 },
  not_before: Day? = none,
  on_lapse: OnLapse = :date_stands,
  latecomer_wait: Period = Period { reckoning: :days, length: 30 },
  withdrawal_notice: Period = Period { reckoning: :months, length: 6 },
}

pub fn Clause.routes(self) -> List<Route> { [Route { conditions: @conditions }] }

// Whatever its conditions say, a treaty needs at least one state.
pub fn Clause.is_met_by(self, region: [State], counted: [State]) -> Bool {
  claim result
    == (counted.size > 0
      and every condition in @conditions { is_satisfied(condition, region, counted) })

  counted.size > 0 and @conditions.all(condition => condition.progress(region, counted).is_met())
}

// Whether all the conditions hold together at the close of the day.
pub fn Clause.holds_on(self, register: Register, day: Date) -> Bool {
  claim result == all_hold(self, register, day)

  @is_met_by(register.states, register.counted_on(day))
}

// Every condition is satisfied by the same states, which are those that count on this one day.
pub spec fn all_hold(clause: Clause, register: Register, day: Date) -> Bool {
  opaque
  counted = register.states.filter(state => state.history.counts_on(day))
  counted.size > 0
    and every condition in clause.conditions { is_satisfied(condition, register.states, counted) }
}

pub fn Clause.rename_measure(edit self, from: Str, to: Name) {
  for edit condition in @conditions {
    if edit condition is :portion(portion) and portion.measure == from { portion.measure = to }
  }
}

// Returns the day of entry into force, if the conditions are met on `day`.
pub fn Clause.start_after(self, day: Day) -> Date {
  claim result >= day and result >= @wait.after(day)
  claim if @not_before is some(earliest) { result >= earliest }
  claim result == @wait.after(day) or @not_before == result

  start = @wait.after(day)
  if @not_before is some(earliest) and earliest > start { earliest } else { start }
}
