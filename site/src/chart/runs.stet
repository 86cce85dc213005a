// The stretches of time for which the conditions hold.
import time { Date }
import ../rules/calendar { Span }
import ../rules/clause { Clause }
import ../rules/register { Register }

// `separately` has a list for each of the clause's conditions.
pub data Runs { separately: List<List<Span>>, together: List<Span> = [] }

pub fn runs_of(clause: Clause, register: Register) -> Runs {
  var runs = Runs { separately: List.filled(clause.conditions.size, List<Span>()) }
  for day in register.days() {
    counted = register.counted_on(day)
    note(edit runs.together, day, clause.is_met_by(register.states, counted))
    for at, condition in clause.conditions {
      note(edit runs.separately[at], day, condition.progress(register.states, counted).is_met())
    }
  }

  runs
}

fn note(edit spans: List<Span>, day: Date, holds: Bool) {
  held = spans.last() is some(last) and last.until is none
  if holds and not held { spans.push(Span { from: day }) }
  if held and not holds { spans[spans.size - 1].until = day }
}
