// The stretches of time for which the conditions hold.
import time { Date }
import ../rules/calendar { Day, Span }
import ../rules/condition { Condition, is_satisfied }
import ../rules/register { Register, count_changes_with_actions }
import ../rules/route { Route, route_holds, turning_days }

// `separately` has a list for each of the route's conditions, whether or not it's open.
pub data Runs { separately: List<List<Span>>, together: List<Span> = [] }

pub fn runs_of(route: Route, register: Register) -> Runs {
  // The bars cover just the days on which the verdict would say that the route holds.
  claim every day: Date {
    covers(result.together, day) == route_holds(route, register, day)
  }

  claim result.separately.size == route.conditions.size
  claim every at, condition in route.conditions {
    every day: Date {
      covers(result.separately[at], day) == holds_alone(condition, register, day)
    }
  }

  days = turning_days([route], register)
  var runs = Runs { separately: List.filled(route.conditions.size, List<Span>()) }
  for done, day in days {
    invariant is_drawn(runs.together, days[..done], it => route_holds(route, register, it))
    invariant every at, condition in route.conditions {
      is_drawn(runs.separately[at], days[..done], it => holds_alone(condition, register, it))
    }

    counted = register.counted_on(day)
    note(
      edit runs.together,
      day,
      route.is_open_on(day) and route.is_met_by(register.states, counted),
    )
    for at, condition in route.conditions {
      invariant every lane, other in route.conditions {
        is_drawn(
          runs.separately[lane],
          days[..done + Int(lane < at)],
          it => holds_alone(other, register, it),
        )
      }

      note(edit runs.separately[at], day, condition.progress(register.states, counted).is_met())
    }
  }

  prove every day: Date { register.counts_as_before(days, day) } by {
    count_changes_with_actions(register, days, day)
  }

  runs
}

spec fn covers(spans: [Span], day: Date) -> Bool { spans.any(span => span.covers(day)) }

// Like a whole route, it needs a state.
spec fn holds_alone(condition: Condition, register: Register, day: Date) -> Bool {
  counted = register.states.filter(state => state.history.counts_on(day))
  counted.size > 0 and is_satisfied(condition, register.states, counted)
}

// Each day is covered if `holds` was true on the last of `days` up to it.
spec fn is_drawn(spans: [Span], days: [Day], holds: fn(Date) -> Bool) -> Bool {
  last = days.last() else return spans.is_empty()
  is_settled_by(spans, last) and every day: Date {
    covers(spans, day) == (days.last_where(it => it <= day) is some(latest) and holds(latest))
  }
}

// No span begins or ends after `day`, and only the last can still be open.
spec fn is_settled_by(spans: [Span], day: Date) -> Bool {
  every at, span in spans {
    span.from <= day and if span.until is some(end) { end <= day } else { at == spans.size - 1 }
  }
}

fn note(edit spans: List<Span>, day: Date, holds: Bool) {
  proved require is_settled_by(spans, day)

  claim is_settled_by(spans, day)
  claim every other: Date {
    covers(spans, other) == if other < day { covers(old spans, other) } else { holds }
  }

  held = spans.last() is some(last) and last.until is none
  if holds and not held { spans.push(Span { from: day }) }
  if held and not holds { spans[spans.size - 1].until = day }
}
