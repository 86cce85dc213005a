// The start dates that were fixed, and then lost because the wait had to start again.
import time { Date }
import ./calendar { Day }
import ./clause { Clause }
import ./register { Register }

// The conditions were met on `met_on`, which gave `start`, and lapsed on `day`.
pub data Loss { met_on: Day, start: Date, day: Day }

// Returns them in order.
pub fn losses_of(clause: Clause, register: Register) -> List<Loss> {
  if clause.on_lapse == :date_stands { return [] }
  var losses = List<Loss>(), waiting_since: Day? = none
  for day in register.days() {
    if waiting_since is some(met_on) and clause.start_after(met_on) <= day { break }
    if clause.holds_on(register, day) {
      if waiting_since is none { waiting_since = day }
    } else if waiting_since.take() is some(met_on) {
      losses.push(Loss { met_on, start: clause.start_after(met_on), day })
    }
  }

  losses
}
