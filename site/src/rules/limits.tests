// The clerk keeps to short periods in one winter. These go to the ends of what a drafter can enter.
import ../chart/axis { Axis }
import ../chart/runs { runs_of }
import ../views/warning_room { worst_warnings }
import ../words/findings
import ./calendar { Day, day_of }
import ./clause { Clause }
import ./clerk { Few, id_at }
import ./effects { annotate }
import ./history { Kind }
import ./losses { losses_of }
import ./position { Position }
import ./register { Population, Profile, Register }
import ./tally { tallies_on }

type When = first_day | last_day | on(Day)

fn When.day(self) -> Day {
  match self {
    :first_day => day_of("1800-01-01")
    :last_day => day_of("2999-12-31")
    :on(day) => day
  }
}

test "every panel has an answer for any clause, populations and dates" (
  clause: Clause,
  kept_conditions: Few,
  populations: [Population; 4],
  actions: [(Few, Kind, When, When?); 10],
) {
  var drafted = copy clause, register = Register()

  // Few registers meet a long list of random conditions.
  drafted.conditions.truncate(kept_conditions)
  for edit route in drafted.fallbacks { route.conditions.truncate(kept_conditions) }
  for at, population in populations {
    _ = register.add_state(Profile { name: "State {at}", population })
  }

  for (state, kind, when, names) in actions {
    named_day: Day? = if kind == :ratification {
      names.map(it => max(it.day(), when.day()))
    } else {
      none
    }

    register.record(id_at(state), kind, when.day(), named_day: named_day)
  }

  expect annotate(drafted, register).size == 10
  for route in drafted.routes() {
    expect runs_of(route, register).separately.size == route.conditions.size
  }

  latest = Position(drafted, register, When.last_day.day())
  for (warning, start) in worst_warnings(
    drafted,
    register,
    losses_of(drafted, register),
    latest.commencement,
  ) {
    expect not findings.warning(warning, start, register).is_empty()
  }

  days = latest.milestones(drafted)
  axis = Axis.around(days[0], days[days.size - 1])
  expect 1 <= axis.ticks().size <= 8
  for day in days + [axis.first, axis.last] {
    position = Position(drafted, register, day)
    if position.standings.any(it => it.status.is_bound()) {
      expect position.commencement is some(commencement) and commencement.start <= day
    }

    for tally in drafted.routes().flat_map(route => tallies_on(route, register, day)) {
      expect not findings.figure(tally).is_empty()
        and not findings.margin(tally, register).is_empty()
    }
  }
}
