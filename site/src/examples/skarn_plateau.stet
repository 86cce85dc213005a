// The conditions are met twice, because a withdrawal during the first wait makes it start again.
import ../rules/calendar { Period }
import ../rules/clause { Clause }
import ../rules/register { Profile }
import ../rules/treaty { Treaty }
import ./invent { Line, register_of }

const states = [
  Profile { name: "Brandt", population: 6_400_000 },
  Profile { name: "Caldera", population: 19_000_000 },
  Profile { name: "Dunmarch", population: 2_700_000 },
  Profile { name: "Great Skarn", population: 58_000_000 },
  Profile { name: "Rookland", population: 11_200_000 },
  Profile { name: "Thornland", population: 23_500_000 },
]

const lines: List<Line> = [
  ("2024-01-15", "Great Skarn", :signature),
  ("2024-02-26", "Dunmarch", :ratification),
  ("2024-05-13", "Thornland", :ratification),
  ("2024-07-01", "Brandt", :ratification),
  ("2024-10-24", "Great Skarn", :ratification),
  ("2025-03-03", "Thornland", :withdrawal),
  ("2025-08-31", "Caldera", :ratification),
  ("2026-06-15", "Thornland", :ratification),
]

pub fn treaty() -> Treaty {
  register = register_of(states, lines)
  clause = Clause {
    conditions: [:states(4), :named_state(invent.id_of("Great Skarn", register))],
    wait: Period { reckoning: :months, length: 6 },
    on_lapse: :wait_restarts,
    latecomer_wait: Period { reckoning: :same_day },
  }

  Treaty { title: "Skarn Plateau Demilitarization Pact", clause, register }
}
