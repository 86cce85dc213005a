// Enough states have ratified, but everything waits on the one that holds the headwaters.
import ../rules/calendar { Period }
import ../rules/clause { Clause }
import ../rules/condition { Portion, Share }
import ../rules/register { Profile }
import ../rules/treaty { Treaty }
import ./invent { Line, register_of }

const states = [
  Profile { name: "Quillon", population: 5_000_000 },
  Profile { name: "Sorrel", population: 8_000_000 },
  Profile { name: "Tessary", population: 26_000_000, groups: ["upstream"] },
  Profile { name: "Urvane", population: 9_000_000, groups: ["upstream"] },
  Profile { name: "Valmont", population: 4_000_000, groups: ["upstream"] },
  Profile { name: "Wendria", population: 21_000_000, groups: ["downstream"] },
  Profile { name: "Yarrowmere", population: 15_000_000, groups: ["downstream"] },
  Profile { name: "Zelmark", population: 12_000_000, groups: ["downstream"] },
]

const lines: List<Line> = [
  ("2025-03-22", "Tessary", :signature),
  ("2025-03-22", "Valmont", :signature),
  ("2025-03-22", "Wendria", :signature),
  ("2025-06-02", "Valmont", :ratification),
  ("2025-08-19", "Wendria", :ratification),
  ("2025-10-07", "Yarrowmere", :signature),
  ("2025-12-15", "Urvane", :ratification),
  ("2026-04-08", "Zelmark", :ratification),
  ("2026-08-31", "Quillon", :ratification),
]

pub fn treaty() -> Treaty {
  wait = Period { reckoning: :month_start, length: 1 }
  most_people = Portion { comparison: :more_than, share: Share.percent(55) }
  clause = Clause {
    conditions: [:states(5), :all_of_group("upstream"), most_people.condition()],
    wait,
    latecomer_wait: wait,
  }

  Treaty { title: "Verdane River Waters Agreement", clause, register: register_of(states, lines) }
}
