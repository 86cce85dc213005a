// A small treaty for the tests of withdrawals, whose dates are all in 2026.
import json
import test_tabs { BrowserTab, open_tab }
import ../examples/invent
import ../rules/clause { Clause }
import ../rules/history { Kind }
import ../rules/register { Profile }
import ../rules/treaty { Treaty }

const states = [
  Profile { name: "Arden", population: 6 },
  Profile { name: "Brisa", population: 2 },
  Profile { name: "Corvo", population: 1 },
  Profile { name: "Dalby", population: 1 },
]

// The wait is three months, latecomers wait 30 days, and notice is six months.
pub const date_stands = Clause { conditions: [:states(2)] }
pub const wait_restarts = Clause { ..date_stands, on_lapse: :wait_restarts }

// Arden and Brisa have ratified, which gives 2 April. Each later action's day is like "02-01".
pub fn open_with(clause: Clause, later: [(Str, Str, Kind)]) -> BrowserTab {
  var lines: List<invent.Line> = [
    ("2026-01-01", "Arden", :ratification), ("2026-01-02", "Brisa", :ratification),
  ]
  for (day, name, kind) in later { lines.push(("2026-{day}", name, kind)) }
  treaty = Treaty { title: "Draft", clause, register: invent.register_of(states, lines) }
  tab = open_tab("/")
  tab.store(:unsent, "treaty", json.encode(treaty))
  tab.reload()
  tab
}
