// A small treaty for the tests of withdrawals, routes and measures, whose dates are all in 2026.
import json
import test_tabs { BrowserTab, open_tab }
import ../examples/invent
import ../rules/calendar { day_of }
import ../rules/clause { Clause }
import ../rules/condition { Portion, Share }
import ../rules/fixtures { tons }
import ../rules/history { Kind }
import ../rules/register { Profile }
import ../rules/route { Route }
import ../rules/treaty { Treaty }

const states = [
  Profile { name: "Arden", population: 6, figures: tons(20) },
  Profile { name: "Brisa", population: 2, groups: ["coastal"], figures: tons(50) },
  Profile { name: "Corvo", population: 1, groups: ["coastal"], figures: tons(25) },
  Profile { name: "Dalby", population: 1, groups: ["coastal"], figures: tons(5) },
]

// The wait is three months, latecomers wait 30 days, and notice is six months.
pub const date_stands = Clause { conditions: [:states(2)] }
pub const wait_restarts = Clause { ..date_stands, on_lapse: :wait_restarts }

const most_tonnage = Portion { comparison: :at_least, share: Share.percent(60), measure: "tonnage" }

pub const from_july = Route {
  opens: day_of("2026-07-01"),
  conditions: [:states(2), :portion(most_tonnage)],
}

pub const two_routes = Clause { conditions: [:states(4)], fallbacks: [from_july] }

// Arden and Brisa have ratified, which gives 2 April if two states are enough.
pub fn open_with(clause: Clause, later: [(Str, Str, Kind)]) -> BrowserTab {
  first: List<(Str, Str, Kind)> = [
    ("01-01", "Arden", :ratification), ("01-02", "Brisa", :ratification),
  ]
  open_with_only(clause, first + later)
}

// Each action's day is like "02-01".
pub fn open_with_only(clause: Clause, actions: [(Str, Str, Kind)]) -> BrowserTab {
  var lines = List<invent.Line>()
  for (day, name, kind) in actions { lines.push(("2026-{day}", name, kind)) }
  register = invent.register_of(states, lines)
  open_treaty(Treaty { title: "Draft", measures: ["tonnage"], clause, register })
}

pub fn open_treaty(treaty: Treaty) -> BrowserTab {
  tab = open_tab("/")
  tab.store(:unsent, "treaty", json.encode(treaty))
  tab.reload()
  tab
}
