// A small treaty for the page's tests, whose dates are all in 2026.
import json
import test_tabs { BrowserTab, open_tab, role }
import ../examples/invent
import ../rules/calendar { day_of }
import ../rules/clause { Clause }
import ../rules/condition { Portion, Share }
import ../rules/fixtures { tons }
import ../rules/history { Kind }
import ../rules/register { Profile }
import ../rules/route { Route }
import ../rules/treaty { Treaty }
import ./reading { begin_action }

const states = [
  Profile { name: "Arden", population: 6, figures: tons(20) },
  Profile { name: "Brisa", population: 2, groups: ["coastal"], figures: tons(50) },
  Profile { name: "Corvo", population: 1, groups: ["coastal"], figures: tons(25) },
  Profile { name: "Dalby", population: 1, groups: ["coastal"], figures: tons(5) },
]

// The wait is three months, latecomers wait 30 days, and notice is six months.
pub const date_stands = Clause { conditions: [:states(2)] }
pub const wait_restarts = Clause { ..date_stands, on_lapse: :wait_restarts }

const most_tonnage = Portion { comparison: :at_least, share: Share.percent(60), measure: "tonnage" }

pub const from_july = Route {
  opens: day_of("2026-07-01"),
  conditions: [:states(2), :portion(most_tonnage)],
}

pub const two_routes = Clause { conditions: [:states(4)], fallbacks: [from_july] }

// Arden and Brisa have ratified, which gives 2 April if two states are enough.
pub fn open_with(clause: Clause, later: [(Str, Str, Kind)]) -> BrowserTab {
  first: List<(Str, Str, Kind)> = [
    ("01-01", "Arden", :ratification), ("01-02", "Brisa", :ratification),
  ]
  open_with_only(clause, first + later)
}

// Each action's day is like "02-01".
pub fn open_with_only(clause: Clause, actions: [(Str, Str, Kind)]) -> BrowserTab {
  var lines = List<invent.Line>()
  for (day, name, kind) in actions { lines.push(("2026-{day}", name, kind)) }
  register = invent.register_of(states, lines)
  open_treaty(Treaty { title: "Draft", measures: ["tonnage"], clause, register })
}

pub fn open_treaty(treaty: Treaty) -> BrowserTab {
  tab = open_tab("/")
  tab.store(:unsent, "treaty", json.encode(treaty))
  tab.reload()
  tab
}

pub const half_of_coastal_tonnage = Portion {
  comparison: :at_least,
  share: Share.fraction(:half),
  measure: "tonnage",
  group: "coastal",
}

pub fn open_coastal_share() -> BrowserTab {
  tab = open_with_only(Clause { conditions: [:portion(half_of_coastal_tonnage)] }, [
    ("01-01", "Arden", :ratification), ("01-02", "Corvo", :ratification),
  ])
  tab.click(role(:tab, "States"))
  tab
}

pub const naming_box = "A State may name its own date"
pub const naming = Clause { ..date_stands, allows_named_days: true }
pub const correct_corvo = "Correct: Ratification by Corvo on 1 May 2026"

pub const names_10_may =
  "A latecomer’s ratification, which takes effect on 10 May 2026. It names 10 May 2026."

// The form is still open, with a ratification by Corvo on 1 May that names 10 May.
pub fn begin_naming_10_may() -> BrowserTab {
  tab = open_with(naming, [])
  tab.click(role(:tab, "Register"))
  begin_action(tab, "Corvo", "Ratification", "2026-05-01")
  tab.type("Named day", "2026-05-10")
  tab
}

// That ratification has been saved.
pub fn open_naming_10_may() -> BrowserTab {
  tab = begin_naming_10_may()
  tab.click("Save")
  tab
}
