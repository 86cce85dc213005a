// Two small states hold out, so the treaty waits for its fallback route to open.
import ../rules/calendar { day_of }
import ../rules/clause { Clause }
import ../rules/condition { Portion, Share }
import ../rules/register { Figure, Profile }
import ../rules/route { Route }
import ../rules/treaty { Treaty }
import ./invent { Line, register_of }

fn trade(figure: Figure) -> Map<Text, Figure> { Map.of([figure], it => ("trade", it)) }

const states = [
  Profile { name: "Ansgard", population: 34_000_000, figures: trade(31_000) },
  Profile { name: "Bellisar", population: 9_000_000, groups: ["island"], figures: trade(22_000) },
  Profile { name: "Cantrell", population: 27_000_000, figures: trade(14_000) },
  Profile { name: "Delmira", population: 41_000_000, figures: trade(11_000) },
  Profile { name: "Eskhaven", population: 3_000_000, groups: ["island"], figures: trade(8_000) },
  Profile { name: "Farrow", population: 15_000_000, figures: trade(7_000) },
  Profile { name: "Gavrony", population: 12_000_000, figures: trade(4_000) },
  Profile { name: "Hesper", population: 2_000_000, groups: ["island"], figures: trade(3_000) },
]

const lines: List<Line> = [
  ("2025-02-03", "Ansgard", :signature),
  ("2025-02-03", "Farrow", :signature),
  ("2025-04-14", "Bellisar", :ratification),
  ("2025-06-09", "Gavrony", :ratification),
  ("2025-08-25", "Cantrell", :ratification),
  ("2025-10-20", "Ansgard", :ratification),
  ("2026-01-12", "Eskhaven", :ratification),
  ("2026-03-16", "Delmira", :ratification),
]

pub fn treaty() -> Treaty {
  most_trade = Portion { comparison: :at_least, share: Share.percent(85), measure: "trade" }
  fallback = Route { opens: day_of("2026-07-01"), conditions: [:states(6), most_trade.condition()] }
  Treaty {
    title: "Ombry Straits Customs Agreement",
    measures: ["trade"],
    clause: Clause { conditions: [:states(8)], fallbacks: [fallback] },
    register: register_of(states, lines),
  }
}
