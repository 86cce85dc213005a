// Each condition has been met at some time by July 2025, but a withdrawal keeps them from holding
// together until October.
import ../rules/clause { Clause }
import ../rules/condition { Portion, Share }
import ../rules/register { Profile }
import ../rules/treaty { Treaty }
import ./invent { Line, register_of }

const states = [
  Profile { name: "Aldermark", population: 42_000_000 },
  Profile { name: "Belmora", population: 31_000_000, groups: ["coastal"] },
  Profile { name: "Corvane", population: 24_000_000 },
  Profile { name: "Dravonia", population: 18_000_000, groups: ["coastal"] },
  Profile { name: "Elstrand", population: 14_000_000, groups: ["coastal"] },
  Profile { name: "Fennick", population: 12_000_000 },
  Profile { name: "Galdria", population: 11_000_000 },
  Profile { name: "Halvora", population: 9_000_000 },
  Profile { name: "Istrane", population: 8_000_000 },
  Profile { name: "Jorvalia", population: 7_000_000 },
  Profile { name: "Kestria", population: 6_000_000 },
  Profile { name: "Lumeria", population: 5_500_000 },
  Profile { name: "Marisca", population: 4_500_000, groups: ["coastal"] },
  Profile { name: "Norhaven", population: 3_500_000 },
  Profile { name: "Orlune", population: 3_000_000 },
  Profile { name: "Pellam", population: 1_500_000, groups: ["coastal", "island"] },
]

const lines: List<Line> = [
  ("2024-03-12", "Aldermark", :signature),
  ("2024-03-12", "Belmora", :signature),
  ("2024-03-12", "Corvane", :signature),
  ("2024-03-12", "Elstrand", :signature),
  ("2024-03-12", "Fennick", :signature),
  ("2024-03-12", "Marisca", :signature),
  ("2024-03-12", "Pellam", :signature),
  ("2024-05-06", "Pellam", :ratification),
  ("2024-06-18", "Fennick", :ratification),
  ("2024-07-29", "Elstrand", :ratification),
  ("2024-08-15", "Halvora", :signature),
  ("2024-09-09", "Kestria", :ratification),
  ("2024-10-21", "Corvane", :ratification),
  ("2024-12-02", "Galdria", :ratification),
  ("2025-01-20", "Elstrand", :withdrawal),
  ("2025-02-17", "Halvora", :ratification),
  ("2025-03-10", "Fennick", :ratification),
  ("2025-04-07", "Istrane", :ratification),
  ("2025-05-19", "Aldermark", :ratification),
  ("2025-06-23", "Lumeria", :ratification),
  ("2025-07-28", "Orlune", :ratification),
  ("2025-09-01", "Dravonia", :signature),
  ("2025-10-14", "Marisca", :ratification),
  ("2025-11-10", "Jorvalia", :ratification),
  ("2026-03-02", "Dravonia", :ratification),
  ("2026-05-11", "Kestria", :withdrawal),
  ("2026-09-21", "Elstrand", :ratification),
]

pub fn treaty() -> Treaty {
  half = Portion { comparison: :at_least, share: Share.fraction(:half) }
  Treaty {
    title: "Convention for the Protection of the Amber Sea",
    clause: Clause { conditions: [:states(10), :some_of_group(2, "coastal"), half.condition()] },
    register: register_of(states, lines),
  }
}
