{
  "title": "Convention for the Protection of the Amber Sea",
  "clause": {"conditions": [{"states": 10}, {"some_of_group": [2, "coastal"]}, {"population": ["at_least", {"fraction": "half"}]}], "wait": {"reckoning": "months", "length": 3}, "on_lapse": "date_stands", "latecomer_wait": {"reckoning": "days", "length": 30}, "withdrawal_notice": {"reckoning": "months", "length": 6}},
  "register": [
    {"id": 1, "profile": {"name": "Aldermark", "population": 42000000, "groups": []}, "history": [{"id": 17, "day": "2024-03-12", "kind": "signature"}, {"id": 35, "day": "2025-05-19", "kind": "ratification"}]},
    {"id": 2, "profile": {"name": "Belmora", "population": 31000000, "groups": ["coastal"]}, "history": [{"id": 18, "day": "2024-03-12", "kind": "signature"}]},
    {"id": 3, "profile": {"name": "Corvane", "population": 24000000, "groups": []}, "history": [{"id": 19, "day": "2024-03-12", "kind": "signature"}, {"id": 29, "day": "2024-10-21", "kind": "ratification"}]},
    {"id": 4, "profile": {"name": "Dravonia", "population": 18000000, "groups": ["coastal"]}, "history": [{"id": 38, "day": "2025-09-01", "kind": "signature"}, {"id": 41, "day": "2026-03-02", "kind": "ratification"}]},
    {"id": 5, "profile": {"name": "Elstrand", "population": 14000000, "groups": ["coastal"]}, "history": [{"id": 20, "day": "2024-03-12", "kind": "signature"}, {"id": 26, "day": "2024-07-29", "kind": "ratification"}, {"id": 31, "day": "2025-01-20", "kind": "withdrawal"}, {"id": 43, "day": "2026-09-21", "kind": "ratification"}]},
    {"id": 6, "profile": {"name": "Fennick", "population": 12000000, "groups": []}, "history": [{"id": 21, "day": "2024-03-12", "kind": "signature"}, {"id": 25, "day": "2024-06-18", "kind": "ratification"}, {"id": 33, "day": "2025-03-10", "kind": "ratification"}]},
    {"id": 7, "profile": {"name": "Galdria", "population": 11000000, "groups": []}, "history": [{"id": 30, "day": "2024-12-02", "kind": "ratification"}]},
    {"id": 8, "profile": {"name": "Halvora", "population": 9000000, "groups": []}, "history": [{"id": 27, "day": "2024-08-15", "kind": "signature"}, {"id": 32, "day": "2025-02-17", "kind": "ratification"}]},
    {"id": 9, "profile": {"name": "Istrane", "population": 8000000, "groups": []}, "history": [{"id": 34, "day": "2025-04-07", "kind": "ratification"}]},
    {"id": 10, "profile": {"name": "Jorvalia", "population": 7000000, "groups": []}, "history": [{"id": 40, "day": "2025-11-10", "kind": "ratification"}]},
    {"id": 11, "profile": {"name": "Kestria", "population": 6000000, "groups": []}, "history": [{"id": 28, "day": "2024-09-09", "kind": "ratification"}, {"id": 42, "day": "2026-05-11", "kind": "withdrawal"}]},
    {"id": 12, "profile": {"name": "Lumeria", "population": 5500000, "groups": []}, "history": [{"id": 36, "day": "2025-06-23", "kind": "ratification"}]},
    {"id": 13, "profile": {"name": "Marisca", "population": 4500000, "groups": ["coastal"]}, "history": [{"id": 22, "day": "2024-03-12", "kind": "signature"}, {"id": 39, "day": "2025-10-14", "kind": "ratification"}]},
    {"id": 14, "profile": {"name": "Norhaven", "population": 3500000, "groups": []}, "history": []},
    {"id": 15, "profile": {"name": "Orlune", "population": 3000000, "groups": []}, "history": [{"id": 37, "day": "2025-07-28", "kind": "ratification"}]},
    {"id": 16, "profile": {"name": "Pellam", "population": 1500000, "groups": ["coastal", "island"]}, "history": [{"id": 23, "day": "2024-03-12", "kind": "signature"}, {"id": 24, "day": "2024-05-06", "kind": "ratification"}]}
  ]
}
