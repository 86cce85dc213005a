import ./clerk { Rules, Step }
import ./treaty_file

test "renaming a measure changes its name everywhere, and nothing else" (
  rules: Rules,
  steps: [Step; 6],
) {
  var draft = rules.treaty(steps)
  before = treaty_file.text_of(draft)
  name: Name = each("gross tonnage", "Tonnage", "tonnage")
  draft.rename_measure("tonnage", name)
  expect draft == treaty_file.parse(before.replace("tonnage", name))
}

test "a measure is deleted with its figures, unless a condition uses it" (rules: Rules) {
  var draft = rules.treaty([])
  if treaty_file.text_of(draft).contains(`"measure"`) {
    expect draft.remove_measure("tonnage") fails MeasureInUse {}
    expect draft == rules.treaty([])
  } else {
    draft.remove_measure("tonnage")
    expect not treaty_file.text_of(draft).contains("tonnage")
  }
}

test "a measure can't take another's name, or the population's" {
  var draft = Treaty.blank()
  draft.add_measure("ton-miles")
  draft.add_measure("trade")
  expect draft.add_measure("Ton–Miles") fails MeasureTaken { name: "ton-miles" }
  expect draft.add_measure("Popu\u{ad}lation") fails MeasureTaken { name: "population" }
  expect draft.rename_measure("trade", "TON-MILES") fails MeasureTaken { name: "ton-miles" }
  expect draft.rename_measure("trade", "Population") fails MeasureTaken { name: "population" }
  expect draft.quantities() == ["population", "ton-miles", "trade"]
}
