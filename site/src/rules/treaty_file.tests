import ./calendar { day_of }
import ./clause { Clause }
import ./clerk { Rules, Step }
import ./condition { Portion, Share }
import ./fixtures { register_of }
import ./route { Route }

test "a treaty that's downloaded opens as it was" (rules: Rules, steps: [Step; 6]) {
  draft = rules.treaty(steps)
  expect parse(text_of(draft)) == draft
}

test "a file is refused if any one of its fields is misspelt" (rules: Rules, steps: [Step; 2]) {
  pieces = text_of(rules.treaty(steps)).split_text(`":`).list()
  for at in 1..pieces.size {
    misspelt = pieces[..at].join(`":`) + `x":` + pieces[at..].join(`":`)
    if pieces[at - 1].ends_with("tonnage") {
      expect parse(misspelt) fails Flaw.unlisted_measure("tonnagex")
    } else {
      expect parse(misspelt) fails Flaw.malformed(_)
    }
  }
}

test "a file is refused for whatever the forms would refuse of measures and figures" {
  share = Portion { comparison: :at_least, share: Share.fraction(:half), measure: "tonnage" }
  clause = Clause { conditions: [:portion(share)] }
  sound =
    json.encode(Treaty { title: "", measures: ["tonnage"], clause, register: register_of([]) })
  (list, figure) = (`["tonnage"]`, `"tonnage":20`)
  for fine in [`"tonnage":0`, `"tonnage":100000000000`] {
    expect parse(sound.replace(figure, fine)) succeeds
  }

  for slip in ["-1", "1.5", "100000000001", `20,"tonnage":20`] {
    expect parse(sound.replace(figure, `"tonnage":` + slip)) fails Flaw.malformed(_)
  }

  expect parse(sound.replace(list, `["tonnage"," "]`)) fails Flaw.malformed(_)
  expect parse(sound.replace(list, `["tonnage","Tonnage"]`)) fails Flaw.measure_twice("tonnage")
  expect parse(sound.replace(list, `["tonnage","Population"]`)) fails Flaw.measure_twice(
    "population"
  )
  expect parse(sound.replace(`:"tonnage"`, `:"trade"`)) fails Flaw.unlisted_measure("trade")
}

test "a file is refused for a fifth route, or for a slip in any of its routes" {
  route = Route { opens: day_of("2026-07-01"), conditions: [:some_of_group(1, "island")] }
  clause = Clause { fallbacks: [Route {}, Route {}, route] }
  sound =
    json.encode(Treaty { title: "", measures: ["tonnage"], clause, register: register_of([]) })
  condition = `{"some_of_group":[1,"island"]}`
  share = `{"portion":{"comparison":"at_least","share":{"percent":5},"measure":"tonnage"}}`
  expect parse(sound.replace(condition, share)) succeeds
  expect parse(sound.replace(`"fallbacks":[`, `"fallbacks":[{},`)) fails Flaw.malformed(_)
  expect parse(sound.replace("2026-07-01", "3026-07-01")) fails Flaw.malformed(_)
  expect parse(sound.replace(condition, `{"named_state":44}`)) fails Flaw.unlisted_state
  expect parse(
    sound.replace(condition, share.replace("tonnage", "trade"))
  ) fails Flaw.unlisted_measure(_)
  of_group = share.replace(`"measure":"tonnage"`, `"group":"Coastal"`)
  expect parse(sound.replace(condition, of_group)) fails Flaw.group_twice(_, _)
}

test "a file may name a ratification's own day, but no earlier one, and none for another action" {
  clause = Clause { allows_named_days: each(true, false) }
  register = register_of(["2026-05-01 C ratifies naming 2026-05-10"])
  draft = Treaty { title: "", measures: ["tonnage"], clause, register }
  sound = json.encode(draft)
  expect parse(sound) == draft
  expect parse(sound.replace("2026-05-10", "2026-05-01")) succeeds
  slips: List<(Str, Str)> = [
    ("2026-05-10", "2026-04-30"),
    ("2026-05-01", "2026-05-11"),
    ("2026-05-10", "3026-05-10"),
    ("ratification", "signature"),
    ("ratification", "withdrawal"),
  ]
  for (right, slip) in slips {
    expect parse(sound.replace(right, slip)) fails Flaw.malformed(_)
  }
}
