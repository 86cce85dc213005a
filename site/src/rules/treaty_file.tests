import ./clerk { Rules, Step }

fn treaty_of(rules: Rules, steps: [Step]) -> Treaty {
  Treaty { title: "Draft", clause: rules.clause(), register: rules.register(steps) }
}

test "a treaty that's downloaded opens as it was" (rules: Rules, steps: [Step; 6]) {
  draft = treaty_of(rules, steps)
  expect parse(text_of(draft)) == draft
}

test "a file is refused if any one of its fields is misspelt" (rules: Rules, steps: [Step; 2]) {
  pieces = text_of(treaty_of(rules, steps)).split_text(`":`).list()
  for at in 1..pieces.size {
    misspelt = pieces[..at].join(`":`) + `x":` + pieces[at..].join(`":`)
    expect parse(misspelt) fails Flaw.malformed(_)
  }
}
