import ./fixtures { id_of, register_of }

// `counted` has the letters of the states that count.
fn figures(condition: Condition, counted: Str) -> (Int, Int) {
  region = register_of([]).states
  progress = condition.progress(region, region.filter(it => counted.contains(it.profile.name)))
  (progress.have, progress.need)
}

test "states are counted in all, by group and by name" {
  expect figures(:states(3), "AB") == (2, 3)
  expect figures(:some_of_group(2, "coastal"), "AB") == (1, 2)
  expect figures(:all_of_group("coastal"), "ABD") == (2, 3)
  expect figures(:named_state(id_of("C")), "AB") == (0, 1)
  expect figures(:named_state(id_of("B")), "AB") == (1, 1)
}

test "exactly half is at least half, but isn't more than half" {
  half = Share.fraction(:half)
  expect figures(:population(:at_least, half), "AD") == (50, 50)
  expect figures(:population(:more_than, half), "AD") == (50, 51)
}

test "a share that falls between two people is rounded up" {
  expect figures(:population(:at_least, Share.fraction(:third)), "B") == (30, 34)
  expect figures(:population(:more_than, Share.fraction(:third)), "B") == (30, 34)
}

test "a group with no members can't all have ratified" {
  expect figures(:all_of_group("arctic"), "ABCD") == (0, 1)
}

test "the weights of the states add up to the progress" (
  condition: Condition,
  counted: List<State>,
) {
  expect counted.sum(state => condition.weight(state)) == condition.progress(counted, counted).have
}

const half_of_people = Portion { comparison: :at_least, share: Share.fraction(:half) }
const half_of_tonnage = Portion { ..half_of_people, measure: "tonnage" }

test "in a group's share, only its members count, among the ratifiers and in the total" {
  expect figures(:portion(half_of_tonnage), "ABD") == (30, 30)
  expect figures(:portion(Portion { ..half_of_tonnage, group: "coastal" }), "ABD") == (10, 20)
  expect figures(:portion(Portion { ..half_of_people, group: "coastal" }), "AD") == (10, 30)
}

test "a share of a total of 0 is never met" {
  nothing = each(
    Portion { ..half_of_tonnage, group: "island" },
    Portion { ..half_of_people, group: "arctic" },
  )
  comparison = each(Comparison.at_least, Comparison.more_than)
  expect figures(:portion(Portion { ..nothing, comparison }), "ABCD") == (0, 1)
}
