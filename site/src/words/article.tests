import ../rules/calendar { Period, day_of }
import ../rules/condition { Share }
import ../rules/fixtures { id_of, register_of }

test "every choice finds its way into the article" {
  clause = Clause {
    conditions: [
      :states(10),
      :some_of_group(1, "coastal"),
      :all_of_group("island"),
      :population(:more_than, Share.percent(55)),
      :named_state(id_of("C")),
    ],
    wait: Period { reckoning: :month_start, length: 1 },
    not_before: day_of("2030-01-01"),
    on_lapse: :wait_restarts,
    latecomer_wait: Period { reckoning: :same_day },
    withdrawal_notice: Period { reckoning: :days, length: 90 },
  }

  expect plain_text(clause, register_of([])).lines().filter(line => not line.is_empty()) == [
    "Entry into force",
    "1. This Treaty shall enter into force, though not before 1 January 2030, on the first day of "
      + "the month following the expiry of one month from the first day at the close of which the "
      + "States that have ratified it and not withdrawn:",
    "   (a) number at least ten;",
    "   (b) include at least one coastal State;",
    "   (c) include every island State;",
    "   (d) account for more than 55 per cent of the region’s population; and",
    "   (e) include C.",
    "2. If those conditions cease to be met before this Treaty enters into force, the period shall "
      + "run afresh from the day on which they are next met.",
    "3. For a State that ratifies after the day from which that period runs, this Treaty shall enter "
      + "into force on the day of its ratification, but not before it has done so under paragraph 1.",
    "4. A Party’s withdrawal shall take effect 90 days after the day it is notified. A ratification "
      + "that is withdrawn before it has taken effect shall not bind the State.",
  ]
}

test "a clause with no conditions is still a sentence" {
  first = paragraphs(Clause {}, Register())[0]
  expect first.text.ends_with("any State has ratified it and not withdrawn.")
}

test "a clause whose date stands says so" {
  expect paragraphs(Clause { on_lapse: :date_stands }, Register())[1].text
    == "If those conditions cease to be met before this Treaty enters into force, the date of "
      + "entry into force shall not be affected."
}

expect [0, 25, 26, 27].map(place => letter(place)) == ["a", "z", "aa", "ab"]

test "a share says what it's a share of, and whose" {
  people = Portion { comparison: :at_least, share: Share.fraction(:half), group: "coastal" }
  clause = Clause {
    conditions: [
      :portion(Portion { comparison: :at_least, share: Share.percent(60), measure: "tonnage" }),
      :portion(Portion { ..people, measure: "tonnage" }),
      :portion(Portion { ..people, comparison: :more_than }),
    ],
  }

  expect plain_text(clause, Register()).lines()[3..6] == [
    "   (a) account for at least 60 per cent of the region’s tonnage;",
    "   (b) account for at least half of the tonnage of the coastal States; and",
    "   (c) account for more than half of the population of the coastal States.",
  ]
}

test "several routes are set out as alternatives, and a lapse is of them all" {
  clause = Clause {
    conditions: [:states(4)],
    fallbacks: [
      Route { opens: day_of("2026-07-01"), conditions: [:states(2), :named_state(id_of("B"))] },
      Route {},
    ],
    on_lapse: :wait_restarts,
  }

  expect plain_text(clause, register_of([])).lines().filter(line => not line.is_empty())[1..10] == [
    "1. This Treaty shall enter into force three months after the first day at the close of which "
      + "the States that have ratified it and not withdrawn meet all the conditions of any one of "
      + "the following routes that is then open:",
    "   Route 1, open at all times, requires that they:",
    "      (a) number at least four; or",
    "   Route 2, open from 1 July 2026, requires that they:",
    "      (a) number at least two; and",
    "      (b) include B; or",
    "   Route 3, open at all times, requires that they:",
    "      (a) number at least one.",
    "2. If, before this Treaty enters into force, there ceases to be any open route whose conditions "
      + "are all met, the period shall run afresh from the day on which those of any open route are "
      + "next met.",
  ]
}

test "allowing named days adds a last paragraph, and changes no other" {
  clause = each(Clause {}, Clause { fallbacks: [Route {}] })
  expect plain_text(Clause { ..clause, allows_named_days: true }, Register())
    == plain_text(clause, Register())
      + "\n5. A State may, when it ratifies, name that day or a later one as the day from which it is "
      + "to be bound. This Treaty shall then enter into force for that State on the named day, in "
      + "place of the day that paragraph 1 or 3 would give, but not before it has done so under "
      + "paragraph 1. The State shall still count toward the conditions from the day of its "
      + "ratification.\n"
}

test "a same-day wait has no period for paragraphs 2 and 3 to speak of" {
  (routes, lapsed) = each(
    (
      1,
      "If those conditions cease to be met before this Treaty enters into force, paragraph 1 shall "
        + "apply afresh from the day on which they are next met.",
    ),
    (
      2,
      "If, before this Treaty enters into force, there ceases to be any open route whose conditions "
        + "are all met, paragraph 1 shall apply afresh from the day on which those of any open route "
        + "are next met.",
    ),
  )
  clause = Clause {
    conditions: [:states(2)],
    fallbacks: List.filled(routes - 1, Route {}),
    wait: Period { reckoning: :same_day },
    not_before: day_of("2026-06-01"),
    on_lapse: :wait_restarts,
  }

  expect paragraphs(clause, Register())[1..3].map(it => it.text) == [
    lapsed,
    "For a State that ratifies after the day on which the conditions are met under paragraph 1, this "
      + "Treaty shall enter into force 30 days after the day of its ratification, but not before it "
      + "has done so under paragraph 1.",
  ]
}

// Only the paragraphs' own texts are read, since a group in an item could be named "period".
test "the article speaks of a period just when the treaty has to wait" (clause: Clause) {
  day = day_of("2026-01-01")
  has_wait = clause.wait.after(day) > day
  speaks = paragraphs(clause, Register()).map(it => it.text.contains("period"))
  expect speaks.has(true) == has_wait
  expect speaks[1] == (has_wait and clause.on_lapse == :wait_restarts)
}
