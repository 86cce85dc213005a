import test_tabs { css, open_tab }
import ./four_states { open_with, two_routes }
import ./reading { enter, look_at }

with test_tabs

test "the meters have the count on the triggering day" {
  tab = open_tab("/")
  expect tab.texts(css(".meters h2")) == ["The count on 14 October 2025"]
  expect tab.texts(css(".meters .key")) == ["the trigger"]
  expect tab.texts(css(".meters .met b")) == ["11", "2", "63.2%"]
  expect tab.texts(css(".meters small"))
    == ["Met, with one to spare.", "Met exactly.", "Met, with 26,500,000 to spare."]
  expect tab.count(css(".meters li:nth-child(2) .part")) == 2
  marisca = css(".meters li:nth-child(3) .trigger:nth-child(11)")
  expect tab.attribute(marisca, "data-tip") == "Marisca"
  expect tab.attribute(marisca, "style") == "width: 2.25%;"
  expect tab.attribute(css(".meters li:first-child .threshold"), "style") == "left: 62.5%;"
}

// By then Fennick has ratified twice, Elstrand has withdrawn, and Aldermark has only signed.
test "a condition that isn't met says what it needs" {
  tab = open_tab("/")
  look_at(tab, "2025-03-10")
  expect tab.texts(css(".meters header > *")) == ["The count on 10 March 2025"]
  expect tab.texts(css(".meters li:not(.met) b")) == ["6", "1", "31.7%"]
  expect tab.texts(css(".meters small"))
    == ["Needs four more States.", "Needs one more coastal State.", "Needs 36,500,000 more people."]
}

test "a condition that can never be met is pointed out" {
  tab = open_tab("/")
  tab.type("Group in (b)", "island")
  expect tab.texts(css(".meters small")) == [
    "Met, with three to spare.",
    "This can’t be met, even if every State ratifies.",
    "Met, with 59,500,000 to spare.",
  ]
  expect tab.attribute(css(".meters li:nth-child(2) .part"), "style") == "width: 50%;"
  expect tab.attribute(css(".meters li:nth-child(2) .threshold"), "style") == "left: 100%;"
}

test "a named state is missing until it ratifies" {
  tab = open_tab("/")
  tab.click("Add a condition")
  tab.click("One particular State")
  reading = css(".meters li:last-child :is(b, small)")
  expect tab.texts(reading) == ["ratified", "Met exactly."]
  tab.type("State in (d)", "Belmora")
  expect tab.texts(reading) == ["missing", "Needs Belmora."]
}

// Two of the three upstream states have ratified, and 51 of the region's 100 million people.
test "a whole group and a share to exceed have their own words and figures" {
  tab = open_tab("/")
  tab.click("New")
  tab.click("Example: one ratification short")
  expect tab.texts(css(".meters li :is(p > span, b, small)")) == [
    "(a) five States", "5", "Met exactly.",
    "(b) every upstream State", "2", "Needs one more upstream State.",
    "(c) over 55 per cent of the population", "51.0%", "Needs 4,000,001 more people.",
  ]
}

test "the meters are grouped by route, and only the trigger's route marks its block" {
  tab = open_with(two_routes, [])
  expect tab.texts(css(".meters :is(h3, p > span, b)")) == [
    "Route 1, always open", "(a) four States", "2",
    "Route 2, open from 1 July 2026", "(a) two States", "2", "(b) 60 per cent of the tonnage",
    "70.0%",
  ]
  look_at(tab, "2026-08-01")
  expect tab.texts(css(".meters header > *")) == ["The count on 1 July 2026"]
  expect tab.count(css(".meters .trigger")) == 0
  enter(tab, "Number in (a) of route 1", "2")
  expect tab.texts(css(".meters header > *")) == ["The count on 2 January 2026", "the trigger"]
  expect tab.count(css(".meters .trigger")) == 1
  expect tab.attribute(css(".meters ul:first-of-type .trigger"), "data-tip") == "Brisa"
}
