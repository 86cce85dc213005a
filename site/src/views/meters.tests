import test_tabs { css, open_tab }
import ./reading { look_at }

with test_tabs

test "the meters have the count on the triggering day" {
  tab = open_tab("/")
  expect tab.texts(css(".meters h2")) == ["The count on 14 October 2025"]
  expect tab.texts(css(".meters .key")) == ["the trigger"]
  expect tab.texts(css(".meters .met b")) == ["11", "2", "63.2%"]
  expect tab.texts(css(".meters small"))
    == ["Met, with one to spare.", "Met exactly.", "Met, with 26,500,000 to spare."]
  expect tab.count(css(".meters li:nth-child(2) .part")) == 2
  marisca = css(".meters li:nth-child(3) .trigger:nth-child(11)")
  expect tab.attribute(marisca, "data-tip") == "Marisca"
  expect tab.attribute(marisca, "style") == "width: 2.25%;"
  expect tab.attribute(css(".meters li:first-child .threshold"), "style") == "left: 62.5%;"
}

// By then Fennick has ratified twice, Elstrand has withdrawn, and Aldermark has only signed.
test "a condition that isn't met says what it needs" {
  tab = open_tab("/")
  look_at(tab, "2025-03-10")
  expect tab.texts(css(".meters header > *")) == ["The count on 10 March 2025"]
  expect tab.texts(css(".meters li:not(.met) b")) == ["6", "1", "31.7%"]
  expect tab.texts(css(".meters small"))
    == ["Needs four more States.", "Needs one more coastal State.", "Needs 36,500,000 more people."]
}

test "a condition that can never be met is pointed out" {
  tab = open_tab("/")
  tab.type("Group in (b)", "island")
  expect tab.texts(css(".meters small")) == [
    "Met, with three to spare.",
    "This can’t be met, even if every State ratifies.",
    "Met, with 59,500,000 to spare.",
  ]
  expect tab.attribute(css(".meters li:nth-child(2) .part"), "style") == "width: 50%;"
  expect tab.attribute(css(".meters li:nth-child(2) .threshold"), "style") == "left: 100%;"
}

test "a named state is missing until it ratifies" {
  tab = open_tab("/")
  tab.click("Add a condition")
  tab.click("One particular State")
  reading = css(".meters li:last-child :is(b, small)")
  expect tab.texts(reading) == ["ratified", "Met exactly."]
  tab.type("State in (d)", "Belmora")
  expect tab.texts(reading) == ["missing", "Needs Belmora."]
}

// Two of the three upstream states have ratified, and 51 of the region's 100 million people.
test "a whole group and a share to exceed have their own words and figures" {
  tab = open_tab("/")
  tab.click("New")
  tab.click("Example: one ratification short")
  expect tab.texts(css(".meters li :is(p > span, b, small)")) == [
    "(a) five States", "5", "Met exactly.",
    "(b) every upstream State", "2", "Needs one more upstream State.",
    "(c) over 55 per cent of the population", "51.0%", "Needs 4,000,001 more people.",
  ]
}
