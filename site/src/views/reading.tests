// Ways to read the page that several tests use.
import test_tabs { BrowserTab, css }

pub fn headline(tab: BrowserTab) -> Text { tab.texts(css(".verdict h2")).join("") }

pub fn enter(tab: BrowserTab, field: Str, text: Str) {
  tab.type(field, text)
  tab.press("tab")
}

pub fn trigger(tab: BrowserTab) -> Text {
  tab.texts(css(".verdict dl > :first-child dd")).join(" ")
}
