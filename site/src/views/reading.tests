// Ways to read and drive the page that several tests use.
import test_tabs { BrowserTab, css }

pub fn headline(tab: BrowserTab) -> Text { tab.texts(css(".verdict h2")).join("") }

pub fn enter(tab: BrowserTab, field: Str, text: Str) {
  tab.type(field, text)
  tab.focus("Title of the treaty")
}

// Presses keys in a date's field, from its month on. A word of digits is pressed a digit at a time.
pub fn press_keys(tab: BrowserTab, field: Str, keys: Str) {
  tab.focus(field)
  for word in keys.words() {
    if word.to_int() is none {
      tab.press(word)
    } else {
      for digit in word.chars { tab.press("{digit}") }
    }
  }
}

pub fn trigger(tab: BrowserTab) -> Text {
  tab.texts(css(".verdict dl > :first-child dd")).join(" ")
}

// Returns the table's rows, each as the text of its cells, leaving out those that have none.
pub fn rows(tab: BrowserTab) -> List<Text> {
  cells = tab.texts(css("tbody tr > *"))
  width = tab.count(css("thead th"))
  cells.chunks(width).map(row => row.filter(cell => not cell.is_blank()).join(" | "))
}

// Fills in the form for an action, and returns what it says that the action would do.
pub fn preview(tab: BrowserTab, state: Str, kind: Str, day: Str) -> Text {
  tab.click("Record an action")
  tab.type(css("#acting-state"), state)
  tab.click(kind)
  tab.type("Date of the action", day)
  tab.texts(css(".preview")).join("")
}

pub fn record(tab: BrowserTab, state: Str, kind: Str, day: Str) {
  _ = preview(tab, state, kind, day)
  tab.click("Save")
}

pub fn look_at(tab: BrowserTab, day: Str) { enter(tab, "At the close of", day) }

pub fn shown_day(tab: BrowserTab) -> Text { tab.value("At the close of") }

pub fn click_beside_dialog(tab: BrowserTab) {
  tab.point_at(css("dialog"), -20.0, 0.0)
  tab.pointer_down()
  tab.pointer_up()
}
