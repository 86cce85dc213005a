// Ways to read and drive the page that several tests use.
import test_tabs { BrowserTab, css }

pub fn headline(tab: BrowserTab) -> Text { tab.texts(css(".verdict h2")).join("") }

pub fn warning(tab: BrowserTab) -> Text { tab.texts(css(".verdict .caution strong")).join("") }

pub fn enter(tab: BrowserTab, field: Str, text: Str) {
  tab.type(field, text)
  tab.focus("Title of the treaty")
}

// Presses keys in a date's field, from its month on. A word of digits is pressed a digit at a time.
pub fn press_keys(tab: BrowserTab, field: Str, keys: Str) {
  tab.focus(field)
  for word in keys.words() {
    if word.to_int() is none {
      tab.press(word)
    } else {
      for digit in word.chars { tab.press("{digit}") }
    }
  }
}

pub fn trigger(tab: BrowserTab) -> Text {
  tab.texts(css(".verdict dl > :first-child dd")).join(" ")
}

// Returns the table's rows, each as the text of its cells, leaving out those that have none.
pub fn rows(tab: BrowserTab) -> List<Text> {
  cells = tab.texts(css("tbody tr > *"))
  width = tab.count(css("thead th"))
  cells.chunks(width).map(row => row.filter(cell => not cell.is_blank()).join(" | "))
}

// Fills in the form for a new state, and leaves it open.
pub fn begin_state(tab: BrowserTab, name: Str, population: Str) {
  tab.click("Add a State")
  tab.type("Name", name)
  tab.type("Number of people", population)
}

// Fills in the form for a new action, and leaves it open.
pub fn begin_action(tab: BrowserTab, state: Str, kind: Str, day: Str) {
  tab.click("Record an action")
  tab.type(css("#acting-state"), state)
  tab.click(kind)
  tab.type("Date of the action", day)
}

// Returns what the open form says that its action would do.
pub fn previewed(tab: BrowserTab) -> Text { tab.texts(css(".preview")).join("") }

pub fn record(tab: BrowserTab, state: Str, kind: Str, day: Str) {
  begin_action(tab, state, kind, day)
  tab.click("Save")
}

pub fn open_file(tab: BrowserTab, name: Str, contents: [u8]) {
  tab.add_file(name, "application/json", contents)
  tab.type(css("input[type=file]"), name)
}

pub fn look_at(tab: BrowserTab, day: Str) { enter(tab, "At the close of", day) }

pub fn shown_day(tab: BrowserTab) -> Text { tab.value("At the close of") }

pub fn click_beside_dialog(tab: BrowserTab) {
  tab.point_at(css("dialog"), -20.0, 0.0)
  tab.pointer_down()
  tab.pointer_up()
}
