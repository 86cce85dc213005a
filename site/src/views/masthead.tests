import test_tabs { open_tab }

with test_tabs

const title = "Title of the treaty"

test "a title is kept even if the page is closed while it's being typed" {
  tab = open_tab("/")
  tab.type(title, "Draft 2")
  tab.reload()
  expect tab.value(title) == "Draft 2"
}

test "each visit to the title is one step of Undo, however many keys it took" {
  tab = open_tab("/")
  tab.type(title, "Draft")
  for key in ["s", "2"] { tab.press(key) }
  tab.focus("Notice: length")
  tab.type(title, "Final")
  tab.click("Undo")
  expect tab.value(title) == "Drafts2"
  tab.click("Undo")
  expect tab.value(title).starts_with("Convention") and tab.is_disabled("Undo")
  tab.type(title, "Other")
  expect tab.is_disabled("Redo")
}
