import test_tabs { open_tab }

with test_tabs

const title = "Title of the treaty"

test "a title is kept even if the page is closed while it's being typed" {
  tab = open_tab("/")
  tab.type(title, "Draft 2")
  tab.reload()
  expect tab.value(title) == "Draft 2"
}
