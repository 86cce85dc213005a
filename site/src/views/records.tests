import test_tabs { css, role, wait }
import ./four_states { date_stands, open_with }
import ./reading { rows }

with test_tabs

test "in every table, a search for what a cell says finds its row" {
  set_time_limit(120s)
  tab = open_with(date_stands, [
    ("02-01", "Corvo", :ratification),
    ("05-01", "Arden", :withdrawal),
    ("06-01", "Dalby", :signature),
    ("12-01", "Arden", :ratification),
  ])
  shown = each(Sheet.all.filter(it => it != :timeline))
  tab.click(role(:tab, shown.label))
  for row in rows(tab) {
    for cell in row.split_text(" | ") {
      is_figure_or_share = shown == :states and cell.bytes[0].is_digit()
      if cell == "–" or is_figure_or_share { continue }
      tab.type(css("input[type=search]"), cell)
      wait(1s)
      expect (cell, rows(tab).has(row)) == (cell, true)
    }
  }
}
