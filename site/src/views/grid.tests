import test_tabs { css }

import ../helpers { open_with, row_text }

with test_tabs

test "the grid shows every kind of cell, and counts only the real unknowns" {
  tab = open_with()
  expect row_text(tab, 0) == "two, none | few | short"
  expect row_text(tab, 2) == "two | n/a | short"
  expect row_text(tab, 3) == "one | few | ?"
  expect row_text(tab, 5) == "none | – | spiny"
  expect tab.texts(css("#totals")) == ["6 groups · 3 features · 1 unknown trait"]
}

test "a measurement under an absent parent is struck out" {
  tab = open_with([
    "Group,Wings,Span", "#unit,,mm", "#parent,,Wings", "#present,,yes", "Flies,yes,4", "Fleas,no,2",
  ])
  expect tab.texts(css("td.ignored")) == ["2 mm"]
}
