import test_tabs { css, open_tab }

import ./helpers { open_with, row_text }

with test_tabs

test "a first visit shows the sample" {
  tab = open_tab("/")
  expect tab.texts(css("#totals")) == ["14 groups · 11 features · 3 unknown traits"]
}

test "the grid shows every kind of cell, and counts only the real unknowns" {
  tab = open_with()
  expect row_text(tab, 0) == "two, none | few | short"
  expect row_text(tab, 2) == "two | n/a | short"
  expect row_text(tab, 3) == "one | few | ?"
  expect row_text(tab, 5) == "none | – | spiny"
  expect tab.texts(css("#totals")) == ["6 groups · 3 features · 1 unknown trait"]
}

test "every screen fits a phone" {
  tab = open_tab("/")
  tab.resize(360, 740)
  for screen in ["Key", "Identify", "Matrix"] {
    tab.click(screen)
    expect not tab.overflows_horizontally(css("html"))
  }
}

test "a session of random steps doesn't break the page" {
  set_time_limit(120s)
  open_with().run_random_steps(100)
}
