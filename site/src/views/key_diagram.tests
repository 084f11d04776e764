import test_tabs { css }

import ../helpers {
  click_cell, expect_readable, expect_within_width, long_pronotums, open_with, windows,
}

with test_tabs

test "the diagram asks the easy question first, and veins only under wings" {
  tab = open_with()
  tab.click("Key")
  expect tab.texts(css(".question > :first-child, .lead, .ending")) == [
    "Wings",
    "two", "Tail", "short", "Veins", "few", "Ants", "n/a", "Beetles", "long", "Mayflies",
    "one", "Flies or Midges",
    "none", "Tail", "short", "Ants", "spiny", "Fleas",
  ]
  expect tab.texts(css("#key-totals"))
    == ["4 questions, and at most 3 on any route. 1 of the 6 endings names more than one group."]
}

test "following a group lights each route that it could take" {
  tab = open_with()
  tab.click("Key")
  expect tab.count(css(".lit.ending")) == 0
  tab.type("Follow a group", "Ants")
  expect tab.texts(css(".lit > .lead")) == ["two", "short", "few", "none", "short"]
  expect tab.texts(css(".lit.ending")) == ["Ants", "Ants"]
}

test "the key follows a change to the grid" {
  tab = open_with()
  click_cell(tab, 3, 2)
  tab.click("long")
  tab.click("Key")
  expect tab.count(css(".ending.shared")) == 0
  tab.click("Undo")
  expect tab.texts(css(".ending.shared")) == ["Flies or Midges"]
}

const diagram_words = ".diagram :is(.value, .question, .ending)"

test "a long value doesn't cover the group or the question that it leads to" {
  (width, height) = windows[each(0, 1)]
  tab = open_with(long_pronotums)
  tab.resize(width, height)
  tab.click("Key")
  expect tab.texts(css(".question > :first-child, .ending"))
    == ["Pronotum", "Cockroaches", "Wings", "Bees", "Flies", "Mantises"]
  expect_readable(tab, css(diagram_words))
  expect_within_width(tab, css(diagram_words), width)
}
