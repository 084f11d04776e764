import test_tabs { css }

import ../helpers { click_cell, open_with, type_keys }

with test_tabs

test "a pair's blank leads to its cell, and filling that in settles the pair" {
  tab = open_with()
  expect tab.texts(css(".pair h3")) == ["Flies ≈ Midges"]
  expect tab.texts(css("#pair-count")) == ["1 pair"]
  expect tab.texts(css(".gap > :first-child")) == ["Tail of Flies"]

  tab.click(css(".gap"))
  type_keys(tab, "l")
  tab.press("enter")
  expect tab.texts(css("#pair-count")) == ["0 pairs"]
  expect tab.is_visible("Every group can be told from every other.")
}

test "a pair that overlaps says where" {
  tab = open_with()
  click_cell(tab, 5, 2)
  tab.click("short")
  expect tab.texts(css(".pair h3")) == ["Flies ≈ Midges", "Ants ≈ Fleas"]
  expect tab.texts(css(".overlap")) == ["Wings: both can be none.", "Tail: both can be short."]
}

test "pairs that hang on one feature are listed with it" {
  tab = open_with()
  expect tab.texts(css(".close-call > span")) == [
    "Ants and Beetles", "Ants and Flies", "Ants and Midges", "Ants and Fleas", "Flies and Fleas",
  ]
  expect tab.texts(css(".close-call small")) == ["Veins", "Wings", "Wings", "Tail", "Wings"]
}

test "a long list of pairs comes in batches" {
  tab = open_with(["Group,Tail", "A", "B", "C", "D", "E", "F"])
  expect tab.texts(css("#pair-count")) == ["15 pairs"] and tab.count(css(".pair")) == 12
  tab.click("Show more pairs")
  expect tab.count(css(".pair")) == 15 and not tab.is_visible("Show more pairs")
}
