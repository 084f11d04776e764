import test_tabs { css }

import ../helpers { candidates_of, enter, open_identify, open_with, row_text }
import ../rules/helpers as matrices { four_lengths, winged_spans }

with test_tabs

// The candidates, and why the others are ruled out.

test "a trait narrows the candidates, and a group that lacks a record of it stays" {
  tab = open_identify()
  expect tab.texts(css("#candidate-count")) == ["6 of 6"]
  enter(tab, "Tail", "lo")
  expect candidates_of(tab) == "Mayflies Flies"
  expect tab.texts(css(".gem small")) == ["Matches 1 trait", "Not recorded: Tail"]
  expect tab.texts(css("#candidate-count")) == ["2 of 6"]

  enter(tab, "Tail", "sp")
  expect candidates_of(tab) == "Mayflies Fleas Flies"
}

test "a word that isn't a value rules nothing out" {
  tab = open_identify()
  enter(tab, "Tail", "curly")
  expect tab.texts(css("#candidate-count")) == ["6 of 6"]
}

test "each group that's ruled out says why, and the nearest come first" {
  tab = open_identify()
  enter(tab, "Wings", "o")
  enter(tab, "Tail", "sh")
  expect candidates_of(tab) == "Midges Flies"
  expect tab.texts(css(".ruled-out b")) == ["Ants", "Beetles", "Mayflies", "Fleas"]
  expect tab.texts(css(".ruled-out span"))
    == ["Wings: two or none", "Wings: two", "Wings: two · Tail: long", "Wings: none · Tail: spiny"]
}

test "a group that a measurement rules out gives its range" {
  tab = open_with(four_lengths)
  tab.click("Identify")
  enter(tab, "Length", "5.5")
  expect tab.texts(css(".ruled-out b, .ruled-out span"))
    == ["Midges", "Length: 1-2.5 mm", "Mantises", "Length: 15+ mm"]
}

// Dependent features.

test "veins are asked about only while the wings are certainly there" {
  tab = open_identify()
  expect tab.texts(css(".locked")) == ["Only if Wings is two or one"]
  enter(tab, "Wings", "two")
  enter(tab, "Veins", "many")
  expect candidates_of(tab) == "Mayflies"

  enter(tab, "Wings", "none")
  expect tab.texts(css(".locked")) == ["Only if Wings is two or one"]
  expect candidates_of(tab) == "Ants Mayflies Beetles Fleas"

  tab.click(css(".chip:first-of-type .chip-remove"))
  expect tab.texts(css(".locked")) == ["Doesn't apply"]
  expect candidates_of(tab) == "Ants Fleas"
}

test "a dependent measurement opens under its parent, and rules out no group that lacks a record" {
  tab = open_with(winged_spans)
  tab.click("Identify")
  expect tab.texts(css(".locked")) == ["Only if Wings is present"]
  enter(tab, "Wings", "present")
  enter(tab, "Span", "50")
  expect candidates_of(tab) == "Caddisflies"
}

// Keeping a specimen.

test "a specimen outlasts a reload, until a new one is begun" {
  tab = open_identify()
  enter(tab, "Wings", "none")
  tab.reload()
  tab.click("Identify")
  expect candidates_of(tab) == "Ants Fleas"
  tab.click("New specimen")
  expect tab.texts(css("#candidate-count")) == ["6 of 6"] and tab.is_disabled("New specimen")
}

test "a specimen can be added to the matrix as a group" {
  tab = open_identify()
  expect tab.is_disabled("Add as a new group")

  // These veins are left behind when the wings are changed.
  enter(tab, "Wings", "two")
  enter(tab, "Veins", "few")
  tab.click("Wings can't be seen")
  enter(tab, "Wings", "none")
  enter(tab, "Tail", "long")
  tab.click("Add as a new group")
  tab.type("Name", "Bristletails")
  tab.click("Save")
  expect candidates_of(tab) == "Bristletails"
  tab.click("Matrix")
  expect row_text(tab, 6) == "none | – | long"
}

test "a specimen's measurement outlasts a reload, and goes with it into a new group" {
  tab = open_with(four_lengths)
  tab.click("Identify")
  enter(tab, "Length", "13 to 14")
  tab.reload()
  for step in ["Identify", "Add as a new group"] { tab.click(step) }
  tab.type("Name", "Hornets")
  for step in ["Save", "New specimen"] { tab.click(step) }
  expect tab.value("Length") == ""
  tab.click("Matrix")
  expect row_text(tab, 4) == "13-14 mm"
}
