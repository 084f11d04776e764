import test_tabs { css, open_tab, role }

import ../helpers { click_cell, open_with, row_text }

with test_tabs

test "a new dependent feature goes beside its parent, and applies only where that's present" {
  tab = open_with()
  tab.click("Add feature")
  tab.type("Name", "Halteres")
  tab.type("Value 1", "knobbed")
  tab.click("Add a value")
  expect tab.is_focused("Value 3")
  tab.type("Value 3", "flat")
  tab.type("Depends on", "Wings")
  expect tab.is_checked("two") and tab.is_checked("one") and not tab.is_checked("none")
  tab.click(role(:checkbox, "two"))
  tab.click("Save")

  expect tab.texts(css("thead .name")) == ["Wings", "Veins", "Halteres", "Tail"]
  expect (row_text(tab, 1), row_text(tab, 4)) == ("two | many | – | long", "one | few | ? | short")
  click_cell(tab, 4, 2)
  expect tab.texts(css(".choice")) == ["knobbed", "flat", "n/a", "unknown"]
}

test "values are renamed and removed in every cell" {
  tab = open_with()
  tab.click("Edit Tail")
  expect tab.texts(css(".value-row small")) == ["3 groups", "1 group", "1 group"]
  tab.type("Value 1", "stubby")
  tab.click("Remove value 2")
  tab.click("Save")
  expect tab.texts(css("td:last-child")) == ["stubby", "?", "stubby", "?", "stubby", "spiny"]
}

test "a refused draft stays open, and Escape then changes nothing" {
  tab = open_with()
  tab.click("Edit Wings")
  tab.click("Remove value 1")
  tab.click("Remove value 2")
  tab.click("Save")
  expect tab.texts(css("dialog .alert"))
    == ["Veins depends on “two or one”. Change that feature first."]
  tab.press("escape")
  expect tab.count(role(:dialog)) == 0 and tab.is_disabled("Undo")
}

test "a draft doesn't erase a value that another tab has just used" {
  tab = open_with()
  tab.click("Edit Tail")
  other = open_tab("/")
  click_cell(other, 3, 2)
  other.paste(css("#grid"), "forked")
  tab.click("Save")
  expect tab.has_text(css("dialog .alert"), "changed in another tab")
  expect row_text(other, 3) == "one | few | forked"
}

test "deleting a parent frees its dependent" {
  tab = open_with()
  tab.click("Edit Wings")
  tab.click("Delete")
  expect tab.texts(css("thead .name")) == ["Veins", "Tail"] and row_text(tab, 5) == "? | spiny"
}

test "rating a feature as hard to see changes what the key asks first" {
  tab = open_with()
  tab.click("Rate Wings")
  tab.click(role(:menuitemradio, "Hard to see"))
  expect tab.count(css("thead th:nth-child(2) .rating .lit")) == 1
  tab.click("Key")
  expect tab.texts(css(".diagram > .question")) == ["Tail"]
}

test "values can be put in another order, and the ease set, in the dialog" {
  tab = open_with()
  tab.click("Edit Tail")
  tab.press_in(css(".values li:first-child button:not(.ghost)"), "space")
  tab.press("down")
  tab.press("space")
  tab.click("Hard")
  tab.click("Save")
  click_cell(tab, 0, 2)
  expect tab.texts(css(".choice")) == ["long", "short", "spiny", "n/a", "unknown"]
  expect row_text(tab, 0) == "two, none | few | short"
  expect tab.count(css("thead th:last-child .rating .lit")) == 1
}
