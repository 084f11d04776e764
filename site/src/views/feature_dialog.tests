import test_tabs { css, open_tab, role }

import ../helpers { click_cell, open_with, row_text }
import ../rules/helpers as matrices { winged_spans }

with test_tabs

// Values and ease.

test "values are renamed and removed in every cell" {
  tab = open_with()
  tab.click("Edit Tail")
  expect tab.texts(css(".value-row small")) == ["3 groups", "1 group", "1 group"]
  tab.type("Value 1", "stubby")
  tab.click("Remove value 2")
  tab.click("Save")
  expect tab.texts(css("td:last-child")) == ["stubby", "?", "stubby", "?", "stubby", "spiny"]
}

test "values can be put in another order, and the ease set, in the dialog" {
  tab = open_with()
  tab.click("Edit Tail")
  tab.press_in(css(".values li:first-child button:not(.ghost)"), "space")
  tab.press("down")
  tab.press("space")
  tab.click("Hard")
  tab.click("Save")
  click_cell(tab, 0, 2)
  expect tab.texts(css(".choice")) == ["long", "short", "spiny", "n/a", "unknown"]
  expect row_text(tab, 0) == "two, none | few | short"
  expect tab.count(css("thead th:last-child .rating .lit")) == 1
}

test "rating a feature as hard to see changes what the key asks first" {
  tab = open_with()
  tab.click("Rate Wings")
  tab.click(role(:menuitemradio, "Hard to see"))
  expect tab.count(css("thead th:nth-child(2) .rating .lit")) == 1
  tab.click("Key")
  expect tab.texts(css(".diagram > .question")) == ["Tail"]
}

// Parents.

test "a new dependent feature goes beside its parent, and applies only where that's present" {
  tab = open_with()
  tab.click("Add feature")
  tab.type("Name", "Halteres")
  tab.type("Value 1", "knobbed")
  tab.click("Add a value")
  expect tab.is_focused("Value 3")
  tab.type("Value 3", "flat")
  tab.type("Depends on", "Wings")
  expect tab.is_checked("two") and tab.is_checked("one") and not tab.is_checked("none")
  tab.click(role(:checkbox, "two"))
  tab.click("Save")

  expect tab.texts(css("thead .name")) == ["Wings", "Veins", "Halteres", "Tail"]
  expect (row_text(tab, 1), row_text(tab, 4)) == ("two | many | – | long", "one | few | ? | short")
  click_cell(tab, 4, 2)
  expect tab.texts(css(".choice")) == ["knobbed", "flat", "n/a", "unknown"]
}

test "deleting a parent frees its dependent" {
  tab = open_with()
  tab.click("Edit Wings")
  tab.click("Delete")
  expect tab.texts(css("thead .name")) == ["Veins", "Tail"] and row_text(tab, 5) == "? | spiny"
}

test "a measurement is never offered as a parent" {
  tab = open_with(winged_spans)
  for (button, offered) in [("Add feature", 1), ("Edit Wings", 0), ("Edit Span", 1)] {
    tab.click(button)
    expect tab.count(css("dialog option[value=Wings]")) == offered
    expect tab.count(css("dialog option")) == offered + 1
    tab.click("Cancel")
  }
}

// Units.

test "a new feature has a unit in place of values" {
  tab = open_with()
  tab.click("Add feature")
  tab.type("Name", "Length")
  tab.type("Value 1", "a/b")
  tab.type("Unit", "sq mm")
  expect not tab.is_visible("Value 1")
  tab.click("Save")
  expect tab.texts(css("dialog .alert"))
    == ["A unit is one word of letters, such as mm or segments."]
  tab.type("Unit", " mm ")
  tab.click("Save")
  click_cell(tab, 1, 3)
  tab.paste(css("#grid"), "4 to 9")
  expect row_text(tab, 1) == "two | many | long | 4-9 mm"
}

test "the sample's foot segments become ranges, and one Undo brings their values back" {
  tab = open_tab("/")
  before = tab.texts(css("#grid td"))
  tab.click("Edit Foot segments")
  tab.type("Unit", "segments")
  tab.click("Save")
  feet = tab.texts(css("td:last-child"))
  expect (feet[0], feet[2], feet[6]) == ("5 segments", "4-5 segments", "3-5 segments")

  tab.click("Undo")
  expect tab.texts(css("#grid td")) == before and tab.is_disabled("Undo")
  click_cell(tab, 0, 10)
  expect tab.texts(css(".choice")) == ["2", "3", "4", "5", "n/a", "unknown"]
}

test "the sample's tail can't be given a unit, and the dialog says where" {
  tab = open_tab("/")
  tab.click("Edit Tail")
  tab.type("Unit", "mm")
  tab.click("Save")
  expect tab.texts(css("dialog .alert"))
    == ["Tail can't be a measurement in mm, since it's “none” for Ants."]
  expect tab.is_disabled("Undo")
}

test "a measurement's unit can be changed, which converts nothing, but not taken away" {
  tab = open_with(winged_spans)
  tab.click("Edit Span")
  expect tab.value("Unit") == "mm"
  tab.type("Unit", "")
  tab.click("Save")
  expect tab.has_text(css("dialog .alert"), "Only Undo") and not tab.is_visible("Add a value")
  tab.type("Unit", "cm")
  tab.click("Save")
  expect tab.texts(css("td:last-child")) == ["3-5 cm", "10-20 cm", "?", "–"]
}

// A save that is refused.

test "a refused draft stays open, and Escape then changes nothing" {
  tab = open_with()
  tab.click("Edit Wings")
  tab.click("Remove value 1")
  tab.click("Remove value 2")
  tab.click("Save")
  expect tab.texts(css("dialog .alert"))
    == ["Veins depends on “two or one”. Change that feature first."]
  tab.press("escape")
  expect tab.count(role(:dialog)) == 0 and tab.is_disabled("Undo")
}

test "a draft doesn't erase a value that another tab has just used" {
  tab = open_with()
  tab.click("Edit Tail")
  other = open_tab("/")
  click_cell(other, 3, 2)
  other.paste(css("#grid"), "forked")
  tab.click("Save")
  expect tab.has_text(css("dialog .alert"), "changed in another tab")
  expect row_text(other, 3) == "one | few | forked"
}
