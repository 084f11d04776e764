import test_tabs { css, open_tab, role }

import ../helpers { click_cell, open_with, row_text, type_keys }

with test_tabs

test "a new group starts unknown, with the cursor ready in its row" {
  tab = open_with()
  tab.click("Add group")
  tab.type("Name", "Bees")
  tab.press("enter")
  expect row_text(tab, 6) == "? | ? | ?" and tab.texts(css("#pair-count")) == ["7 pairs"]
  type_keys(tab, "t")
  tab.press("tab")
  expect row_text(tab, 6) == "two | ? | ?"
}

test "a name that's taken is refused, and Cancel forgets what was typed" {
  tab = open_with()
  tab.click("Edit Flies")
  tab.type("Name", "ants")
  tab.click("Save")
  expect tab.texts(css("dialog .alert")) == ["There's already a group called “Ants”."]
  tab.click("Cancel")
  tab.click("Edit Flies")
  expect tab.value("Name") == "Flies"
  tab.type("Name", "Gnats")
  tab.click("Save")
  expect tab.texts(css(".pair h3")) == ["Gnats ≈ Midges"]
}

test "the group under the cursor can be deleted, and brought back" {
  tab = open_with()
  click_cell(tab, 5, 2)
  tab.click("Edit Fleas")
  tab.click("Delete")
  expect tab.texts(css("#cell-name")) == ["Midges · Tail"]
  tab.click("Undo")
  expect row_text(tab, 5) == "none | – | spiny" and tab.count(role(:dialog)) == 0
}

test "a new name doesn't erase a note that another tab has just written" {
  tab = open_with()
  tab.click("Edit Flies")
  other = open_tab("/")
  other.click("Edit Flies")
  other.type("Note", "Diptera")
  other.click("Save")
  tab.type("Name", "Gnats")
  tab.click("Save")
  expect other.texts(css("tbody th"))[3] == "Flies Diptera"
  expect tab.has_text(css("dialog .alert"), "changed in another tab")
}

test "a dialog that's been left open doesn't delete a group of the next matrix" {
  tab = open_with()
  tab.click("Edit Flies")
  other = open_tab("/")
  for step in ["More", "Load the sample", "Replace"] { other.click(step) }
  tab.click("Delete")
  expect other.count(css("tbody tr")) == 14
}
