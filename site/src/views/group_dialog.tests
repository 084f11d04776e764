import test_tabs { css, role }

import ../helpers { click_cell, open_with, row_text, type_keys }

with test_tabs

test "a new group starts unknown, with the cursor ready in its row" {
  tab = open_with()
  tab.click("Add group")
  tab.type("Name", "Bees")
  tab.press("enter")
  expect row_text(tab, 6) == "? | ? | ?" and tab.texts(css("#pair-count")) == ["7 pairs"]
  type_keys(tab, "t")
  tab.press("tab")
  expect row_text(tab, 6) == "two | ? | ?"
}

test "a name that's taken is refused, and Cancel forgets what was typed" {
  tab = open_with()
  tab.click("Edit Flies")
  tab.type("Name", "ants")
  tab.click("Save")
  expect tab.texts(css("dialog .alert")) == ["There's already a group called “Ants”."]
  tab.click("Cancel")
  tab.click("Edit Flies")
  expect tab.value("Name") == "Flies"
  tab.type("Name", "Gnats")
  tab.click("Save")
  expect tab.texts(css(".pair h3")) == ["Gnats ≈ Midges"]
}

test "the group under the cursor can be deleted, and brought back" {
  tab = open_with()
  click_cell(tab, 5, 2)
  tab.click("Edit Fleas")
  tab.click("Delete")
  expect tab.texts(css("#cell-name")) == ["Midges · Tail"]
  tab.click("Undo")
  expect row_text(tab, 5) == "none | – | spiny" and tab.count(role(:dialog)) == 0
}
