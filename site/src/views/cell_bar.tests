import test_tabs { BrowserTab, css }

import ../helpers { click_cell, open_with, row_text, windows }

with test_tabs

// The headings and the first three rows are whole, inside the window and above the bar.
fn expect_grid_to_show(tab: BrowserTab, window_height: Int) {
  (grid, third_row) = (tab.bounding_box(css(".scroller")), tab.bounding_box(css("#cell-2-0")))
  expect grid.y >= 0.0 and tab.bounding_box(css("#grid thead")).y >= grid.y
  expect third_row.y + third_row.height <= min(grid.y + grid.height + 1.0, F64(window_height))
}

test "a column of 300 lengths leaves the grid on the screen, and each within reach" {
  set_time_limit(120s)
  (width, height) = windows[each(0, 1)]
  tab = open_with(["Group,Length,Tail"] + List.filled_by(300, at => "G{at + 1},{at + 1}.25,short"))
  tab.resize(width, height)
  expect_grid_to_show(tab, height)

  click_cell(tab, 0, 0)
  tab.scroll_by(css(".choices"), 0.0, 10_000.0)
  last = tab.bounding_box(css(".choice", text: "300.25"))
  expect last.y + last.height <= F64(height)
  tab.click(css(".choice", text: "300.25"))
  expect row_text(tab, 0) == "1.25, 300.25 | short"

  tab.click("Edit Length")
  tab.type("Unit", "mm")
  tab.click("Save")
  expect row_text(tab, 0) == "1.25-300.25 mm | short"
}
