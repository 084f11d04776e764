import test_tabs { BrowserTab, css }

import ../helpers { click_cell, open_with, row_text, type_keys, windows }
import ../rules/helpers as matrices { four_lengths }

with test_tabs

test "the buttons under the grid switch values on and off" {
  tab = open_with()
  click_cell(tab, 1, 2)
  tab.click("short")
  expect row_text(tab, 1) == "two | many | short, long"
  tab.click("long")
  expect row_text(tab, 1) == "two | many | short"
  tab.click("unknown")
  expect row_text(tab, 1) == "two | many | ?"
  type_keys(tab, "s")
  tab.click("spiny")
  expect row_text(tab, 1) == "two | many | spiny" and tab.count(css("#cell-field")) == 0
}

test "the bar under a measurement says how to type one, and its buttons replace the range" {
  tab = open_with(four_lengths)
  click_cell(tab, 1, 0)
  expect tab.texts(css(".choice")) == ["n/a", "unknown"]
  tab.click("Type")
  expect tab.value("Length of Ants") == "2-6 mm"
  expect tab.has_text(css("#cell-hint"), ", in mm. Put")
  tab.click("n/a")
  expect row_text(tab, 1) == "n/a"
  tab.click("n/a")
  expect row_text(tab, 1) == "?"
}

test "a trait under an absent parent is kept, and said to be ignored" {
  tab = open_with()
  click_cell(tab, 1, 0)
  type_keys(tab, "none")
  tab.press("tab")
  expect tab.texts(css("td.ignored")) == ["many"]
  expect tab.texts(css("#cell-hint")) == ["This is ignored, since Wings is “none”."]
  tab.press("delete")
  expect tab.texts(css("#cell-hint")) == ["This doesn't apply, since Wings is “none”."]
}

// The headings and three rows would fit in the part of the grid that's in the window, and the bar
// isn't cut off.
fn expect_room_for_grid(tab: BrowserTab, window_height: Int) {
  (grid, bar) = (tab.bounding_box(css(".scroller")), tab.bounding_box(css(".cell-bar")))
  needed =
    tab.bounding_boxes(css("#grid thead, #grid tbody tr:nth-child(-n + 3)")).sum(box => box.height)
  expect min(grid.y + grid.height, F64(window_height)) - max(grid.y, 0.0) >= needed
  expect bar.y + bar.height <= F64(window_height)
}

test "a column of 300 lengths leaves the grid on the screen, and each within reach" {
  set_time_limit(120s)
  (width, height) = windows[each(0, 1)]
  tab = open_with(["Group,Length,Tail"] + List.filled_by(300, at => "G{at + 1},{at + 1}.25,short"))
  tab.resize(width, height)
  expect_room_for_grid(tab, height)

  click_cell(tab, 0, 0)
  tab.scroll_by(css(".choices"), 0.0, 10_000.0)
  last = tab.bounding_box(css(".choice", text: "300.25"))
  expect last.y + last.height <= F64(height)
  tab.click(css(".choice", text: "300.25"))
  expect row_text(tab, 0) == "1.25, 300.25 | short"

  tab.click("Edit Length")
  tab.type("Unit", "mm")
  tab.click("Save")
  expect row_text(tab, 0) == "1.25-300.25 mm | short"
}

test "the grid shows whatever the bar has to list, in its buttons or in its hint" {
  set_time_limit(120s)
  (count, ending) = each((2, ""), (40, " with a rounded lobe".repeat(4)), (1000, ""))
  values = List.filled_by(count, at => "v{at}{ending}").join("/")
  tab = open_with(
    ["Group,Tail,Tip", "#values,{values}/long", "#parent,,Tail", "#present,,long"]
      + List.filled_by(20, at => "G{at},long")
      + ["Mixed,{values},blunt"]
  )

  for (width, height) in windows {
    tab.resize(width, height)
    click_cell(tab, 0, 0)
    expect_room_for_grid(tab, height)

    tab.press("v")
    expect tab.has_text(css("#cell-hint"), "Type a little more.")
    expect_room_for_grid(tab, height)

    for key in ["escape", "ctrl+end"] { tab.press(key) }
    expect tab.has_text(css("#cell-hint"), "This is ignored")
    expect_room_for_grid(tab, height)
    tab.press("ctrl+home")
  }
}
