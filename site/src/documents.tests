import test_tabs { css, open_tab }

import ./helpers { choose_file, click_cell, open_file, open_with, row_text, type_keys }

with test_tabs

// Starting, naming and replacing a matrix.

test "a key can be made from nothing" {
  tab = open_tab("/")
  tab.click("More")
  tab.click("Start a blank matrix")
  expect tab.has_text(css(".empty"), "Add the insect groups")
  tab.click("Identify")
  expect tab.has_text(css(".empty"), "Add some groups and features")
  tab.click("Matrix")
  tab.click("Add feature")
  tab.type("Name", "Wings")
  tab.click("Save")
  for (name, wings) in [("Fleas", "none"), ("Flies", "one pair")] {
    tab.click("Add group")
    tab.type("Name", name)
    tab.press("enter")
    type_keys(tab, wings)
    tab.press("enter")
  }

  tab.click("Key")
  expect tab.texts(css(".lead, .ending")) == ["none", "Fleas", "one pair", "Flies"]
}

test "a blank title isn't kept" {
  tab = open_with()
  tab.type("Title", " ")
  tab.press("enter")
  expect tab.value("Title") == "Untitled matrix"
}

test "a curator's own work is replaced only if they agree, and Undo brings it back" {
  tab = open_with()
  for (answer, groups) in [("Cancel", 6), ("Replace", 14)] {
    tab.click("More")
    tab.click("Load the sample")
    tab.click(answer)
    expect tab.count(css("tbody tr")) == groups
  }

  tab.click("Undo")
  expect tab.count(css("tbody tr")) == 6
}

// Downloading and opening a file.

test "a downloaded matrix opens in another browser, under its title" {
  tab = open_with()
  tab.type("Title", "Baltic drawer 3.1")
  tab.click("Download CSV")
  file = tab.downloads()[0]

  other = open_tab("/", browser: "other")
  choose_file(other, file.name, file.body)
  expect other.value("Title") == "Baltic drawer 3.1"
  for line in 0..6 { expect row_text(other, line) == row_text(tab, line) }
}

test "a file with tabs between its cells can have commas inside them" {
  tab = open_file(["Group\tTail\tLength", "#unit\t\tmm", "Ants\tshort, long\t2-6", "Bees\tlong\t8"])
  expect (row_text(tab, 0), row_text(tab, 1)) == ("short, long | 2-6 mm", "long | 8 mm")
  expect tab.texts(css("#cell-0-0 .value")) == ["short", "long"]
}

test "a bad file says what's wrong, and changes nothing" {
  tab = open_with()
  choose_file(tab, "twice.csv", "Group,Tail\nAnts,short\nAnts,long".bytes)
  expect tab.has_text(
    css(".toasts"),
    "twice.csv couldn't be opened. It has the group “Ants” twice.",
  )
  choose_file(tab, "photo.csv", [0xff, 0xd8, 0xff])
  expect tab.has_text(css(".toasts"), "It isn't UTF-8 text.") and tab.is_disabled("Undo")
}

test "a column of notes tells no groups apart, and its name is still free for a feature" {
  tab = open_file(["Group,Tail,Notes", "#Ease,hard,", "Ants,short,common", "Wasps,short,rare"])
  expect tab.texts(css("#totals")) == ["2 groups · 1 feature · 0 unknown traits"]
  expect tab.texts(css("tbody small")) == ["common", "rare"]
  expect tab.attribute("Rate Tail", "data-tip") == "Hard to see"
  expect tab.count(css(".pair")) == 1

  for (button, name) in [("Add feature", "Notes"), ("Add group", "#Ease"), ("Add group", "#Unit")] {
    tab.click(button)
    tab.type("Name", name)
    tab.click("Save")
  }

  tab.click("Download CSV")
  other = open_tab("/", browser: "other")
  choose_file(other, "again.csv", tab.downloads()[0].body)
  expect other.texts(css("#grid .name")) == ["Tail", "Notes", "Ants", "Wasps", "#Ease", "#Unit"]
  expect other.texts(css("#grid tr")) == tab.texts(css("#grid tr"))
}

// The marks that other programs write for missing data.

const missing_tails: List<Text> = [
  "Group,Tail,Length", "#unit,,mm", "Ants,short,4", "Wasps,NA,NA", "Bees,#N/A,#N/A",
  "Flies,NaN,NaN", "Fleas,N/A,2",
]

test "other programs' marks for missing data rule no group out" {
  tab = open_file(missing_tails)
  expect tab.texts(css("#totals")) == ["5 groups · 2 features · 6 unknown traits"]
  expect tab.texts(css(".choice")) == ["short", "n/a", "unknown"]
  tab.click("Identify")
  tab.type("Tail", "short")
  tab.press("tab")
  expect tab.texts(css(".ruled-out b")) == ["Fleas"]
}

test "NA is unknown when it's pasted, and not applicable when it's typed" {
  tab = open_file(["Group,Tail,Length", "#unit,,mm", "Ants,short,4"])
  (column, typed) = (each(0, 1), each("na", "NA"))
  click_cell(tab, 0, column)
  tab.paste(css("#grid"), "NA")
  expect tab.texts(css("td.current")) == ["?"]
  type_keys(tab, typed)
  tab.press("enter")
  expect tab.texts(css("td.current")) == ["n/a"]
}

test "cells that are pasted mean just what they would in a file" {
  cells: List<Text> = ["NA", "#N/A", "NaN", "N/A", "na", "4"]
  details: List<Text> = ["Group,Tail,Code,Length", "#values,,NaN/x", "#unit,,,mm"]
  tab = open_with(details + List.filled_by(cells.size, at => "G{at}"))
  click_cell(tab, 0, 0)
  tab.paste(css("#grid"), cells.map(cell => "{cell}\t{cell}\t{cell}").join("\n"))

  rows = List.filled_by(cells.size, at => "G{at},{cells[at]},{cells[at]},{cells[at]}")
  other = open_with(details + rows, browser: "other")
  for at, meant in [
    "? | ? | ?", "? | ? | ?", "? | NaN | ?", "n/a | n/a | n/a", "n/a | n/a | n/a", "4 | 4 | 4 mm",
  ] {
    expect (row_text(tab, at), row_text(other, at)) == (meant, meant)
  }
}

test "NaN can be typed as a new value, and is still there after a reload" {
  tab = open_with(["Group,Code", "Ants,x"])
  click_cell(tab, 0, 0)
  type_keys(tab, "NaN")
  tab.press("enter")
  tab.reload()
  expect row_text(tab, 0) == "NaN"
}
