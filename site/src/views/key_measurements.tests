// How the Key screen shows a question about a measurement, in each form of the key.
import test_tabs { css }

import ../helpers { click_cell, open_with, type_keys }
import ../rules/helpers as matrices { four_lengths }

with test_tabs

test "a measurement is cut twice, in the diagram and in the download" {
  tab = open_with(four_lengths)
  tab.click("Key")
  expect tab.texts(css(".question > :first-child, .lead, .ending")) == [
    "Length", "under 13.5 mm",
    "Length", "under 3.75 mm", "Midges or Ants", "at least 3.75 mm", "Ants or Bees",
    "at least 13.5 mm", "Mantises",
  ]

  tab.type("Follow a group", "Ants")
  expect tab.texts(css(".lit > .lead")) == ["under 13.5 mm", "under 3.75 mm", "at least 3.75 mm"]
  tab.type("Follow a group", "Mantises")
  expect tab.texts(css(".lit > .lead, .lit.ending")) == ["at least 13.5 mm", "Mantises"]

  for step in ["Numbered", "Download"] { tab.click(step) }
  expect tab.downloads()[0].text() == """
    Key to Untitled matrix

    1
      Length: under 13.5 mm ... 2
      Length: at least 13.5 mm ... Mantises

    2 (1)
      Length: under 3.75 mm ... Midges or Ants
      Length: at least 3.75 mm ... Ants or Bees

    """
}

test "not applicable has its own lead, beside “any” or beside a cut" {
  tab = open_with(["Group,Sting", "#unit,mm", "Wasps,1-2", "Bees,1.5-3", "Flies,n/a", "Ants,?"])
  for step in ["Key", "Numbered"] { tab.click(step) }
  expect tab.texts(css(".line > :first-child, .line > :last-child"))
    == ["Sting: any", "Wasps or Bees or Ants", "Sting: not applicable", "Flies or Ants"]

  tab.click("Matrix")
  click_cell(tab, 1, 0)
  type_keys(tab, "4")
  tab.press("enter")
  tab.click("Key")
  expect tab.texts(css(".line > :first-child, .line > :last-child")) == [
    "Sting: under 3 mm", "Wasps or Ants",
    "Sting: at least 3 mm", "Bees or Ants",
    "Sting: not applicable", "Flies or Ants",
  ]
}
