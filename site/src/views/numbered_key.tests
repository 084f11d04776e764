import test_tabs { css }

import ../helpers { open_with }
import ../rules/helpers as matrices { random_survey }
import ../rules/spreadsheet

with test_tabs

test "the numbered key has the same routes, and can be followed and downloaded" {
  tab = open_with()
  tab.click("Key")
  tab.click("Numbered")
  expect tab.texts(css("li > b")) == ["1", "2 (1)", "3 (2)", "4 (1)"]
  expect tab.texts(css("#couplet-1 .line > :first-child"))
    == ["Wings: two", "Wings: one", "Wings: none"]
  expect tab.texts(css(".line > :last-child"))
    == ["2", "Flies or Midges", "4", "3", "Mayflies", "Ants", "Beetles", "Ants", "Fleas"]
  tab.click("Go to couplet 4")
  expect tab.is_focused(css("#couplet-4"))

  tab.click("Download")
  expect tab.downloads()[0].text() == """
    Key to Untitled matrix

    1
      Wings: two ... 2
      Wings: one ... Flies or Midges
      Wings: none ... 4

    2 (1)
      Tail: short ... 3
      Tail: long ... Mayflies

    3 (2)
      Veins: few ... Ants
      Veins: not applicable ... Beetles

    4 (1)
      Tail: short ... Ants
      Tail: spiny ... Fleas

    """
}

// The tests of couplets.stet follow the text, so this carries their findings over to the screen.
test "a survey's numbered key reads the same on the screen as in its download" {
  set_time_limit(120s)
  tab = open_with(spreadsheet.write(random_survey(4, 60)).lines().map(line => Text(line)))
  tab.click("Key")
  tab.click("Numbered")
  tab.click("Download")
  text = tab.downloads()[0].text()
  pieces = text.lines()[1..]
    .filter(line => not line.is_empty())
    .flat_map(line => line.trim().split_text(" ... ").map(piece => Text(piece)))
  expect text.contains(" (cut short)")
  expect tab.texts(css("li > b, .line > :first-child, .line > :last-child")) == pieces
}
