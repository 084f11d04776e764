// What the Key screen says when there's nothing to ask, it's cut short or it leaves features out.
import test_tabs { css }

import ../helpers { open_with }

with test_tabs

test "with nothing to ask, the key says so" {
  tab = open_with(["Group,Tail", "Ants,short", "Flies,?"])
  tab.click("Key")
  expect tab.texts(css(".alert, .empty"))
    == ["There's nothing to ask yet. The key begins once two groups differ in a feature."]
}

test "a key that would be too long is cut short, and says so" {
  set_time_limit(60s)

  // Each feature separates one pair and is unknown for the rest, so each doubles the key.
  var lines: List<Text> = ["Group," + List.filled_by(11, n => "F{n}").join(",")]
  for n in 0..11 {
    for side in ["x", "y"] { lines.push("{side}{n}{",".repeat(n + 1)}{side}") }
  }

  tab = open_with(lines)
  tab.click("Key")
  expect tab.has_text(css(".alert"), "some branches were cut short")
  expect tab.has_text(css(".ending"), "(cut short)")
}

// Each of 13 groups has a length of its own, and the first six have short tails.
const thirteen_lengths: List<Text> = ["Group,Length,Tail"]
  + List.filled_by(13, at => "G{at + 1},{at + 1},{if at < 6 { "short" } else { "long" }}")

test "the key leaves out a feature with 13 values, and asks about it once it has 12" {
  tab = open_with(thirteen_lengths)
  tab.click("Key")
  expect tab.texts(css(".question > :first-child, .lead, .ending")) == [
    "Tail",
    "short",
    "G1 or G2 or G3 or G4 or G5 or G6",
    "long",
    "G7 or G8 or G9 or G10 or G11 or G12 or G13",
  ]
  expect not tab.has_text(css(".panel"), "cut short")
  expect tab.texts(css(".alert")) == ["Left out for having more than 12 values: “Length”."]

  for step in ["Matrix", "Edit Length", "Remove value 13", "Save", "Key"] { tab.click(step) }
  expect tab.texts(css(".diagram > .question")) == ["Length"]
  expect tab.count(css(".alert")) == 0
}

test "the downloaded key and the printed one say what's left out" {
  set_time_limit(60s)
  tab = open_with(thirteen_lengths)
  for step in ["Key", "Numbered", "Download"] { tab.click(step) }
  expect tab.downloads()[0].text() == """
    Key to Untitled matrix

    Left out for having more than 12 values: “Length”.

    1
      Tail: short ... G1 or G2 or G3 or G4 or G5 or G6
      Tail: long ... G7 or G8 or G9 or G10 or G11 or G12 or G13

    """

  tab.set_printing(true)
  expect tab.is_visible("Left out for having more than 12 values: “Length”.")
  expect not tab.is_visible("Download")
}

test "the pairs and Identify still use a feature that the key leaves out" {
  tab = open_with(thirteen_lengths)
  expect tab.is_visible("Every group can be told from every other.")
  tab.click("Identify")
  tab.type("Length", "7")
  tab.press("enter")
  expect tab.texts(css(".gem b")) == ["G7"]
}

test "the key leaves out what depends on such a feature, even if nothing is left" {
  tab = open_with(thirteen_lengths)
  tab.click("Edit Tail")
  tab.type("Depends on", "Length")
  tab.click("Save")
  tab.click("Key")
  expect tab.count(css(".question")) == 0
  expect tab.texts(css(".alert, .empty")) == [
    "Left out for having more than 12 values: “Length”.",
    "Left out for depending on a feature that's left out: “Tail” (on “Length”).",
    "There's nothing to ask yet. The key begins once two groups differ in a feature that isn't left out.",
  ]
}
