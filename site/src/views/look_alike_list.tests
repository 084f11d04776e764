import test_tabs { BrowserTab, css }

import ../helpers { click_cell, open_file, open_with, type_keys }
import ../rules/coverage
import ../rules/helpers as rule_helpers {
  four_lengths, random_relatives, random_row, wings_veins_tail,
}
import ../rules/matrix { Matrix }
import ../rules/spreadsheet

with test_tabs

fn close_calls_in(tab: BrowserTab) -> List<Text> {
  features = tab.texts(css(".close-call small"))
  pairs = tab.texts(css(".close-call > span"))
  List.filled_by(pairs.size, at => "{pairs[at]} ({features[at]})")
}

// The cards of look-alikes.

test "a pair's blank leads to its cell, and filling that in settles the pair" {
  tab = open_with()
  expect tab.texts(css(".pair h3")) == ["Flies ≈ Midges"]
  expect tab.texts(css("#pair-count")) == ["1 pair"]
  expect tab.texts(css(".gap > :first-child")) == ["Tail of Flies"]

  tab.click(css(".gap"))
  type_keys(tab, "l")
  tab.press("enter")
  expect tab.texts(css("#pair-count")) == ["0 pairs"]
  expect tab.is_visible("Every group can be told from every other.")
}

test "a card offers its three easiest blanks and counts the rest, or says that none would do" {
  tab = open_file([
    "Group,Eyes,Legs,Tail,Waist,Wings",
    "#ease,hard,easy,tricky,easy,easy",
    "Ants,large,long,short,narrow,absent",
    "Bees,?,?,?,?,?",
  ])
  expect tab.texts(css(".pair > p, .gap > :first-child")) == [
    "Filling in a blank could separate them:",
    "Legs of Bees",
    "Waist of Bees",
    "Wings of Bees",
    "…and 2 more.",
  ]

  click_cell(tab, 1, 0)
  tab.paste(css("#grid"), "large\tlong\tshort\tnarrow\tabsent")
  expect tab.texts(css(".pair > p, .gap > :first-child"))
    == ["No one blank would separate them. Record more of both, or add a feature."]
}

test "a pair that overlaps says where" {
  tab = open_with()
  click_cell(tab, 5, 2)
  tab.click("short")
  expect tab.texts(css(".pair h3")) == ["Flies ≈ Midges", "Ants ≈ Fleas"]
  expect tab.texts(css(".overlap")) == ["Wings: both can be none.", "Tail: both can be short."]
}

test "ranges look alike where they overlap, even at one end" {
  tab = open_with(four_lengths)
  expect tab.texts(css(".pair h3, .overlap")) == [
    "Midges ≈ Ants",
    "Length: both can be 2-2.5 mm.",
    "Ants ≈ Bees",
    "Length: both can be 5-6 mm.",
  ]
  expect close_calls_in(tab) == [
    "Midges and Bees (Length)",
    "Midges and Mantises (Length)",
    "Ants and Mantises (Length)",
    "Bees and Mantises (Length)",
  ]

  click_cell(tab, 2, 0)
  type_keys(tab, "6-12")
  tab.press("enter")
  expect tab.texts(css(".overlap"))
    == ["Length: both can be 2-2.5 mm.", "Length: both can be 6 mm."]

  click_cell(tab, 2, 0)
  type_keys(tab, "6.001-12")
  tab.press("enter")
  expect tab.texts(css(".pair h3")) == ["Midges ≈ Ants"]
}

test "a card gives no overlap for equal ranges, or for a blank" {
  tab = open_with(["Group,Length,Sting", "#unit,mm,mm", "Ants,2-6,?", "Bees,2-6,n/a"])
  expect tab.texts(css(".pair h3, .overlap, .gap > :first-child"))
    == ["Ants ≈ Bees", "Sting of Ants"]
}

test "a long list of pairs comes in batches" {
  tab = open_with(["Group,Tail", "A", "B", "C", "D", "E", "F"])
  expect tab.texts(css("#pair-count")) == ["15 pairs"] and tab.count(css(".pair")) == 12
  tab.click("Show more pairs")
  expect tab.count(css(".pair")) == 15 and not tab.is_visible("Show more pairs")
}

// One feature apart.

test "pairs that hang on one feature are listed with it" {
  expect close_calls_in(open_with()) == [
    "Ants and Beetles (Veins)",
    "Ants and Flies (Wings)",
    "Mayflies and Flies (Wings)",
    "Beetles and Flies (Wings)",
    "Ants and Midges (Wings)",
    "Beetles and Midges (Wings)",
    "Ants and Fleas (Tail)",
    "Flies and Fleas (Wings)",
  ]
}

test "a long list of close calls comes in batches" {
  tab = open_file(["Group,Code"] + List.filled_by(6, at => "G{at + 1},c{at + 1}"))
  expect close_calls_in(tab).size == 12
  tab.click("Show more close calls")
  expect close_calls_in(tab).size == 15 and close_calls_in(tab).last() == "G5 and G6 (Code)"
  expect not tab.is_visible("Show more close calls")
}

// What's recorded under an absent parent.

test "a card says nothing of what's recorded under an absent parent" {
  tab = open_with(wings_veins_tail + ["Fleas,absent,few/many,short", "Lice,absent,few,short"])
  expect tab.texts(css(".pair h3")) == ["Fleas ≈ Lice"]
  expect tab.texts(css(".overlap")).is_empty()
}

test "a pair stays listed when a trait that doesn't apply is typed" {
  tab = open_with([
    "Group,Wings,Veins",
    "#parent,,Wings",
    "#present,,present",
    "Flies,present,few",
    "Fleas,absent,?",
  ])
  expect close_calls_in(tab) == ["Flies and Fleas (Wings)"]

  click_cell(tab, 1, 1)
  type_keys(tab, "-")
  tab.press("enter")
  expect not tab.is_disabled("Undo")
  expect close_calls_in(tab) == ["Flies and Fleas (Wings)"]
}

fn panel_of(matrix: Matrix) -> List<Text> {
  tab = open_with(spreadsheet.write(matrix).lines().map(line => Text(line)))
  expect tab.count(css("#grid tbody tr")) == matrix.groups.size
  text = tab.texts(css("aside"))
  tab.close()
  text
}

test "what's recorded under an absent parent changes nothing in the panel" {
  seed = u64(each(0..24))
  matrix = random_relatives(seed)
  var groups = matrix.groups
  for at, edit group in groups {
    other = random_row(matrix.features, seed * 10 + u64(at))
    for feature in matrix.features {
      if coverage.standing(feature, group.row, matrix.features) is :moot(_) | :ignored(_) {
        group.row.record(feature.id, other.answers(feature.id))
      }
    }
  }

  expect panel_of(Matrix { ..matrix, groups }) == panel_of(matrix)
}
