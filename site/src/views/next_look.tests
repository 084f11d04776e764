import test_tabs { BrowserTab, css, open_tab }

import ../helpers { expect_within_width, long_pronotums, open_file, open_with }
import ../rules/helpers as matrices { four_lengths }

with test_tabs

fn advice_of(tab: BrowserTab) -> Text { tab.texts(css(".lead-in, .next-look h2")).join(": ") }

fn answer_with(tab: BrowserTab, value: Str) { tab.click(css(".answer b", text: value)) }

// Answering one question at a time.

test "following the advice identifies a specimen" {
  tab = open_with()
  tab.click("Identify")
  expect advice_of(tab) == "Look next at: Wings"
  expect tab.texts(css(".answer > *")).filter(text => text != "").join(" ")
    == "two leaves 3 one leaves 2 none leaves 2"
  expect tab.texts(css("#runners-up")) == ["Also worth a look: Tail"]

  answer_with(tab, "two")
  expect advice_of(tab) == "Look next at: Tail"
  answer_with(tab, "short")
  expect advice_of(tab) == "Look next at: Veins"
  expect tab.texts(css(".subject > span")) == ["Hard to see"]
  answer_with(tab, "n/a")
  expect advice_of(tab) == "Only one group fits: Beetles"
}

test "a specimen may fit no group" {
  tab = open_with()
  tab.click("Identify")
  answer_with(tab, "none")
  answer_with(tab, "long")
  expect advice_of(tab) == "No match: No group fits this specimen"
}

test "a double click answers only one question" {
  tab = open_with()
  tab.click("Identify")
  tab.double_click(css(".answer:first-child"))
  expect advice_of(tab) == "Look next at: Tail"
}

test "long answers stay inside a phone's screen" {
  tab = open_with(long_pronotums)
  tab.resize(390, 800)
  tab.click("Identify")
  expect tab.count(css(".answer b")) == 3
  expect_within_width(tab, css(".answer, .answer b"), 390)
}

// Features that can't be seen.

test "hidden wings rule nothing out, and their veins are never asked about" {
  tab = open_with()
  tab.click("Identify")
  tab.click("Can't see it")
  expect advice_of(tab) == "Look next at: Tail" and tab.count(css(".gem")) == 6
  answer_with(tab, "short")
  expect advice_of(tab) == "As far as it goes: 4 groups still fit"

  tab.click("Wings can't be seen")
  expect advice_of(tab) == "Look next at: Wings"
}

test "in the sample, an ant whose wings are hidden is named by its waist and antennae" {
  tab = open_tab("/")
  for step in ["Identify", "Wings can't be seen"] { tab.click(step) }
  expect advice_of(tab) == "Look next at: Tail"

  tab.type("Waist", "narrow")
  tab.press("enter")
  expect tab.texts(css(".gem b")) == ["Ants", "Ichneumon wasps"]
  expect advice_of(tab) == "Look next at: Waist node"

  tab.type("Antennae", "elbowed")
  tab.press("enter")
  expect tab.texts(css(".gem b")) == ["Ants"] and advice_of(tab) == "Only one group fits: Ants"
}

fn is_marked_hidden(tab: BrowserTab, feature: Str) -> Bool {
  tab.attribute("{feature} can't be seen", "aria-pressed") == "true"
}

test "a feature that can't be seen stays so until a trait is typed for it" {
  tab = open_file(["Group,Length,Tail", "#unit,mm,", "Ants,2-6,short", "Bees,8,long"])
  for step in ["Identify", "Length can't be seen", "Tail can't be seen"] { tab.click(step) }
  for feature in ["Length", "Tail"] {
    for key in ["enter", "tab"] { tab.press_in(feature, key) }
  }

  expect is_marked_hidden(tab, "Length") and is_marked_hidden(tab, "Tail")
  expect advice_of(tab) == "As far as it goes: 2 groups still fit"

  tab.type("Length", "8")
  tab.press("tab")
  expect not is_marked_hidden(tab, "Length") and tab.texts(css(".gem b")) == ["Bees"]

  tab.click("Length can't be seen")
  expect is_marked_hidden(tab, "Length") and tab.value("Length") == ""
  expect tab.texts(css(".gem b")) == ["Ants", "Bees"]
}

// Long shots.

test "between look-alikes, a feature that one of them has recorded is a long shot" {
  tab = open_with()
  tab.click("Identify")
  answer_with(tab, "one")
  expect advice_of(tab) == "A long shot: Tail"
  answer_with(tab, "long")
  expect advice_of(tab) == "Only one group fits: Flies"
}

test "the page doesn't give up while a dependent could still rule a group out" {
  tab = open_tab("/")
  tab.click("Identify")
  for (feature, value) in [("Tail", "short"), ("Antennae", "thread"), ("Legs", "walking")] {
    tab.type(feature, value)
    tab.press("tab")
  }

  expect tab.texts(css(".gem b")) == ["Cockroaches", "Alienopterids"]
  expect advice_of(tab) == "A long shot: Wings"
  answer_with(tab, "two pairs")
  expect advice_of(tab) == "A long shot: Wing veins"
  answer_with(tab, "few")
  expect advice_of(tab) == "Only one group fits: Alienopterids"
}

test "ranges that overlap make a measurement a long shot, and the key has no question" {
  tab = open_with(four_lengths)
  for step in ["Edit Midges", "Delete", "Edit Mantises", "Delete", "Key"] { tab.click(step) }
  expect tab.has_text(css(".empty"), "There's nothing to ask yet.")
  tab.click("Identify")
  expect advice_of(tab) == "A long shot: Length"
  tab.type("Length in mm", "5.5")
  tab.press("enter")
  expect advice_of(tab) == "As far as it goes: 2 groups still fit"
}

// A suggested measurement.

test "a suggested measurement takes a typed trait, and says why it refuses one" {
  tab = open_with(four_lengths)
  tab.click("Identify")
  expect advice_of(tab) == "Look next at: Length"
  tab.type("Length in mm", "2 cm")
  tab.press("enter")
  expect tab.has_text(css(".problem"), "“2 cm” isn't a measurement in mm.")
  expect tab.value("Length in mm") == "2 cm" and tab.is_disabled("Undo")

  tab.type("Length in mm", "6.001")
  expect tab.count(css(".problem")) == 0
  tab.click("Record")
  expect advice_of(tab) == "Only one group fits: Bees" and tab.value("Length") == "6.001 mm"
}

test "a suggested measurement may be out of sight, or not applicable" {
  tab = open_with([
    "Group,Sting,Length", "#unit,mm,mm", "#ease,easy,hard", "Wasps,1-2,9", "Flies,n/a,3",
    "Ants,?,5",
  ])
  tab.click("Identify")
  expect tab.texts(css(".answers b, .answers small")) == ["n/a", "leaves 2"]
  tab.type("Sting in mm", "1")
  tab.click("Can't see it")
  expect advice_of(tab) == "Look next at: Length" and tab.value("Length in mm") == ""
  expect tab.texts(css(".answers b")).is_empty()
}
