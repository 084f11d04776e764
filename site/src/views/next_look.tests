import test_tabs { BrowserTab, css, open_tab }

import ../helpers { open_with }

with test_tabs

fn advice_of(tab: BrowserTab) -> Text { tab.texts(css(".lead-in, .next-look h2")).join(": ") }

fn answer_with(tab: BrowserTab, value: Str) { tab.click(css(".answer b", text: value)) }

test "following the advice identifies a specimen" {
  tab = open_with()
  tab.click("Identify")
  expect advice_of(tab) == "Look next at: Wings"
  expect tab.texts(css(".answer > *")).filter(text => text != "").join(" ")
    == "two leaves 3 one leaves 2 none leaves 2"
  expect tab.texts(css("#runners-up")) == ["Also worth a look: Tail"]

  answer_with(tab, "two")
  expect advice_of(tab) == "Look next at: Tail"
  answer_with(tab, "short")
  expect advice_of(tab) == "Look next at: Veins"
  expect tab.texts(css(".subject > span")) == ["Hard to see"]
  answer_with(tab, "n/a")
  expect advice_of(tab) == "Only one group fits: Beetles"
}

test "hidden wings rule nothing out, and their veins are never asked about" {
  tab = open_with()
  tab.click("Identify")
  tab.click("Can't see it")
  expect advice_of(tab) == "Look next at: Tail" and tab.count(css(".gem")) == 6
  answer_with(tab, "short")
  expect advice_of(tab) == "As far as it goes: 4 groups still fit"

  tab.click("Wings can't be seen")
  expect advice_of(tab) == "Look next at: Wings"
}

test "between look-alikes, a feature that one of them has recorded is a long shot" {
  tab = open_with()
  tab.click("Identify")
  answer_with(tab, "one")
  expect advice_of(tab) == "A long shot: Tail"
  answer_with(tab, "long")
  expect advice_of(tab) == "Only one group fits: Flies"
}

test "a specimen may fit no group" {
  tab = open_with()
  tab.click("Identify")
  answer_with(tab, "none")
  answer_with(tab, "long")
  expect advice_of(tab) == "No match: No group fits this specimen"
}

test "a double click answers only one question" {
  tab = open_with()
  tab.click("Identify")
  tab.double_click(css(".answer:first-child"))
  expect advice_of(tab) == "Look next at: Tail"
}

test "the page doesn't give up while a dependent could still rule a group out" {
  tab = open_tab("/")
  tab.click("Identify")
  for (feature, value) in [("Tail", "short"), ("Antennae", "thread"), ("Legs", "walking")] {
    tab.type(feature, value)
    tab.press("tab")
  }

  expect tab.texts(css(".gem b")) == ["Cockroaches", "Alienopterids"]
  expect advice_of(tab) == "A long shot: Wings"
  answer_with(tab, "two pairs")
  expect advice_of(tab) == "A long shot: Wing veins"
  answer_with(tab, "few")
  expect advice_of(tab) == "Only one group fits: Alienopterids"
}
