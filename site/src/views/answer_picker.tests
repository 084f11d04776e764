import test_tabs { css, open_tab, role }

import ../helpers { candidates_of, enter, open_identify }

with test_tabs

test "the field says what Enter would record, and keeps text that Enter refuses" {
  tab = open_identify()
  tab.type("Tail", "sh or lo")
  expect tab.is_visible("Enter records short or long")
  tab.type("Tail", "sh or curly")
  expect tab.is_visible("No matches")
  tab.press("enter")
  expect tab.value("Tail") == "sh or curly" and tab.is_disabled("Undo")
}

test "Enter takes a value from the list only once the arrows have moved to it" {
  tab = open_tab("/")
  for step in ["Identify", "Antennae"] { tab.click(step) }
  tab.press("enter")
  expect tab.texts(css("#candidate-count")) == ["14 of 14"]

  tab.type("Antennae", "b")
  tab.press("enter")
  expect tab.has_text(css(".toasts"), "“b” could be beaded or bristle.")
  expect tab.texts(css("#candidate-count")) == ["14 of 14"]

  for key in ["down", "down", "enter"] { tab.press(key) }
  expect candidates_of(tab) == "Mayflies Planthoppers" and tab.value("Antennae") == ""

  tab.click("New specimen")
  enter(tab, "Antennae", "el")
  expect candidates_of(tab) == "Ants"
}

test "typing on after the arrows leaves the list, so that Enter reads the text" {
  tab = open_identify()
  tab.type("Tail", "s")
  for key in ["down", "x", "backspace", "enter"] { tab.press(key) }
  expect tab.has_text(css(".toasts"), "“s” could be short or spiny.") and tab.is_disabled("Undo")
}

test "letters that were used to pick a value aren't kept a second time" {
  tab = open_identify()
  tab.type("Tail", "sp")
  tab.click(role(:option, "spiny"))
  tab.press("backspace")
  tab.press("tab")
  expect tab.texts(css("#candidate-count")) == ["6 of 6"]
}

test "a specimen's values are reached by the arrows, and removed by Delete or Backspace" {
  tab = open_identify()
  tab.type("Tail", "sh, lo, sp")
  tab.press("enter")
  expect tab.attribute("Tail", "aria-expanded") == "false"
  for key in ["left", "left", "left", "left", "right"] { tab.press(key) }
  expect tab.is_focused("Remove: long")
  tab.press("delete")
  expect tab.texts(css(".chip")) == ["short ×", "spiny ×"] and tab.is_focused("Tail")

  // A Backspace that's held down to clear the text stops short of the values.
  tab.press("x")
  tab.key_down("backspace")
  tab.key_repeat("backspace")
  tab.key_up("backspace")
  expect tab.count(css(".chip")) == 2
  tab.press("backspace")
  expect tab.texts(css(".chip")) == ["short ×"]

  tab.type("Tail", "lo")
  tab.click("Remove: short")
  expect tab.count(css(".chip")) == 0 and tab.value("Tail") == "lo"
}
