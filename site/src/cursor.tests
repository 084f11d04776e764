import test_tabs { BrowserTab, css, open_tab }
import extra/data_table/clipboard_text

import ./helpers {
  click_cell, near_lengths, open_file, open_with, row_text, three_groups, type_keys,
}
import ./rules/helpers as matrices { four_lengths }

with test_tabs

// Typing values.

test "a row is typed with first letters, Tab and Enter, and is there after a reload" {
  tab = open_with()
  click_cell(tab, 1, 0)
  type_keys(tab, "no,o")
  expect tab.texts(css(".choice[aria-pressed=true]")) == ["one", "none"]
  tab.press("tab")
  type_keys(tab, "-")
  tab.press("right")
  type_keys(tab, "?")
  tab.press("enter")
  expect tab.texts(css("#cell-name")) == ["Beetles · Tail"]
  tab.reload()
  expect row_text(tab, 1) == "one, none | n/a | ?"
}

test "Enter opens a cell to be added to, and Escape leaves it as it was" {
  tab = open_with()
  click_cell(tab, 1, 2)
  tab.press("enter")
  type_keys(tab, "/sp")
  expect tab.value("Tail of Mayflies") == "long/sp"
  tab.press("escape")
  expect row_text(tab, 1) == "two | many | long" and tab.is_focused(css("#grid"))
}

test "a double click or F2 opens a cell, and Shift turns Enter and Tab round" {
  tab = open_tab("/")
  tab.double_click(css("#cell-2-9"))
  expect tab.value("Tail of Termites") == "short"
  type_keys(tab, ", lo")
  tab.press("shift+enter")
  expect tab.texts(css("#cell-2-9 .value")) == ["short", "long"]
  expect tab.texts(css("#cell-name")) == ["Ichneumon wasps · Tail"]

  type_keys(tab, "pi")
  tab.press("shift+tab")
  expect tab.texts(css("#cell-1-9 .value")) == ["pincers"]
  expect tab.texts(css("#cell-name")) == ["Ichneumon wasps · Legs"]
  tab.press("f2")
  expect tab.value("Legs of Ichneumon wasps") == "walking"
}

test "letters that fit two values are refused until there are more" {
  tab = open_with()
  click_cell(tab, 3, 2)
  type_keys(tab, "s")
  tab.press("enter")
  expect tab.texts(css("#cell-hint")) == ["“s” could be short or spiny. Type a little more."]
  type_keys(tab, "p")
  tab.press("enter")
  expect row_text(tab, 3) == "one | few | spiny"
}

test "clicking another cell keeps what was typed in the first, if it's clear" {
  tab = open_with()
  click_cell(tab, 3, 2)
  type_keys(tab, "l")
  click_cell(tab, 4, 2)
  type_keys(tab, "s")
  click_cell(tab, 0, 0)
  expect (row_text(tab, 3), row_text(tab, 4)) == ("one | few | long", "one | few | short")
  expect tab.has_text(css(".toasts"), "The cell wasn't changed.")
}

test "a new word is announced, and Undo takes back both it and the cell" {
  tab = open_with()
  click_cell(tab, 3, 2)
  type_keys(tab, "forked tip")
  expect tab.texts(css("#cell-hint")) == ["Enter adds a new value to Tail: forked tip"]
  tab.press("enter")
  expect tab.has_text(css(".toasts"), "New in Tail: forked tip")
  tab.press("ctrl+z")
  expect row_text(tab, 3) == "one | few | ?"
  expect tab.texts(css(".choice")) == ["short", "long", "spiny", "n/a", "unknown"]
  tab.click("Redo")
  expect row_text(tab, 3) == "one | few | forked tip" and tab.is_disabled("Redo")
}

test "an answer that ends in a digit is a new value, though other text is completed" {
  tab = open_with(near_lengths)
  for (column, typed, row) in [
    (0, "2.5", "2.5 | ?"),
    (1, "R1", "2.5 | R1"),
    (1, "long", "2.5 | long and thin"),
  ] {
    click_cell(tab, 2, column)
    type_keys(tab, typed)
    tab.press("enter")
    expect row_text(tab, 2) == row and tab.is_visible("Every group can be told from every other.")
  }

  tab.paste(css("#grid"), "long")
  expect row_text(tab, 2) == "2.5 | long"
}

// Opens the three groups, and types or pastes over the Flies' tail.
fn with_flies_tail(text: Str, is_pasted: Bool) -> BrowserTab {
  tab = open_with(three_groups)
  click_cell(tab, 0, 2)
  if is_pasted {
    tab.paste(css("#grid"), text)
  } else {
    type_keys(tab, text)
    tab.press("enter")
  }

  tab
}

fn candidates_with_tail(tab: BrowserTab, tail: Str) -> List<Text> {
  tab.click("Identify")
  tab.type("Tail", tail)
  tab.press("tab")
  names = tab.texts(css(".gem b")).sorted()
  tab.click("New specimen")
  names
}

test "a tail that's short or long is both, and keeps the group for either" {
  (text, is_pasted) = each(("short or long", false), ("sh OR lo", false), ("short or long", true))
  tab = with_flies_tail(text, is_pasted)
  expect row_text(tab, 0) == "present | few | short, long"
  expect tab.texts(css(".choice")) == ["short", "long", "n/a", "unknown"]
  expect candidates_with_tail(tab, "long") == ["Flies", "Moths"]
  expect candidates_with_tail(tab, "short") == ["Fleas", "Flies"]
}

test "a doubtful tail is unknown, and keeps the group for any" {
  tab = with_flies_tail(each("short?", "?short"), is_pasted: each(false, true))
  expect row_text(tab, 0) == "present | few | ?"
  expect tab.texts(css(".choice")) == ["short", "long", "n/a", "unknown"]
  expect candidates_with_tail(tab, "short") == ["Fleas", "Flies"]
  expect candidates_with_tail(tab, "long") == ["Flies", "Moths"]
}

// Typing measurements.

test "a measurement is typed in any of its forms, and is there after a reload" {
  tab = open_with(four_lengths)
  for (typed, shown) in [
    ("2 to 6", "2-6 mm"),
    ("4.50-4.5", "4.5 mm"),
    ("2–6 mm", "2-6 mm"),
    ("5.5?", "?"),
    ("2.0 - 6mm", "2-6 mm"),
    ("-", "n/a"),
    ("3+", "3+ mm"),
  ] {
    click_cell(tab, 1, 0)
    type_keys(tab, typed)
    tab.press("enter")
    expect row_text(tab, 1) == shown and not tab.has_text(css(".toasts"), "New in")
  }

  tab.reload()
  expect tab.texts(css("#grid td")) == ["1-2.5 mm", "3+ mm", "5-12 mm", "15+ mm"]
}

test "what isn't a measurement is refused, by Enter or on leaving the cell" {
  text = each("4,5", "6-2", "2 cm", "1.2345", "2 or 6", "small")
  tab = open_with(four_lengths)
  click_cell(tab, 1, 0)
  type_keys(tab, text)
  tab.press("enter")
  expect tab.value("Length of Ants") == text
  expect tab.has_text(css("#cell-hint"), "“{text}” isn't a measurement in mm.")
  click_cell(tab, 0, 0)
  expect tab.has_text(css(".toasts"), "The cell wasn't changed. “{text}” isn't a measurement")
  expect row_text(tab, 1) == "2-6 mm" and tab.is_disabled("Undo")
}

// Which keys begin typing.

test "Alt+L doesn't overwrite the selected trait" {
  tab = open_with(three_groups)
  click_cell(tab, 0, 2)
  tab.press("alt+l")
  click_cell(tab, 1, 0)
  expect row_text(tab, 0) == "present | few | short" and tab.is_disabled("Undo")
}

// What the grid begins to type when a key is pressed over a cell, if anything.
fn typing_after(tab: BrowserTab, keys: Str) -> Text? {
  tab.press(keys)
  if tab.count(css("#cell-field")) == 0 { return none }
  text = tab.value(css("#cell-field"))
  tab.press("escape")
  text
}

test "no shortcut with a letter or a digit begins typing, though the key alone does" {
  set_time_limit(120s)
  tab = open_with(three_groups)
  click_cell(tab, 0, 2)
  for key in "abcdefghijklmnopqrstuvwxyz0123456789".chars {
    expect typing_after(tab, "{key}") == "{key}"
    for held in ["ctrl", "meta", "alt", "alt+meta"] {
      expect typing_after(tab, "{held}+{key}") is none
    }

    // Shift turns a digit into a sign, which Option might have made.
    if not key.is_digit() { expect typing_after(tab, "alt+shift+{key}") is none }
  }

  expect row_text(tab, 0) == "present | few | short" and tab.is_disabled("Undo")
}

// A browser reports Option as Alt, and on Windows it reports AltGr as Ctrl and Alt.
test "a character that's made with Option or AltGr begins typing, unless Cmd is held" {
  tab = open_with(three_groups)
  click_cell(tab, 0, 2)
  for key in ["é", "ß", "ł", "["] {
    for held in ["alt", "ctrl+alt"] { expect typing_after(tab, "{held}+{key}") == key }
    expect typing_after(tab, "alt+meta+{key}") is none
  }

  expect typing_after(tab, "ctrl+alt+w") == "w"
}

// Copying and pasting.

test "a block is copied, pasted and cleared" {
  tab = open_with()
  click_cell(tab, 0, 0)
  for key in ["shift+down", "shift+right", "ctrl+c"] { tab.press(key) }
  copied = tab.copied() else ""
  expect clipboard_text.read(copied).map(line => line.join(" | "))
    == ["two, none | few", "two | many"]
  tab.press("delete")
  expect (row_text(tab, 0), row_text(tab, 1)) == ("? | ? | short", "? | ? | long")

  click_cell(tab, 4, 0)
  tab.paste(css("#grid"), copied)
  expect (row_text(tab, 4), row_text(tab, 5)) == ("two, none | few | short", "two | many | spiny")
}

fn first_tails(tab: BrowserTab) -> Text { tab.texts(css("td[id$='-9']"))[..4].join(" ") }

test "one pasted value fills a block, as one step for Undo and for either key of Redo" {
  tab = open_tab("/")
  click_cell(tab, 0, 9)
  for _ in 0..2 { tab.press("shift+down") }
  tab.paste(css("#grid"), "long")
  expect first_tails(tab) == "long long long short"
  for redo in ["ctrl+y", "ctrl+shift+z"] {
    tab.press("ctrl+z")
    expect first_tails(tab) == "none none short short"
    tab.press(redo)
    expect first_tails(tab) == "long long long short"
  }
}

test "values that could be misread are clicked, copied and cleared as themselves" {
  tab = open_file(["Group,Color", `#values,"black or brown, red?, NaN"`, "Ants,?", "Bees,?"])
  colors: List<Text> = ["black or brown", "red?", "NaN"]
  click_cell(tab, 0, 0)
  tab.click("NaN")
  expect row_text(tab, 0) == "NaN"
  for button in ["red?", "black or brown"] { tab.click(button) }
  expect tab.texts(css("#cell-0-0 .value")) == colors

  tab.press("ctrl+c")
  click_cell(tab, 1, 0)
  tab.paste(css("#grid"), tab.copied() else panic("the cell was copied"))
  expect tab.texts(css("#cell-1-0 .value")) == colors
  tab.press("delete")
  expect row_text(tab, 1) == "?" and tab.texts(css("#cell-0-0 .value")) == colors
  expect tab.texts(css(".choice")) == colors + ["n/a", "unknown"]
}

test "measurements are copied with their unit, and pasted back" {
  tab = open_with(four_lengths)
  click_cell(tab, 2, 0)
  for key in ["shift+down", "ctrl+c"] { tab.press(key) }
  copied = tab.copied() else ""
  expect clipboard_text.read(copied).map(line => line.join(" | ")) == ["5-12 mm", "15+ mm"]
  click_cell(tab, 0, 0)
  tab.paste(css("#grid"), copied)
  expect (row_text(tab, 0), row_text(tab, 1)) == ("5-12 mm", "15+ mm")
}

test "a paste that doesn't fit changes nothing" {
  tab = open_with()
  click_cell(tab, 5, 2)
  tab.paste(css("#grid"), "long\nshort")
  expect tab.has_text(css(".toasts"), "Those cells don't fit here.") and tab.is_disabled("Undo")
}

test "a paste with a bad measurement is refused whole, and says where" {
  tab = open_with(four_lengths)
  click_cell(tab, 0, 0)
  tab.paste(css("#grid"), "3\nsmall")
  expect tab.has_text(css(".toasts"), "No cell was changed. Length of Ants: “small” isn't")
  expect (row_text(tab, 0), row_text(tab, 1)) == ("1-2.5 mm", "2-6 mm") and tab.is_disabled("Undo")
}

// A second tab.

test "two tabs keep each other's changes, and Undo can't erase the other's" {
  first = open_with()
  second = open_tab("/")
  click_cell(first, 3, 2)
  first.click("long")
  click_cell(first, 1, 2)
  type_keys(first, "sp")
  click_cell(second, 0, 2)
  second.click("long")
  expect first.is_disabled("Undo")
  first.press("enter")
  for tab in [first, second] {
    expect tab.texts(css("td:last-child .value"))
      == ["short", "long", "spiny", "short", "long", "short", "spiny"]
  }
}

test "typing is dropped if another tab deletes its group" {
  first = open_with()
  second = open_tab("/")
  click_cell(first, 3, 2)
  type_keys(first, "sp")
  second.click("Edit Flies")
  second.click("Delete")
  expect first.texts(css("#cell-name, .choice[aria-pressed=true]")) == ["Midges · Tail", "short"]
}

test "a word that's being typed is refused if another tab makes its feature a measurement" {
  first = open_with(["Group,Length", "Ants,4"])
  click_cell(first, 0, 0)
  type_keys(first, "small")
  second = open_tab("/")
  second.click("Edit Length")
  second.type("Unit", "mm")
  second.click("Save")
  first.press("enter")
  expect first.has_text(css("#cell-hint"), "“small” isn't a measurement in mm.")
  expect row_text(second, 0) == "4 mm"
}
