import json
import test_tabs { BrowserTab, css, open_blank_tab, open_tab }

import ./rules/helpers { matrix_of, wings_veins_tail }
import ./rules/study { Study }

// It has several values, an unknown, a recorded "not applicable" and a dependent feature.
pub const small_matrix: List<Text> = [
  "Group,Note,Wings,Veins,Tail",
  "#values,,two/one/none,few/many,short/long/spiny",
  "#ease,,easy,hard,tricky",
  "#parent,,,Wings",
  "#present,,,two/one",
  "Ants,Formicidae,two/none,few,short",
  "Mayflies,,two,many,long",
  "Beetles,,two,n/a,short",
  "Flies,,one,few,?",
  "Midges,,one,few,short",
  "Fleas,,none,,spiny",
]

// The tail is all that tells Flies from Moths on a specimen whose wings are hidden.
pub const three_groups: List<Text> =
  wings_veins_tail + ["Flies,present,few,short", "Moths,present,many,long", "Fleas,absent,,short"]

// Some of its values begin with what a curator might type in full.
pub const near_lengths: List<Text> = [
  "Group,Length,Vein",
  "Ants,2.55,R12",
  "Wasps,4,long and thin",
  "Midges,?,?",
]

// Opens the page with a matrix already saved in the browser.
pub fn open_with(lines: [Text] = small_matrix, browser: Str = "tab") -> BrowserTab {
  open_stored(json.encode(Study { matrix: matrix_of(lines) }), browser)
}

// Opens the page with this text as the browser's saved study.
pub fn open_stored(text: Str, browser: Str = "tab") -> BrowserTab {
  tab = open_blank_tab(browser)
  tab.store(:local, "study", text)
  tab.visit("/")
  tab
}

pub fn choose_file(tab: BrowserTab, name: Str, contents: [u8]) {
  tab.add_file(name, "text/csv", contents)
  tab.type(css("input[type=file]"), name)
}

// Replaces the sample with a file of these lines.
pub fn open_file(lines: [Text]) -> BrowserTab {
  tab = open_tab("/")
  choose_file(tab, "survey.csv", lines.join("\n").bytes)
  tab
}

// The cells of one row of the grid, which counts from 0.
pub fn row_text(tab: BrowserTab, line: Int) -> Text {
  tab.texts(css("#grid tbody tr:nth-child({line + 1}) td")).join(" | ").replace(" , ", ", ")
}

pub fn click_cell(tab: BrowserTab, line: Int, column: Int) {
  tab.click(css("#cell-{line}-{column}"))
}

// Presses each character's key, wherever the focus is.
pub fn type_keys(tab: BrowserTab, text: Str) {
  for letter in text.chars {
    tab.press(if letter == ' ' { "space" } else { "{letter}" })
  }
}

pub fn open_identify() -> BrowserTab {
  tab = open_with()
  tab.click("Identify")
  tab
}

// Types a specimen's trait, and then closes the field's list.
pub fn enter(tab: BrowserTab, feature: Str, letters: Str) {
  tab.type(feature, letters)
  tab.press("enter")
  tab.press("escape")
}

pub fn candidates_of(tab: BrowserTab) -> Text { tab.texts(css(".gem b")).join(" ") }

// A wide window and a phone.
pub const windows: List<(Int, Int)> = [(1400, 813), (390, 800)]

pub const long_pronotums: List<Text> = [
  "Group,Pronotum,Wings",
  "Cockroaches,shield-like and covering the head from above,two pairs",
  "Bees,collar-like with a rounded lobe short of the tegulae,two pairs",
  "Flies,collar-like with a rounded lobe short of the tegulae,one pair",
  "Mantises,elongate and much longer than the mesonotum,two pairs",
]

// No match covers another, or has words that spill out of it.
pub fn expect_readable(tab: BrowserTab, target: Str) {
  expect not tab.overflows_horizontally(target)
  boxes = tab.bounding_boxes(target)
  for at, box in boxes { expect not boxes[..at].any(other => other.overlaps(box)) }
}

pub fn expect_within_width(tab: BrowserTab, target: Str, width: Int) {
  for box in tab.bounding_boxes(target) { expect 0.0 <= box.x and box.x + box.width <= F64(width) }
}
