import test_tabs { css }

import ../helpers {
  candidates_of, enter, near_lengths, open_identify, open_with, three_groups, type_keys,
}
import ../rules/helpers as matrices { four_lengths }

with test_tabs

// Values that are recorded.

test "Tab keeps the value whose first letters were typed, and skips an empty field" {
  tab = open_identify()
  tab.type("Tail", "sp")
  tab.press("tab")
  expect candidates_of(tab) == "Fleas Flies" and tab.value("Tail") == ""
  tab.press_in("Wings", "tab")
  expect candidates_of(tab) == "Fleas Flies"
}

test "two values that are typed together are both recorded, by Enter or by Tab" {
  set_time_limit(120s)
  (text, key) = (each("short, long", "short or long"), each("enter", "tab"))
  tab = open_with(three_groups)
  tab.click("Identify")
  tab.focus("Tail")
  type_keys(tab, text)
  tab.press(key)
  expect tab.texts(css(".chip")) == ["short ×", "long ×"] and tab.value("Tail") == ""
  expect tab.is_focused(if key == "enter" { "Tail" } else { "Tail can't be seen" })
}

test "Enter takes a value that the specimen already has, and changes nothing" {
  tab = open_identify()
  enter(tab, "Tail", "long")
  tab.type("Tail", "long")
  tab.press("enter")
  expect tab.texts(css(".chip")) == ["long ×"] and tab.value("Tail") == ""
}

test "a value that's entered twice isn't taken for another the second time" {
  tab = open_with(["Group,Eyes", "Ants,hairy", "Wasps,not hairy"])
  tab.click("Identify")
  for _ in 0..2 { enter(tab, "Eyes", "hairy") }
  expect tab.texts(css(".chip")) == ["hairy ×"] and candidates_of(tab) == "Ants"
}

test "a value that's typed in full isn't taken for a longer one" {
  tab = open_with(["Group,Antennae,Segments", "Midges,thread with hairs,12", "Wasps,thread,1"])
  tab.click("Identify")
  enter(tab, "Antennae", "thread")
  expect candidates_of(tab) == "Wasps"
  enter(tab, "Segments", "1")
  expect candidates_of(tab) == "Wasps"
}

test "a dash in a specimen's field is not applicable" {
  tab = open_identify()
  enter(tab, "Wings", "two")
  enter(tab, "Veins", "-")
  expect candidates_of(tab) == "Beetles"
}

test "a question mark rules nothing out, even if a value has one" {
  tab = open_with(["Group,Sting", "#values,present?/absent", "Ants,present?", "Flies,absent"])
  tab.click("Identify")
  enter(tab, "Sting", "?")
  expect candidates_of(tab) == "Ants Flies"
}

// Values that begin with each other, or with or around the ways to write "unknown" and "n/a".
const tangled_values: List<Text> = [
  "1", "12", "21", "hairy", "hairy tip", "not hairy", "hairy?", "epine", "épine", "unknown kind",
  "not applicable yet", "3-5",
]

test "a trait that's typed in full is recorded as just that, by Enter or by Tab" {
  set_time_limit(120s)
  values = if each(false, true) { tangled_values.reversed() } else { copy tangled_values }
  tab = open_with(["Group,Tail", "#values,{values.join("/")}", "Ants,?"])
  tab.click("Identify")

  marks: List<(Text, List<Text>)> = [
    ("?", []),
    ("Unknown", []),
    ("-", ["n/a"]),
    ("not applicable", ["n/a"]),
  ]
  for (typed, meant) in marks + values.map(value => (value, [value].list())) {
    for key in ["enter", "tab"] {
      tab.type("Tail", typed)
      tab.press(key)
      expect tab.texts(css(".chip")) == meant.map(label => "{label} ×")
      if not meant.is_empty() { tab.click("New specimen") }
    }
  }
}

test "whatever a trait says is added to the specimen's, by Enter as by Tab" {
  set_time_limit(120s)
  key = each("tab", "enter")
  tab = open_with([
    "Group,Tail",
    "#values,short/long/spiny/very short or long/black or brown/red?",
    "Ants,?",
  ])
  tab.click("Identify")

  // The specimen is spiny each time. A trait that's refused leaves it so, and says why.
  traits: List<(Text, Text, Text?)> = [
    ("short or long", "short, long, spiny", none),
    ("lo OR sh", "short, long, spiny", none),
    ("long/spiny", "long, spiny", none),
    ("long or n/a", "long, spiny, n/a", none),
    ("lo or", "long, spiny", none),
    ("black or brown", "spiny, black or brown", none),
    ("red?, black or brown", "spiny, black or brown, red?", none),
    ("short?", "", none),
    ("?long", "", none),
    ("long or red?", "", none),
    ("long or curly", "spiny", "Tail has no value “long or curly”."),
    ("s or long", "spiny", "“s” could be short or spiny."),
  ]
  for (typed, meant, warning) in traits {
    enter(tab, "Tail", "spiny")
    tab.type("Tail", typed)
    tab.press(key)
    expect tab.texts(css(".chip")).join(", ").replace(" ×", "") == meant
    if warning is some(words) { expect tab.has_text(css(".toasts"), words) }
    tab.focus("Tail can't be seen")
    if not meant.is_empty() { tab.click("New specimen") }
  }
}

// Text that is refused.

test "letters that fit two values, or none, are refused when the field is left" {
  tab = open_identify()
  for (letters, warning) in [
    ("s", "“s” could be short or spiny."),
    ("curly", "Tail has no value “curly”."),
  ] {
    tab.type("Tail", letters)
    tab.press("tab")
    expect tab.has_text(css(".toasts"), warning) and tab.is_focused("Tail can't be seen")
    expect tab.texts(css("#candidate-count")) == ["6 of 6"]
  }
}

test "Enter refuses text that's only in the middle of a value" {
  tab = open_with(["Group,Segments", "Ants,12", "Wasps,13", "Midges,15"])
  tab.click("Identify")
  enter(tab, "Segments", "3")
  expect candidates_of(tab) == "Ants Wasps Midges"
  expect tab.has_text(css(".toasts"), "Segments has no value “3”.")
}

test "a specimen's 2.5 isn't taken for 2.55, by Enter or by Tab" {
  tab = open_with(near_lengths)
  tab.click("Identify")
  tab.type("Length", "2.5")
  tab.press(each("enter", "tab"))
  expect tab.texts(css("#candidate-count")) == ["3 of 3"]
  expect tab.has_text(css(".toasts"), "Length has no value “2.5”.")
}

test "Enter records and refuses just what Tab does, for any piece of any value" {
  set_time_limit(120s)
  values: List<Text> = ["312", "12", "1", "ae", "éa"]
  var pieces = List<Text>()
  for size in 0..=3 {
    for value in values {
      for from in 0..=value.char_count() - size {
        pieces.push(value.char_list()[from..from + size].map(letter => "{letter}").join(""))
      }
    }
  }

  lines: List<Text> = ["Group,Tail", "#values,{values.join("/")}", "Ants,?"]
  (by_enter, by_tab) = (open_with(lines), open_with(lines, browser: "other"))
  for tab in [by_enter, by_tab] { tab.click("Identify") }

  // The specimen keeps its values, so some pieces give one that it already has.
  for typed in Set.of(pieces) {
    for (tab, key) in [(by_enter, "enter"), (by_tab, "tab")] {
      tab.type("Tail", typed)
      tab.press(key)
    }

    expect by_enter.texts(css(".chip")) == by_tab.texts(css(".chip"))
    expect by_enter.texts(css(".toast")) == by_tab.texts(css(".toast"))
  }
}

// Measurements.

test "a specimen's measurement keeps the groups whose ranges it overlaps, by Enter or by Tab" {
  key = each("enter", "tab")
  tab = open_with(four_lengths)
  tab.click("Identify")
  for (typed, shown, left) in [
    ("5.5", "5.5 mm", "Ants Bees"),
    ("6.001", "6.001 mm", "Bees"),
    ("6mm", "6 mm", "Ants Bees"),
    ("10+", "10+ mm", "Bees Mantises"),
    ("13", "13 mm", ""),
    ("5.5?", "", "Midges Ants Bees Mantises"),
    ("-", "n/a", ""),
    ("", "", "Midges Ants Bees Mantises"),
  ] {
    tab.type("Length", typed)
    tab.press(key)
    expect (tab.value("Length"), candidates_of(tab)) == (shown, left)
  }
}

test "a specimen's measurement that's refused stays after Enter, and changes nothing" {
  tab = open_with(four_lengths)
  tab.click("Identify")
  enter(tab, "Length", "5.5")
  enter(tab, "Length", "4,5")
  expect tab.has_text(css(".toasts"), "“4,5” isn't a measurement in mm.")
  expect (tab.value("Length"), candidates_of(tab)) == ("4,5", "Ants Bees")
  tab.press("tab")
  expect (tab.value("Length"), candidates_of(tab)) == ("5.5 mm", "Ants Bees")
}
