import test_tabs { BrowserTab, css, open_tab, role }

import ./helpers {
  candidates_of, choose_file, click_cell, enter, expect_readable, expect_within_width, open_with,
  row_text, windows,
}

with test_tabs

test "a first visit shows the sample" {
  tab = open_tab("/")
  expect tab.texts(css("#totals")) == ["14 groups · 11 features · 3 unknown traits"]
}

test "README.md's example goes from a file to its look-alikes, its key and a named specimen" {
  tab = open_tab("/")
  file = """
    Group,Wings,Veins,Tail
    #ease,easy,hard,tricky
    #parent,,Wings,
    #present,,present,
    Ants,present or absent,few,short
    Mayflies,present,many,long
    Lacewings,present,many,?
    Silverfish,absent,,long
    """
  choose_file(tab, "drawer.csv", file.bytes)
  expect tab.texts(css(".pair h3, .gap > :first-child"))
    == ["Mayflies ≈ Lacewings", "Tail of Lacewings"]

  for step in ["Key", "Numbered", "Download"] { tab.click(step) }
  expect tab.downloads()[0].text() == """
    Key to drawer

    1
      Wings: present ... 2
      Wings: absent ... 4

    2 (1)
      Tail: short ... 3
      Tail: long ... Mayflies or Lacewings

    3 (2)
      Veins: few ... Ants
      Veins: many ... Lacewings

    4 (1)
      Tail: short ... Ants
      Tail: long ... Silverfish

    """

  tab.click("Identify")
  for (feature, typed, left) in [
    ("Wings", "present", "Ants Mayflies Lacewings"),
    ("Tail", "short", "Ants Lacewings"),
    ("Veins", "few", "Ants"),
  ] {
    expect tab.texts(css(".lead-in, .next-look h2")) == ["Look next at", feature]
    enter(tab, feature, typed)
    expect candidates_of(tab) == left
  }

  expect tab.texts(css(".lead-in, .next-look h2")) == ["Only one group fits", "Ants"]
}

test "a session of random steps doesn't break the page" {
  set_time_limit(120s)
  open_with().run_random_steps(100)
}

// What any window can show.

test "every screen fits a phone" {
  tab = open_tab("/")
  tab.resize(360, 740)
  for screen in ["Key", "Identify", "Matrix"] {
    tab.click(screen)
    expect not tab.overflows_horizontally(css("html"))
  }
}

// Every name and value in it ends with `words`. Its key has leads with several values, a
// measurement, a shared ending, and a route of over 20 questions.
fn wordy_matrix(words: Str) -> List<Text> {
  steps = List.filled_by(22, step => step)
  rows: List<(Text, Text, Text)> = [
    ("a {words}/b {words}", "1", "Ants"),
    ("a {words}/b {words}", "3", "Bees"),
    ("a {words}/b {words}", "3", "Wasps"),
  ]
  [
    "Group,Head {words},Span {words},{steps.map(step => "F{step} {words}").join(",")}",
    "#unit,,{words.replace(" ", "")}",
    "#ease,easy,easy,{steps.map(_ => "hard").join(",")}",
  ]
    + rows.map(((head, span, name)) => "{name} {words},{head},{span}")
    + steps.map(group => {
      cells = steps.map(step => if step == group { "x {words}" } else { "y {words}" })
      "G{group} {words},c {words},?,{cells.join(",")}"
    })
}

test "names and values of any length can be read in full, in any window" {
  set_time_limit(120s)
  tab = open_with(wordy_matrix(each("z", "with a rounded lobe ".repeat(5).trim(), "m".repeat(70))))
  for (width, height) in windows + [(780, 800)] {
    tab.resize(width, height)
    tab.click("Matrix")
    expect_readable(tab, css(".choice, #cell-name"))
    expect_within_width(tab, css(".choice, #cell-name, #cell-hint"), width)

    // The diagram may scroll sideways, but its words aren't squeezed to a letter or two a line.
    tab.click("Key")
    expect_readable(tab, css(".diagram :is(.value, .question, .ending)"))
    expect tab.bounding_boxes(css(".ending")).all(box => box.x >= 0.0 and box.width >= 45.0)
    expect not tab.overflows_horizontally(css("html"))

    tab.click("Identify")
    expect_readable(tab, css(".answer"))
    expect_within_width(tab, css(".answer, .answer b"), width)
    tab.click(css(".answer:first-child"))
    tab.click(css("#seen-0"))
    expect_readable(tab, css(".chip"))
    expect_within_width(tab, css(".chip, [role=option]"), width)
    expect not tab.overflows_horizontally(css("html, [role=option]"))
    tab.press("escape")
    tab.click("New specimen")
  }
}

// Either dialog, while a second tab makes changes.

fn saved_study(tab: BrowserTab) -> Text { tab.stored(:local, "study") else "" }

test "a dialog changes nothing unless its group or feature is as it was when it opened" {
  (name, button) = (each("Flies", "Tail"), each("Save", "Delete"))
  tab = open_with()
  tab.click("Edit {name}")
  tab.type("Name", "Mine")

  other = open_tab("/")
  match each("rename", "delete", "replace") {
    "rename" => {
      other.click("Edit {name}")
      other.type("Name", "Theirs")
      other.click("Save")
    }
    "delete" => for step in ["Edit {name}", "Delete"] { other.click(step) }
    else => for step in ["More", "Load the sample", "Replace"] { other.click(step) }
  }

  theirs = saved_study(other)
  expect tab.value("Name") == "Mine"
  tab.click(button)
  expect saved_study(tab) == theirs
  expect tab.has_text(css("dialog .alert"), "changed in another tab")
  expect not tab.has_text(css(".toasts"), "Deleted")
}

test "a dialog still works after another tab has filled in one of its cells" {
  (name, button) = (each("Flies", "Wings"), each("Save", "Delete"))
  tab = open_with()
  tab.click("Edit {name}")
  tab.type("Name", "Mine")

  other = open_tab("/")
  click_cell(other, 3, 0)
  other.click("two")
  tab.click(button)
  expect not other.is_visible("Edit {name}") and other.is_visible("Edit Mine") == (button == "Save")
  if button == "Save" { expect row_text(other, 3) == "two, one | few | ?" }
}
