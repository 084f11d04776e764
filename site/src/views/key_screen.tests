import test_tabs { BrowserTab, css, open_blank_tab, open_tab }

import ../helpers {
  choose_file, click_cell, expect_readable, expect_within_width, long_pronotums, open_with,
  type_keys, windows,
}
import ../rules/helpers as matrices { four_lengths, random_survey }
import ../rules/spreadsheet

with test_tabs

test "the diagram asks the easy question first, and veins only under wings" {
  tab = open_with()
  tab.click("Key")
  expect tab.texts(css(".question > :first-child, .lead, .ending")) == [
    "Wings",
    "two", "Tail", "short", "Veins", "few", "Ants", "n/a", "Beetles", "long", "Mayflies",
    "one", "Flies or Midges",
    "none", "Tail", "short", "Ants", "spiny", "Fleas",
  ]
  expect tab.texts(css("#key-totals"))
    == ["4 questions, and at most 3 on any route. 1 of the 6 endings names more than one group."]
}

test "following a group lights each route that it could take" {
  tab = open_with()
  tab.click("Key")
  expect tab.count(css(".lit.ending")) == 0
  tab.type("Follow a group", "Ants")
  expect tab.texts(css(".lit > .lead")) == ["two", "short", "few", "none", "short"]
  expect tab.texts(css(".lit.ending")) == ["Ants", "Ants"]
}

test "the key follows a change to the grid" {
  tab = open_with()
  click_cell(tab, 3, 2)
  tab.click("long")
  tab.click("Key")
  expect tab.count(css(".ending.shared")) == 0
  tab.click("Undo")
  expect tab.texts(css(".ending.shared")) == ["Flies or Midges"]
}

test "with nothing to ask, the key says so" {
  tab = open_with(["Group,Tail", "Ants,short", "Flies,?"])
  tab.click("Key")
  expect tab.texts(css(".alert, .empty"))
    == ["There's nothing to ask yet. The key begins once two groups differ in a feature."]
}

test "the numbered key has the same routes, and can be followed and downloaded" {
  tab = open_with()
  tab.click("Key")
  tab.click("Numbered")
  expect tab.texts(css("li > b")) == ["1", "2 (1)", "3 (2)", "4 (1)"]
  expect tab.texts(css("#couplet-1 .line > :first-child"))
    == ["Wings: two", "Wings: one", "Wings: none"]
  expect tab.texts(css(".line > :last-child"))
    == ["2", "Flies or Midges", "4", "3", "Mayflies", "Ants", "Beetles", "Ants", "Fleas"]
  tab.click("Go to couplet 4")
  expect tab.is_focused(css("#couplet-4"))

  tab.click("Download")
  expect tab.downloads()[0].text() == """
    Key to Untitled matrix

    1
      Wings: two ... 2
      Wings: one ... Flies or Midges
      Wings: none ... 4

    2 (1)
      Tail: short ... 3
      Tail: long ... Mayflies

    3 (2)
      Veins: few ... Ants
      Veins: not applicable ... Beetles

    4 (1)
      Tail: short ... Ants
      Tail: spiny ... Fleas

    """
}

test "a key that would be too long is cut short, and says so" {
  set_time_limit(60s)

  // Each feature separates one pair and is unknown for the rest, so each doubles the key.
  var lines: List<Text> = ["Group," + List.filled_by(11, n => "F{n}").join(",")]
  for n in 0..11 {
    for side in ["x", "y"] { lines.push("{side}{n}{",".repeat(n + 1)}{side}") }
  }

  tab = open_with(lines)
  tab.click("Key")
  expect tab.has_text(css(".alert"), "some branches were cut short")
  expect tab.has_text(css(".ending"), "(cut short)")
}

// The tests of couplets.stet follow the text, so this carries their findings over to the screen.
test "a survey's numbered key reads the same on the screen as in its download" {
  set_time_limit(120s)
  tab = open_with(spreadsheet.write(random_survey(4, 60)).lines().map(line => Text(line)))
  tab.click("Key")
  tab.click("Numbered")
  tab.click("Download")
  text = tab.downloads()[0].text()
  pieces = text.lines()[1..]
    .filter(line => not line.is_empty())
    .flat_map(line => line.trim().split_text(" ... ").map(piece => Text(piece)))
  expect text.contains(" (cut short)")
  expect tab.texts(css("li > b, .line > :first-child, .line > :last-child")) == pieces
}

// Each of 13 groups has a length of its own, and the first six have short tails.
const thirteen_lengths: List<Text> = ["Group,Length,Tail"]
  + List.filled_by(13, at => "G{at + 1},{at + 1},{if at < 6 { "short" } else { "long" }}")

test "the key leaves out a feature with 13 values, and asks about it once it has 12" {
  tab = open_with(thirteen_lengths)
  tab.click("Key")
  expect tab.texts(css(".question > :first-child, .lead, .ending")) == [
    "Tail",
    "short",
    "G1 or G2 or G3 or G4 or G5 or G6",
    "long",
    "G7 or G8 or G9 or G10 or G11 or G12 or G13",
  ]
  expect not tab.has_text(css(".panel"), "cut short")
  expect tab.texts(css(".alert")) == ["Left out for having more than 12 values: “Length”."]

  for step in ["Matrix", "Edit Length", "Remove value 13", "Save", "Key"] { tab.click(step) }
  expect tab.texts(css(".diagram > .question")) == ["Length"]
  expect tab.count(css(".alert")) == 0
}

test "the downloaded key and the printed one say what's left out" {
  set_time_limit(60s)
  tab = open_with(thirteen_lengths)
  for step in ["Key", "Numbered", "Download"] { tab.click(step) }
  expect tab.downloads()[0].text() == """
    Key to Untitled matrix

    Left out for having more than 12 values: “Length”.

    1
      Tail: short ... G1 or G2 or G3 or G4 or G5 or G6
      Tail: long ... G7 or G8 or G9 or G10 or G11 or G12 or G13

    """

  tab.set_printing(true)
  expect tab.is_visible("Left out for having more than 12 values: “Length”.")
  expect not tab.is_visible("Download")
}

test "the pairs and Identify still use a feature that the key leaves out" {
  tab = open_with(thirteen_lengths)
  expect tab.is_visible("Every group can be told from every other.")
  tab.click("Identify")
  tab.type("Length", "7")
  tab.press("enter")
  expect tab.texts(css(".gem b")) == ["G7"]
}

test "the key leaves out what depends on such a feature, even if nothing is left" {
  tab = open_with(thirteen_lengths)
  tab.click("Edit Tail")
  tab.type("Depends on", "Length")
  tab.click("Save")
  tab.click("Key")
  expect tab.count(css(".question")) == 0
  expect tab.texts(css(".alert, .empty")) == [
    "Left out for having more than 12 values: “Length”.",
    "Left out for depending on a feature that's left out: “Tail” (on “Length”).",
    "There's nothing to ask yet. The key begins once two groups differ in a feature that isn't left out.",
  ]
}

test "a measurement is cut twice, in the diagram and in the download" {
  tab = open_with(four_lengths)
  tab.click("Key")
  expect tab.texts(css(".question > :first-child, .lead, .ending")) == [
    "Length", "under 13.5 mm",
    "Length", "under 3.75 mm", "Midges or Ants", "at least 3.75 mm", "Ants or Bees",
    "at least 13.5 mm", "Mantises",
  ]

  tab.type("Follow a group", "Ants")
  expect tab.texts(css(".lit > .lead")) == ["under 13.5 mm", "under 3.75 mm", "at least 3.75 mm"]
  tab.type("Follow a group", "Mantises")
  expect tab.texts(css(".lit > .lead, .lit.ending")) == ["at least 13.5 mm", "Mantises"]

  for step in ["Numbered", "Download"] { tab.click(step) }
  expect tab.downloads()[0].text() == """
    Key to Untitled matrix

    1
      Length: under 13.5 mm ... 2
      Length: at least 13.5 mm ... Mantises

    2 (1)
      Length: under 3.75 mm ... Midges or Ants
      Length: at least 3.75 mm ... Ants or Bees

    """
}

test "not applicable has its own lead, beside “any” or beside a cut" {
  tab = open_with(["Group,Sting", "#unit,mm", "Wasps,1-2", "Bees,1.5-3", "Flies,n/a", "Ants,?"])
  for step in ["Key", "Numbered"] { tab.click(step) }
  expect tab.texts(css(".line > :first-child, .line > :last-child"))
    == ["Sting: any", "Wasps or Bees or Ants", "Sting: not applicable", "Flies or Ants"]

  tab.click("Matrix")
  click_cell(tab, 1, 0)
  type_keys(tab, "4")
  tab.press("enter")
  tab.click("Key")
  expect tab.texts(css(".line > :first-child, .line > :last-child")) == [
    "Sting: under 3 mm", "Wasps or Ants",
    "Sting: at least 3 mm", "Bees or Ants",
    "Sting: not applicable", "Flies or Ants",
  ]
}

// Opens the sample's numbered key, and chooses what it starts with.
fn sample_from(name: Str) -> BrowserTab {
  tab = open_tab("/")
  for step in ["Key", "Numbered"] { tab.click(step) }
  tab.type("Start with", name)
  tab
}

// The lines of a couplet on the screen, as in "Legs: walking ... 2".
fn couplet(tab: BrowserTab, number: Int) -> List<Text> {
  tab.texts(css("#couplet-{number} .line > :is(:first-child, :last-child)"))
    .chunks(2)
    .map(line => line.join(" ... "))
}

fn asks_about(tab: BrowserTab, number: Int, name: Str) -> Bool {
  lines = couplet(tab, number)
  not lines.is_empty() and lines.all(line => line.starts_with("{name}: "))
}

fn is_automatic(tab: BrowserTab) -> Bool { tab.value("Start with") == "" }

fn download(tab: BrowserTab, button: Str = "Download") -> Text {
  tab.click(button)
  tab.downloads().last()?.text() else panic("there's a download")
}

test "the sample's key starts with Legs once that's chosen, until one Undo" {
  tab = sample_from("Legs")
  expect couplet(tab, 1)
    == ["Legs: walking ... 2", "Legs: jumping ... Planthoppers", "Legs: grasping ... Mantises"]
  expect asks_about(tab, 2, "Wings")
  expect tab.count(css("li > b")) == 8 and tab.count(css(".line > strong")) == 14
  expect download(tab).lines().filter_map(line => line.strip_prefix("  ")).map(line => Text(line))
    == List.filled_by(8, at => couplet(tab, at + 1)).flat_map(lines => lines)

  tab.click("Identify")
  expect tab.texts(css(".lead-in, .next-look h2")) == ["Look next at", "Wings"]

  for step in ["Key", "Undo"] { tab.click(step) }
  expect is_automatic(tab) and asks_about(tab, 1, "Wings") and tab.is_disabled("Undo")
  expect tab.count(css("li > b")) == 9 and tab.count(css(".line > strong")) == 15
  tab.click("Redo")
  expect tab.value("Start with") == "Legs" and asks_about(tab, 1, "Legs")
  tab.type("Start with", "Automatic")
  expect is_automatic(tab) and asks_about(tab, 1, "Wings")
}

test "a group whose trait is unknown takes every lead of the chosen question" {
  tab = open_tab("/")
  tab.click("Key")
  tab.type("Start with", "Mouthparts")
  expect tab.texts(css(".diagram > .question")) == ["Mouthparts"]
  expect tab.texts(css("#key-totals"))[0].starts_with("11 questions, and at most 6 on any route.")
  tab.type("Follow a group", "Biting midges")
  expect tab.texts(css(".diagram > ul > .lit > .lead")) == ["chewing", "piercing", "reduced"]

  tab.click("Numbered")
  lines = couplet(tab, 1).map(line => line.cut_text(" ... "))
  expect lines.map(line => Text(line.0))
    == ["Mouthparts: chewing", "Mouthparts: piercing", "Mouthparts: reduced"]
  expect couplet(tab, lines[1].1?.to_int() else panic("it leads to a couplet"))
    == ["Wings: two pairs ... Planthoppers", "Wings: one pair ... Biting midges"]
}

const waists: List<Text> = [
  "Group,Waist,Length,Eyes",
  "#unit,,mm,",
  "#ease,easy,hard,easy",
  "Midges,broad,1-2,present",
  "Ants,narrow,3-6,present",
  "Wasps,narrow,8-12,present",
  "Mantises,broad,15+,present",
]

test "a chosen measurement has its best cut" {
  tab = open_tab("/")
  choose_file(tab, "waists.csv", waists.join("\n").bytes)
  for step in ["Key", "Numbered"] { tab.click(step) }
  expect tab.texts(css(".start option")) == ["Automatic", "Waist", "Length", "Eyes"]
  expect is_automatic(tab) and asks_about(tab, 1, "Waist")

  tab.type("Start with", "Length")
  expect couplet(tab, 1) == ["Length: under 7 mm ... 2", "Length: at least 7 mm ... 3"]
  expect couplet(tab, 2) == ["Waist: broad ... Midges", "Waist: narrow ... Ants"]
  expect couplet(tab, 3) == ["Waist: broad ... Mantises", "Waist: narrow ... Wasps"]
}

test "the choice outlasts a reload and a new name, and goes with its feature" {
  tab = sample_from("Tail")
  tab.reload()
  for step in ["Key", "Numbered"] { tab.click(step) }
  expect tab.value("Start with") == "Tail" and asks_about(tab, 1, "Tail")

  for step in ["Matrix", "Edit Tail"] { tab.click(step) }
  tab.type("Name", "Cerci")
  for step in ["Save", "Key"] { tab.click(step) }
  expect tab.value("Start with") == "Cerci" and asks_about(tab, 1, "Cerci")

  for step in ["Matrix", "Edit Cerci", "Delete", "Key"] { tab.click(step) }
  expect is_automatic(tab) and asks_about(tab, 1, "Wings") and tab.count(css(".alert")) == 0
  tab.click("Undo")
  expect tab.value("Start with") == "Cerci" and asks_about(tab, 1, "Cerci")

  for step in ["Matrix", "Edit Cerci", "Delete", "Add feature"] { tab.click(step) }
  tab.type("Name", "Eyes")
  for step in ["Save", "Key"] { tab.click(step) }
  expect is_automatic(tab) and tab.texts(css(".start option")).last() == "Eyes"
}

test "a CSV file doesn't have the choice, and opens with Automatic" {
  tab = sample_from("Automatic")
  automatic = download(tab, "Download CSV")
  tab.type("Start with", "Legs")
  expect asks_about(tab, 1, "Legs") and download(tab, "Download CSV") == automatic
  choose_file(tab, "again.csv", automatic.bytes)
  expect is_automatic(tab) and asks_about(tab, 1, "Wings")
}

test "the sample and a blank matrix open with Automatic too" {
  tab = sample_from("Legs")
  for step in ["More", each("Load the sample", "Start a blank matrix")] { tab.click(step) }
  expect is_automatic(tab)
  tab.click("Undo")
  expect tab.value("Start with") == "Legs"
}

test "a study that was saved before there was a choice opens with Automatic" {
  saved = `{"title":"Old","matrix":{"features":[{"id":0,"name":"Tail","values":[],"ease":"easy"}],`
    + `"groups":[]},"specimen":{"traits":[]},"hidden":[]}`
  tab = open_blank_tab()
  tab.store(:local, "study", saved)
  tab.visit("/")
  tab.click("Key")
  expect tab.texts(css(".start option")) == ["Automatic", "Tail"] and is_automatic(tab)
}

test "the menu and the key follow what another tab does to the choice and its feature" {
  (tab, other) = (sample_from("Legs"), open_tab("/"))
  other.click("Key")
  other.type("Start with", "Tail")
  expect tab.value("Start with") == "Tail" and asks_about(tab, 1, "Tail")

  for step in ["Matrix", "Edit Tail"] { other.click(step) }
  other.type("Name", "Cerci")
  other.click("Save")
  expect tab.value("Start with") == "Cerci" and asks_about(tab, 1, "Cerci")

  other.click("Edit Cerci")
  tab.type("Start with", "Legs")
  other.click("Delete")
  expect tab.value("Start with") == "Legs" and not tab.texts(css(".start option")).has("Cerci")
}

// All that shows on the screens that aren't the key's.
fn other_screens(tab: BrowserTab) -> List<Text> {
  var shown = List<Text>()
  for screen in ["Matrix", "Identify"] {
    tab.click(screen)
    shown.extend(tab.texts(css("main")))
  }

  shown
}

test "the choice leaves the grid, the pairs and Identify as they were" {
  tab = open_tab("/")
  before = other_screens(tab)
  tab.click("Key")
  tab.type("Start with", each("Legs", "Mouthparts", "Wing veins"))
  expect not is_automatic(tab) and other_screens(tab) == before
}

const eyes_message = "The key can't begin with “Eyes”, since it tells no two groups apart, "
  + "and is worth nothing as a question. This is the Automatic key."

test "a choice that's worth nothing waits, with a message, until an edit makes it worth asking" {
  tab = open_with(waists)
  for step in ["Key", "Numbered"] { tab.click(step) }
  automatic = download(tab)
  tab.type("Start with", "Eyes")
  expect tab.value("Start with") == "Eyes" and asks_about(tab, 1, "Waist")
  expect tab.texts(css(".alert")) == [eyes_message] and download(tab) == automatic

  tab.click("Matrix")
  click_cell(tab, 0, 2)
  type_keys(tab, "absent")
  tab.press("enter")
  tab.click("Key")
  expect tab.count(css(".alert")) == 0
  expect couplet(tab, 1) == ["Eyes: present ... 2", "Eyes: absent ... Midges"]
  expect asks_about(tab, 2, "Waist")
}

test "neither the menu nor its message is printed" {
  set_time_limit(60s)
  tab = open_with(waists)
  for step in ["Key", each("Diagram", "Numbered")] { tab.click(step) }
  tab.type("Start with", "Eyes")
  expect tab.is_visible(eyes_message) and tab.is_visible("Start with")
  tab.set_printing(true)
  expect not tab.is_visible(eyes_message) and not tab.is_visible("Start with")
}

test "a chosen feature that has 13 values is still left out" {
  tab = open_with(
    ["Group,Code,Waist"]
      + List.filled_by(13, at => "G{at + 1},c{at + 1},{if at == 0 { "narrow" } else { "broad" }}")
  )
  tab.click("Key")
  tab.type("Start with", "Code")
  expect tab.texts(css(".question")) == ["Waist"]
  expect tab.texts(css(".alert")) == [
    "The key can't begin with “Code”, since it has more than 12 values. This is the Automatic key.",
    "Left out for having more than 12 values: “Code”.",
  ]
}

test "a chosen dependent isn't asked about before its parent, and comes first once it has none" {
  tab = sample_from("Automatic")
  automatic = download(tab)
  tab.type("Start with", "Forewing")
  expect download(tab) == automatic
  expect tab.texts(css(".alert")) == [
    "The key can't begin with “Forewing”, since it depends on “Wings”, "
      + "which has to be asked about before it. This is the Automatic key.",
  ]

  for step in ["Matrix", "Edit Wings", "Delete", "Key"] { tab.click(step) }
  expect asks_about(tab, 1, "Forewing") and tab.count(css(".alert")) == 0
}

test "with nothing to ask, the choice can still be seen and taken back" {
  tab = open_with(["Group,Eyes", "Ants,present", "Flies,?"])
  tab.click("Key")
  tab.type("Start with", "Eyes")
  expect tab.texts(css(".alert")) == [eyes_message] and tab.count(css(".empty")) == 1
  tab.type("Start with", "Automatic")
  expect tab.count(css(".alert")) == 0
}

const diagram_words = ".diagram :is(.value, .question, .ending)"

test "a long value doesn't cover the group or the question that it leads to" {
  (width, height) = windows[each(0, 1)]
  tab = open_with(long_pronotums)
  tab.resize(width, height)
  tab.click("Key")
  expect tab.texts(css(".question > :first-child, .ending"))
    == ["Pronotum", "Cockroaches", "Wings", "Bees", "Flies", "Mantises"]
  expect_readable(tab, css(diagram_words))
  expect_within_width(tab, css(diagram_words), width)
}
