// The Key screen's "Start with" menu.
import test_tabs { BrowserTab, css, open_tab }

import ../helpers { choose_file, click_cell, open_with, type_keys }

with test_tabs

// Opens the sample's numbered key, and chooses what it starts with.
fn sample_from(name: Str) -> BrowserTab {
  tab = open_tab("/")
  for step in ["Key", "Numbered"] { tab.click(step) }
  tab.type("Start with", name)
  tab
}

// The lines of a couplet on the screen, as in "Legs: walking ... 2".
fn couplet(tab: BrowserTab, number: Int) -> List<Text> {
  tab.texts(css("#couplet-{number} .line > :is(:first-child, :last-child)"))
    .chunks(2)
    .map(line => line.join(" ... "))
}

fn asks_about(tab: BrowserTab, number: Int, name: Str) -> Bool {
  lines = couplet(tab, number)
  not lines.is_empty() and lines.all(line => line.starts_with("{name}: "))
}

fn is_automatic(tab: BrowserTab) -> Bool { tab.value("Start with") == "" }

fn download(tab: BrowserTab, button: Str = "Download") -> Text {
  tab.click(button)
  tab.downloads().last()?.text() else panic("there's a download")
}

const waists: List<Text> = [
  "Group,Waist,Length,Eyes",
  "#unit,,mm,",
  "#ease,easy,hard,easy",
  "Midges,broad,1-2,present",
  "Ants,narrow,3-6,present",
  "Wasps,narrow,8-12,present",
  "Mantises,broad,15+,present",
]

// A choice that begins the key.

test "the sample's key starts with Legs once that's chosen, until one Undo" {
  tab = sample_from("Legs")
  expect couplet(tab, 1)
    == ["Legs: walking ... 2", "Legs: jumping ... Planthoppers", "Legs: grasping ... Mantises"]
  expect asks_about(tab, 2, "Wings")
  expect tab.count(css("li > b")) == 8 and tab.count(css(".line > strong")) == 14
  expect download(tab).lines().filter_map(line => line.strip_prefix("  ")).map(line => Text(line))
    == List.filled_by(8, at => couplet(tab, at + 1)).flat_map(lines => lines)

  tab.click("Identify")
  expect tab.texts(css(".lead-in, .next-look h2")) == ["Look next at", "Wings"]

  for step in ["Key", "Undo"] { tab.click(step) }
  expect is_automatic(tab) and asks_about(tab, 1, "Wings") and tab.is_disabled("Undo")
  expect tab.count(css("li > b")) == 9 and tab.count(css(".line > strong")) == 15
  tab.click("Redo")
  expect tab.value("Start with") == "Legs" and asks_about(tab, 1, "Legs")
  tab.type("Start with", "Automatic")
  expect is_automatic(tab) and asks_about(tab, 1, "Wings")
}

test "a group whose trait is unknown takes every lead of the chosen question" {
  tab = open_tab("/")
  tab.click("Key")
  tab.type("Start with", "Mouthparts")
  expect tab.texts(css(".diagram > .question")) == ["Mouthparts"]
  expect tab.texts(css("#key-totals"))[0].starts_with("11 questions, and at most 6 on any route.")
  tab.type("Follow a group", "Biting midges")
  expect tab.texts(css(".diagram > ul > .lit > .lead")) == ["chewing", "piercing", "reduced"]

  tab.click("Numbered")
  lines = couplet(tab, 1).map(line => line.cut_text(" ... "))
  expect lines.map(line => Text(line.0))
    == ["Mouthparts: chewing", "Mouthparts: piercing", "Mouthparts: reduced"]
  expect couplet(tab, lines[1].1?.to_int() else panic("it leads to a couplet"))
    == ["Wings: two pairs ... Planthoppers", "Wings: one pair ... Biting midges"]
}

test "a chosen measurement has its best cut" {
  tab = open_tab("/")
  choose_file(tab, "waists.csv", waists.join("\n").bytes)
  for step in ["Key", "Numbered"] { tab.click(step) }
  expect tab.texts(css(".start option")) == ["Automatic", "Waist", "Length", "Eyes"]
  expect is_automatic(tab) and asks_about(tab, 1, "Waist")

  tab.type("Start with", "Length")
  expect couplet(tab, 1) == ["Length: under 7 mm ... 2", "Length: at least 7 mm ... 3"]
  expect couplet(tab, 2) == ["Waist: broad ... Midges", "Waist: narrow ... Ants"]
  expect couplet(tab, 3) == ["Waist: broad ... Mantises", "Waist: narrow ... Wasps"]
}

// All that shows on the screens that aren't the key's.
fn other_screens(tab: BrowserTab) -> List<Text> {
  var shown = List<Text>()
  for screen in ["Matrix", "Identify"] {
    tab.click(screen)
    shown.extend(tab.texts(css("main")))
  }

  shown
}

test "the choice leaves the grid, the pairs and Identify as they were" {
  tab = open_tab("/")
  before = other_screens(tab)
  tab.click("Key")
  tab.type("Start with", each("Legs", "Mouthparts", "Wing veins"))
  expect not is_automatic(tab) and other_screens(tab) == before
}

// A choice that can't.

const eyes_message = "The key can't begin with “Eyes”, since it tells no two groups apart, "
  + "and is worth nothing as a question. This is the Automatic key."

test "a choice that's worth nothing waits, with a message, until an edit makes it worth asking" {
  tab = open_with(waists)
  for step in ["Key", "Numbered"] { tab.click(step) }
  automatic = download(tab)
  tab.type("Start with", "Eyes")
  expect tab.value("Start with") == "Eyes" and asks_about(tab, 1, "Waist")
  expect tab.texts(css(".alert")) == [eyes_message] and download(tab) == automatic

  tab.click("Matrix")
  click_cell(tab, 0, 2)
  type_keys(tab, "absent")
  tab.press("enter")
  tab.click("Key")
  expect tab.count(css(".alert")) == 0
  expect couplet(tab, 1) == ["Eyes: present ... 2", "Eyes: absent ... Midges"]
  expect asks_about(tab, 2, "Waist")
}

test "neither the menu nor its message is printed" {
  set_time_limit(60s)
  tab = open_with(waists)
  for step in ["Key", each("Diagram", "Numbered")] { tab.click(step) }
  tab.type("Start with", "Eyes")
  expect tab.is_visible(eyes_message) and tab.is_visible("Start with")
  tab.set_printing(true)
  expect not tab.is_visible(eyes_message) and not tab.is_visible("Start with")
}

test "a chosen feature that has 13 values is still left out" {
  tab = open_with(
    ["Group,Code,Waist"]
      + List.filled_by(13, at => "G{at + 1},c{at + 1},{if at == 0 { "narrow" } else { "broad" }}")
  )
  tab.click("Key")
  tab.type("Start with", "Code")
  expect tab.texts(css(".question")) == ["Waist"]
  expect tab.texts(css(".alert")) == [
    "The key can't begin with “Code”, since it has more than 12 values. This is the Automatic key.",
    "Left out for having more than 12 values: “Code”.",
  ]
}

test "a chosen dependent isn't asked about before its parent, and comes first once it has none" {
  tab = sample_from("Automatic")
  automatic = download(tab)
  tab.type("Start with", "Forewing")
  expect download(tab) == automatic
  expect tab.texts(css(".alert")) == [
    "The key can't begin with “Forewing”, since it depends on “Wings”, "
      + "which has to be asked about before it. This is the Automatic key.",
  ]

  for step in ["Matrix", "Edit Wings", "Delete", "Key"] { tab.click(step) }
  expect asks_about(tab, 1, "Forewing") and tab.count(css(".alert")) == 0
}

test "with nothing to ask, the choice can still be seen and taken back" {
  tab = open_with(["Group,Eyes", "Ants,present", "Flies,?"])
  tab.click("Key")
  tab.type("Start with", "Eyes")
  expect tab.texts(css(".alert")) == [eyes_message] and tab.count(css(".empty")) == 1
  tab.type("Start with", "Automatic")
  expect tab.count(css(".alert")) == 0
}

// How long a choice lasts.

test "the choice outlasts a reload and a new name, and goes with its feature" {
  tab = sample_from("Tail")
  tab.reload()
  for step in ["Key", "Numbered"] { tab.click(step) }
  expect tab.value("Start with") == "Tail" and asks_about(tab, 1, "Tail")

  for step in ["Matrix", "Edit Tail"] { tab.click(step) }
  tab.type("Name", "Cerci")
  for step in ["Save", "Key"] { tab.click(step) }
  expect tab.value("Start with") == "Cerci" and asks_about(tab, 1, "Cerci")

  for step in ["Matrix", "Edit Cerci", "Delete", "Key"] { tab.click(step) }
  expect is_automatic(tab) and asks_about(tab, 1, "Wings") and tab.count(css(".alert")) == 0
  tab.click("Undo")
  expect tab.value("Start with") == "Cerci" and asks_about(tab, 1, "Cerci")

  for step in ["Matrix", "Edit Cerci", "Delete", "Add feature"] { tab.click(step) }
  tab.type("Name", "Eyes")
  for step in ["Save", "Key"] { tab.click(step) }
  expect is_automatic(tab) and tab.texts(css(".start option")).last() == "Eyes"
}

test "a CSV file doesn't have the choice, and opens with Automatic" {
  tab = sample_from("Automatic")
  automatic = download(tab, "Download CSV")
  tab.type("Start with", "Legs")
  expect asks_about(tab, 1, "Legs") and download(tab, "Download CSV") == automatic
  choose_file(tab, "again.csv", automatic.bytes)
  expect is_automatic(tab) and asks_about(tab, 1, "Wings")
}

test "the sample and a blank matrix open with Automatic too" {
  tab = sample_from("Legs")
  for step in ["More", each("Load the sample", "Start a blank matrix")] { tab.click(step) }
  expect is_automatic(tab)
  tab.click("Undo")
  expect tab.value("Start with") == "Legs"
}

test "the menu and the key follow what another tab does to the choice and its feature" {
  (tab, other) = (sample_from("Legs"), open_tab("/"))
  other.click("Key")
  other.type("Start with", "Tail")
  expect tab.value("Start with") == "Tail" and asks_about(tab, 1, "Tail")

  for step in ["Matrix", "Edit Tail"] { other.click(step) }
  other.type("Name", "Cerci")
  other.click("Save")
  expect tab.value("Start with") == "Cerci" and asks_about(tab, 1, "Cerci")

  other.click("Edit Cerci")
  tab.type("Start with", "Legs")
  other.click("Delete")
  expect tab.value("Start with") == "Legs" and not tab.texts(css(".start option")).has("Cerci")
}
