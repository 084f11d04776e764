import random

import ./notation { write }

const antennae: List<Text> = ["thread", "beaded", "bristle", "thread with hairs"]

fn typed(text: Str) -> Text { write(abbreviated(text, antennae)) }

test "several values can be separated in any of the usual ways" {
  text = each("beaded, thread", "Thread/BEADED", " thread ; beaded ;", "thread|beaded|thread")
  expect in_full(text, antennae) == [Answer.value("thread"), Answer.value("beaded")]
}

test "a blank or a question mark is unknown, even beside a value" {
  expect in_full(each("", "  ", "?", "Unknown", "thread, ?", ","), antennae).is_empty()
}

test "a dash or n/a is not applicable" {
  expect in_full(each("-", "—", "n/a", "N/A", "NA"), antennae) == [Answer.not_applicable]
  expect typed("n/a/be") == "beaded, n/a"
}

test "first letters stand for a value when they're typed, but not when they're pasted" {
  expect typed("br/be") == "beaded, bristle"
  expect typed("thread") == "thread"
  expect typed("b") fails Refusal { reason: "“b” could be beaded or bristle. Type a little more." }
  expect in_full("br", antennae) == [Answer.value("br")]
}

expect write(abbreviated("1", ["12"])) == "1"
expect write(abbreviated("na", ["narrow"])) == "n/a"
expect typed("comb   like, Comb like") == "comb like"
expect typed(each("b?", "b, ?", "b or ?")) == "?"
expect write(abbreviated("or", ["orange"])) == "?"
expect write(abbreviated("bl or r", ["black or brown", "red?"])) == "black or brown, red?"
expect can_be_value(each("two pairs", "black or brown", "red?"))
expect not can_be_value(each("", "?", "n/a", "a/b", "a,b", " a"))

test "whatever is read can be written and read again" (text: Text) {
  answers = in_full(text, antennae)
  expect in_full(write(answers), antennae) == answers
}

const plain_values: List<Text> = ["short", "very long", "orange", "minor", "either-or"]
const worded_values: List<Text> = ["black or brown", "red?", "?pale", "dull? or not"]
const listed: List<Text> = plain_values + worded_values

// What a curator might write for one answer, and the answer that they mean.
const plain_spellings: List<(Text, Answer)> = plain_values.map(
  value => (value, Answer.value(value))
)
  + [
    ("SHORT", :value("short")),
    ("Not visible", :value("Not visible")),
    ("4-5", :value("4-5")),
    ("n/a", :not_applicable),
    ("N / A", :not_applicable),
    ("-", :not_applicable),
    ("not applicable", :not_applicable),
  ]

const commas: List<Text> = [",", ", ", " ; ", "|", "/"]
const ors: List<Text> = [" or ", " OR ", "  Or\u{a0}", ", or ", " or or "]

// Returns a trait of up to four answers, as it's written and as it's meant.
fn random_trait(seed: u64, spellings: [(Text, Answer)], joints: [Text]) -> (Text, List<Answer>) {
  var rng = random.new(seed), text = "", meant = List<Answer>()
  for at in 0..1 + rng.below(4) {
    (words, answer) = spellings[rng.below(spellings.size)]
    if at > 0 { text.add(joints[rng.below(joints.size)]) }
    text.add(words)
    if not meant.has(answer) { meant.push(answer) }
  }

  (text, meant)
}

fn expect_reading(text: Str, meant: [Answer]) {
  for answers in [in_full(text, listed), abbreviated(text, listed)] {
    expect answers.size == meant.size and meant.all(answer => answers.has(answer))
  }
}

test "a trait has just the answers that were written, however they're joined" (seed: u64) {
  (text, meant) = random_trait(seed, plain_spellings, commas + ors)
  expect_reading(text, meant)
}

test "a question mark at any place in a trait makes it unknown" (seed: u64) {
  (text, _) = random_trait(seed, plain_spellings, commas + ors)
  for at in 0..=text.size {
    before = text.first_bytes(at)
    expect_reading("{before}?{text.strip_prefix(before) else panic("it begins so")}", [])
  }
}

test "a listed value means itself between commas, whatever its words" (seed: u64) {
  worded = worded_values.flat_map(value => [
    (value, Answer.value(value)),
    (value.upper_ascii(), Answer.value(value)),
  ])
  (text, meant) = random_trait(seed, plain_spellings + worded, commas)
  expect_reading(text, meant)
  expect_reading(
    "short or minor, {text}",
    Set.of(meant + [:value("short"), :value("minor")]).keys(),
  )
  expect_reading("{text}, short?", [])
}

const digits: List<Text> = ["2", "5", "٢"]

// There are few characters to draw from, so one word often begins another, or is inside it.
fn random_word(edit rng: random.Rng, longest: Size) -> Text {
  characters = digits + [".", "r", "é"]
  List.filled_by(1 + rng.below(longest), _ => characters[rng.below(characters.size)]).join("")
}

test "typing gives only a value that's typed in full, or begun and not up to a digit" (seed: u64) {
  var rng = random.new(seed)
  values = Set.of(List.filled_by(12, _ => random_word(edit rng, 4))).keys()
  for word in List.filled_by(10, _ => random_word(edit rng, 3)) {
    is_whole = values.has(word) or digits.any(digit => word.ends_with(digit))
    begun = values.filter(value => value.starts_with(word))
    meant = if is_whole or begun.is_empty() { [word].list() } else { begun }
    for (text, others) in [(word, ""), ("n/a or {word}", ", n/a")] {
      if meant is [only] {
        expect write(abbreviated(text, values)) == "{only}{others}"
      } else {
        expect abbreviated(text, values) fails Refusal { .. }
      }
    }
  }
}
