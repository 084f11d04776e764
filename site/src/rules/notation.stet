// How a trait is written in a cell: "two pairs, absent" or "two pairs or absent" for several
// values, a "?" anywhere for unknown and "n/a" for not applicable. A measurement has one range
// in place of values, as in "2-6 mm".
import unicode

import ./features { Feature, Unit, is_unit_letter }
import ./matrix { is_of_kind }
import ./ranges { Range }
import ./refusal { Refusal }
import ./traits { Answer }
import ./naming

const unknown_marks: List<Text> = ["?", "unknown"]
const not_applicable_marks: List<Text> = ["n/a", "na", "not applicable", "-", "–", "—"]

// What R, Excel and Python write where there's no data.
const missing_marks: List<Text> = ["NA", "#N/A", "NaN"]

pub fn label(answer: Answer, unit: Unit? = none) -> Text {
  match answer {
    :value(value) => value
    :range(range) => if unit is some(word) { "{range.text()} {word}" } else { range.text() }
    :not_applicable => "n/a"
  }
}

pub fn write(answers: [Answer], unit: Unit? = none) -> Text {
  if answers.is_empty() { "?" } else { answers.map(answer => label(answer, unit)).join(", ") }
}

// Writes a trait for a sentence, as in "thread or beaded".
pub fn describe(answers: [Answer], unit: Unit? = none) -> Text {
  answers
    .map(answer => if answer is :not_applicable { "not applicable" } else { label(answer, unit) })
    .join(" or ")
}

// Reads a trait that's typed, in which the first letters of a value may stand for it.
pub fn read_typed_trait(text: Str, feature: Feature) -> List<Answer> fails Refusal {
  if feature.unit is some(unit) { return read_measurement(text, unit) }
  read_typed(text, feature.values)
}

// Reads a cell of a file or a paste, whose values are in full. A mark for missing data is unknown
// unless it's among the feature's `earlier_values`, from before any of the cells was read, so that
// their order doesn't matter.
pub fn read_imported(cell: Str, feature: Feature, earlier_values: [Text]) -> List<Answer>
    fails Refusal {
  claim if succeeds { is_of_kind(feature, result) }

  mark = unicode.trim(cell)
  if missing_marks.has(mark) and not earlier_values.has(mark) { return [] }
  if feature.unit is some(unit) { return read_measurement(cell, unit) }
  read(cell, feature.values)
}

// Unknown and not applicable are written as in any trait, and anything else has to be one range.
fn read_measurement(text: Str, unit: Unit) -> List<Answer> fails Refusal {
  answers = read(text, [])
  if answers is [] | [:not_applicable] { return answers }

  range = read_range(text, unit) else fail Refusal {
    reason: "“{naming.tidy(text)}” isn't a measurement in {unit}. Write it as 4.5, 2-6 or 3+, "
      + "low end first, with up to six digits before the point and three after.",
  }

  [:range(range)]
}

// Reads a range that may have the unit after it.
pub fn read_range(text: Str, unit: Unit) -> Range? {
  claim if result is some(range) { range.is_writable() }

  tidied = naming.tidy(text)
  (numbers, word) = unicode.split_suffix_where(tidied, is_unit_letter)
  if word.is_empty() or naming.is_same_name(word, unit) { ranges.read(numbers) } else { none }
}

// Reads a cell whose values are spelled out. A word that isn't among `values` is a new value.
pub fn read(text: Str, values: [Text]) -> List<Answer> {
  read_words(words_of(text, name => is_among(name, values)), values)
}

// Reads a cell in which the first letters of a value may stand for it.
fn read_typed(text: Str, values: [Text]) -> List<Answer> fails Refusal {
  words = words_of(text, name => is_among(name, values))
  read_words(words.map(word => complete(word, values)), values)
}

// Reads the list of a feature's values, in which "black or brown" and "red?" mean themselves.
pub fn read_values(text: Str) -> List<Answer> { read_words(words_of(text, _ => true), []) }

// Whether a feature could list this as a value, and a cell of it be read back as the same one.
pub fn can_be_value(name: Str) -> Bool { read_values(name) == [Answer.value(name)] }

fn is_among(word: Str, names: [Text]) -> Bool { names.any(name => naming.is_same_name(name, word)) }

// The answers come in the feature's order, so that equal traits are written alike.
fn read_words(words: [Text], values: [Text]) -> List<Answer> {
  var found = values.filter(value => is_among(value, words))
  for word in words {
    if not is_among(word, not_applicable_marks) and not is_among(word, found) { found.push(word) }
  }

  var answers = found.map(value => Answer.value(value))
  if words.any(word => is_among(word, not_applicable_marks)) { answers.push(:not_applicable) }
  answers
}

fn complete(word: Str, values: [Text]) -> Text fails Refusal {
  if is_among(word, not_applicable_marks) or is_among(word, values) { return word }

  // 1 isn't short for 12, nor 2.5 for 2.55, nor R1 for R12.
  (_, last_digits) = unicode.split_suffix_where(word, unicode.is_digit)
  if not last_digits.is_empty() { return word }

  start = unicode.fold_full(word)
  match values.filter(value => unicode.fold_full(value).starts_with(start)) {
    [] => word
    [only] => only
    several => fail Refusal {
      reason: "“{word}” could be {several.join(" or ")}. Type a little more.",
    }
  }
}

// An unknown trait has no words.
fn words_of(text: Str, is_listed: fn(Str) -> Bool) -> List<Text> {
  var words = List<Text>()
  for part in text.replace(";", ",").replace("|", ",").split(',') {
    words.extend(split_at_slashes(part, is_listed))
  }

  // "Thread, or I don't know" could be anything, so it mustn't be narrowed to "thread".
  if words.any(word => is_among(word, unknown_marks)) { return [] }

  words.filter(word => not word.is_empty())
}

// A slash separates values too, unless it's the one in "n/a".
fn split_at_slashes(text: Str, is_listed: fn(Str) -> Bool) -> List<Text> {
  var words = List<Text>()
  for part in text.split('/') {
    for at, word in alternatives(naming.tidy(part), is_listed) {
      if at == 0 and word is "a" | "A" and edit words.last() is some(last) and last is "n" | "N" {
        last = "n/a"
      } else {
        words.push(word)
      }
    }
  }

  words
}

// "Short or long" is two words and "short?" is unknown, unless the feature lists that very value.
fn alternatives(phrase: Str, is_listed: fn(Str) -> Bool) -> List<Text> {
  words = if phrase.has('?') { ["?"] } else { split_at_or(phrase) }
  if words == [phrase] or is_listed(phrase) { [phrase] } else { words }
}

fn split_at_or(phrase: Str) -> List<Text> {
  var runs: List<List<Str>> = [[]]
  for word in phrase.words() {
    if word.equals_no_case_ascii("or") { runs.push([]) } else { runs[runs.size - 1].push(word) }
  }

  runs.map(run => run.join(" "))
}
