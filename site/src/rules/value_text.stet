// The answers that some text names, given a feature's values. The text is split into words, such as
// "two pairs" and "absent", and each word is then a listed value, a new one or "not applicable".
// notation.stet chooses among these by where the text came from.
import unicode

import ./naming { is_same_name, tidy }
import ./refusal { Refusal }
import ./traits { Answer }

const unknown_marks: List<Text> = ["?", "unknown"]
const not_applicable_marks: List<Text> = ["n/a", "na", "not applicable", "-", "–", "—"]

// Each word is a whole value, so "lo" is a new one even if `values` has "long".
pub fn in_full(text: Str, values: [Text]) -> List<Answer> {
  answers_named(words_of(text, name => is_among(name, values)), values)
}

// A word may be a value's first letters, and is refused if it begins several.
pub fn abbreviated(text: Str, values: [Text]) -> List<Answer> fails Refusal {
  words = words_of(text, name => is_among(name, values))
  answers_named(words.map(word => complete(word, values)), values)
}

// The text is a feature's own list of values, so "black or brown" and "red?" mean themselves.
pub fn declared(text: Str) -> List<Answer> { answers_named(words_of(text, _ => true), []) }

// Whether a feature could list this as a value, and a cell of it be read back as the same one.
pub fn can_be_value(name: Str) -> Bool { declared(name) == [Answer.value(name)] }

// The answers come in the feature's order, so that equal traits are written alike.
fn answers_named(words: [Text], values: [Text]) -> List<Answer> {
  var found = values.filter(value => is_among(value, words))
  for word in words {
    if not is_among(word, not_applicable_marks) and not is_among(word, found) { found.push(word) }
  }

  var answers = found.map(value => Answer.value(value))
  if words.any(word => is_among(word, not_applicable_marks)) { answers.push(:not_applicable) }
  answers
}

fn complete(word: Str, values: [Text]) -> Text fails Refusal {
  if is_among(word, not_applicable_marks) or is_among(word, values) { return word }

  // 1 isn't short for 12, nor 2.5 for 2.55, nor R1 for R12.
  (_, last_digits) = unicode.split_suffix_where(word, unicode.is_digit)
  if not last_digits.is_empty() { return word }

  start = unicode.fold_full(word)
  match values.filter(value => unicode.fold_full(value).starts_with(start)) {
    [] => word
    [only] => only
    several => fail Refusal {
      reason: "“{word}” could be {several.join(" or ")}. Type a little more.",
    }
  }
}

// An unknown trait has no words.
fn words_of(text: Str, is_listed: fn(Str) -> Bool) -> List<Text> {
  var words = List<Text>()
  for part in text.replace(";", ",").replace("|", ",").split(',') {
    words.extend(split_at_slashes(part, is_listed))
  }

  // "Thread, or I don't know" could be anything, so it mustn't be narrowed to "thread".
  if words.any(word => is_among(word, unknown_marks)) { return [] }

  words.filter(word => not word.is_empty())
}

// A slash separates values too, unless it's the one in "n/a".
fn split_at_slashes(text: Str, is_listed: fn(Str) -> Bool) -> List<Text> {
  var words = List<Text>()
  for part in text.split('/') {
    for at, word in alternatives(tidy(part), is_listed) {
      if at == 0 and word is "a" | "A" and edit words.last() is some(last) and last is "n" | "N" {
        last = "n/a"
      } else {
        words.push(word)
      }
    }
  }

  words
}

// "Short or long" is two words and "short?" is unknown, unless the feature lists that very value.
fn alternatives(phrase: Str, is_listed: fn(Str) -> Bool) -> List<Text> {
  words = if phrase.has('?') { ["?"] } else { split_at_or(phrase) }
  if words == [phrase] or is_listed(phrase) { [phrase] } else { words }
}

fn split_at_or(phrase: Str) -> List<Text> {
  var runs: List<List<Str>> = [[]]
  for word in phrase.words() {
    if word.equals_no_case_ascii("or") { runs.push([]) } else { runs[runs.size - 1].push(word) }
  }

  runs.map(run => run.join(" "))
}

fn is_among(word: Str, names: [Text]) -> Bool { names.any(name => is_same_name(name, word)) }
