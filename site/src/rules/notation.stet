// How a trait is written in a cell: "two pairs, absent" or "two pairs or absent" for several
// values, a "?" anywhere for unknown and "n/a" for not applicable. A measurement has one range
// in place of values, as in "2-6 mm".
//
// A trait is read by `read_typed` if a person typed it, and by `read_imported` if it came in a file
// or a paste.
import unicode

import ./features { Feature, Unit, is_unit_letter }
import ./matrix { is_of_kind }
import ./naming
import ./ranges { Range }
import ./refusal { Refusal }
import ./traits { Answer }
import ./value_text

// What R, Excel and Python write where there's no data.
const missing_marks: List<Text> = ["NA", "#N/A", "NaN"]

pub fn label(answer: Answer, unit: Unit? = none) -> Text {
  match answer {
    :value(value) => value
    :range(range) => if unit is some(word) { "{range.text()} {word}" } else { range.text() }
    :not_applicable => "n/a"
  }
}

pub fn write(answers: [Answer], unit: Unit? = none) -> Text {
  if answers.is_empty() { "?" } else { answers.map(answer => label(answer, unit)).join(", ") }
}

// Writes a trait for a sentence, as in "thread or beaded".
pub fn describe(answers: [Answer], unit: Unit? = none) -> Text {
  answers
    .map(answer => if answer is :not_applicable { "not applicable" } else { label(answer, unit) })
    .join(" or ")
}

// Reads a trait that's typed, in which the first letters of a value may stand for it.
pub fn read_typed(text: Str, feature: Feature) -> List<Answer> fails Refusal {
  if feature.unit is some(unit) { return read_measurement(text, unit) }
  value_text.abbreviated(text, feature.values)
}

// Reads a cell of a file or a paste, whose values are in full. A mark for missing data is unknown
// unless it's among the feature's `earlier_values`, from before any of the cells was read, so that
// their order doesn't matter.
pub fn read_imported(cell: Str, feature: Feature, earlier_values: [Text]) -> List<Answer>
    fails Refusal {
  claim if succeeds { is_of_kind(feature, result) }

  mark = unicode.trim(cell)
  if missing_marks.has(mark) and not earlier_values.has(mark) { return [] }
  if feature.unit is some(unit) { return read_measurement(cell, unit) }
  value_text.in_full(cell, feature.values)
}

// Unknown and not applicable are written as in any trait, and anything else has to be one range.
fn read_measurement(text: Str, unit: Unit) -> List<Answer> fails Refusal {
  answers = value_text.in_full(text, [])
  if answers is [] | [:not_applicable] { return answers }

  range = read_range(text, unit) else fail Refusal {
    reason: "“{naming.tidy(text)}” isn't a measurement in {unit}. Write it as 4.5, 2-6 or 3+, "
      + "low end first, with up to six digits before the point and three after.",
  }

  [:range(range)]
}

// Reads a range that may have the unit after it.
pub fn read_range(text: Str, unit: Unit) -> Range? {
  claim if result is some(range) { range.is_writable() }

  tidied = naming.tidy(text)
  (numbers, word) = unicode.split_suffix_where(tidied, is_unit_letter)
  if word.is_empty() or naming.is_same_name(word, unit) { ranges.read(numbers) } else { none }
}
