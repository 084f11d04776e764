// What typing in one of a specimen's fields means, and which answers the field offers meanwhile.
import text_search

import ./features { Feature }
import ./notation
import ./refusal { Refusal }
import ./traits { Answer, Row }
import ./value_text

// It's read as a typed cell is, except that a specimen can't give its feature a new value.
pub fn read_seen(typed: Str, feature: Feature) -> List<Answer> fails Refusal {
  answers = notation.read_typed(typed, feature)
  if not feature.can_have(answers) {
    fail Refusal { reason: "{feature.name} has no value “{typed}”." }
  }

  answers
}

// The specimen's trait once the text is entered. Values are added to those that it has, but unknown
// replaces them, and so does any answer for a measurement, which has only one.
pub fn trait_after(typed: Str, feature: Feature, specimen: Row) -> List<Answer> fails Refusal {
  seen = read_seen(typed, feature)
  if seen.is_empty() or feature.unit is not none {
    seen
  } else {
    specimen.answers(feature.id) + seen
  }
}

// The answer that's been typed in full comes first, and then those that begin with what's typed. A
// trait that's typed as unknown, or as several answers, has nothing to pick.
pub fn offered(typed: Str, feature: Feature) -> List<Answer> {
  spelled_out = value_text.in_full(typed, feature.values)
  if spelled_out.size != 1 and not typed.is_blank() { return [] }

  start = text_search.fold(typed.trim())
  feature.answers()
    .filter(
      answer => spelled_out == [answer] or text_search.contains(notation.label(answer), start)
    )
    .sorted_by(answer => {
      (spelled_out != [answer], not text_search.fold(notation.label(answer)).starts_with(start))
    })
}
