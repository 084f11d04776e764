// The things to look at on an insect, and how one can depend on another.
import json { Json }
import unicode

import ./traits { Answer, FeatureId, Row }

// How easily a feature is seen in amber. What a question tells is multiplied by its weight.
pub table Ease | label: Str | weight: Int {
  easy         | "Easy"     | 4
  tricky       | "Tricky"   | 2
  hard         | "Hard"     | 1
}

pub Ease is Json

// What a dependent feature needs: `values` are those of its parent that count as present.
pub data Need is Json { parent: FeatureId, values: List<Text> }

pub type Unit = Text where is_one_word(it)

// Many scripts write a vowel or an accent as a mark after its letter.
pub fn is_unit_letter(letter: Char) -> Bool {
  unicode.is_letter(letter) or unicode.mark_category(letter) is not none
}

fn is_one_word(text: Str) -> Bool {
  (first_letters, rest) = unicode.split_prefix_where(text, unicode.is_letter)
  not first_letters.is_empty() and unicode.trim_where(rest, is_unit_letter).is_empty()
}

// A feature with a `unit` is a measurement. Since it has no values, it can't be a parent.
pub data Feature is Json {
  key id: FeatureId,
  name: Text,
  values: List<Text> = [],
  ease: Ease = :easy,
  need: Need? = none,
  unit: Unit? = none,
} where unit is none or values.is_empty()

pub fn Need.accepts(self, answer: Answer) -> Bool { answer is :value(value) and @values.has(value) }

// Whether the row says for certain that the parent is present.
pub fn Need.is_met_by(self, row: Row) -> Bool {
  row.knows(@parent) and row.answers(@parent).all(answer => @accepts(answer))
}

pub fn Need.might_be_met_by(self, row: Row) -> Bool {
  not row.knows(@parent) or row.answers(@parent).any(answer => @accepts(answer))
}

// Whether this is a feature that an insect has when it gives that answer for `parent`.
pub fn Feature.is_opened_by(self, parent: FeatureId, answer: Answer) -> Bool {
  @need is some(need) and need.parent == parent and need.accepts(answer)
}

// Whether the row shows that the feature's parent is present, and that one's parent, and so on.
// A parent always comes before its dependents in `features`.
pub fn Feature.applies_to(self, row: Row, features: [Feature]) -> Bool {
  claim if result and @need is some(need) { need.is_met_by(row) }
  claim if @need is none { result }

  need = @need else return true
  at = features.find_where(feature => feature.id == need.parent) else return false
  need.is_met_by(row) and features[at].applies_to(row, features[..at])
}

// Returns the feature above this one that the row shows to be absent, if there is one.
pub fn Feature.absent_parent(self, row: Row, features: [Feature]) -> Feature? {
  need = try @need
  at = try features.find_where(feature => feature.id == need.parent)
  if features[at].absent_parent(row, features[..at]) is some(higher) { return higher }
  if need.might_be_met_by(row) { none } else { features[at] }
}

// Whether the answers could be a trait for this feature. A range is the whole of its trait.
pub fn Feature.can_have(self, answers: [Answer]) -> Bool {
  answers.all(answer => match answer {
    :value(value) => @values.has(value)
    :range(range) => @unit is not none and answers.size == 1 and range.is_writable()
    :not_applicable => true
  })
}

// Whether it could have the answers, once any new values among them were listed.
pub fn Feature.can_be_given(self, answers: [Answer]) -> Bool {
  if @unit is none { not answers.any(answer => answer is :range(_)) } else { @can_have(answers) }
}

// Its own values come first, then any new ones, and last "not applicable", so that equal traits
// are written alike.
pub fn Feature.in_order(self, answers: [Answer]) -> List<Answer> {
  answers.sorted_by(answer => {
    :value(value) = answer else return @values.size + 1
    @values.find(value) else @values.size
  })
}

// Every answer that can be recorded for the feature, apart from a measurement's ranges.
pub fn Feature.answers(self) -> List<Answer> {
  @values.map(value => Answer.value(value)) + [:not_applicable]
}
