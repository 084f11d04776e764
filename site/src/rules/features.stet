// The things to look at on an insect, and how one can depend on another.
import json { Json }

import ./traits { Answer, FeatureId, Row }

// How easily a feature is seen in amber. What a question tells is multiplied by its weight.
pub table Ease | label: Str | weight: Int {
  easy         | "Easy"     | 4
  tricky       | "Tricky"   | 2
  hard         | "Hard"     | 1
}

pub Ease is Json

// What a dependent feature needs: `values` are those of its parent that count as present.
pub data Need is Json { parent: FeatureId, values: List<Text> }

pub data Feature is Json {
  key id: FeatureId,
  name: Text,
  values: List<Text> = [],
  ease: Ease = :easy,
  need: Need? = none,
}

pub fn Need.accepts(self, answer: Answer) -> Bool { answer is :value(value) and @values.has(value) }

// Whether the row says for certain that the parent is present.
pub fn Need.is_met_by(self, row: Row) -> Bool {
  row.knows(@parent) and row.answers(@parent).all(answer => @accepts(answer))
}

pub fn Need.might_be_met_by(self, row: Row) -> Bool {
  not row.knows(@parent) or row.answers(@parent).any(answer => @accepts(answer))
}

// Whether this is a feature that an insect has when it gives that answer for `parent`.
pub fn Feature.is_opened_by(self, parent: FeatureId, answer: Answer) -> Bool {
  @need is some(need) and need.parent == parent and need.accepts(answer)
}

// Whether the row shows that the feature's parent is present, and that one's parent, and so on.
// A parent always comes before its dependents in `features`.
pub fn Feature.applies_to(self, row: Row, features: [Feature]) -> Bool {
  claim if result and @need is some(need) { need.is_met_by(row) }
  claim if @need is none { result }

  need = @need else return true
  at = features.find_where(feature => feature.id == need.parent) else return false
  need.is_met_by(row) and features[at].applies_to(row, features[..at])
}

// Returns the feature above this one that the row shows to be absent, if there is one.
pub fn Feature.absent_parent(self, row: Row, features: [Feature]) -> Feature? {
  need = try @need
  at = try features.find_where(feature => feature.id == need.parent)
  if features[at].absent_parent(row, features[..at]) is some(higher) { return higher }
  if need.might_be_met_by(row) { none } else { features[at] }
}

// Every answer that can be recorded for the feature.
pub fn Feature.answers(self) -> List<Answer> {
  @values.map(value => Answer.value(value)) + [:not_applicable]
}
