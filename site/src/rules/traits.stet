// What's recorded about an insect. The trait for one feature is a list of the answers that it may
// give. A trait with several answers is any one of them, and a trait with none is unknown.
import json { Json }

import ./ranges { Range }

pub type FeatureId = Int

// A measurement has a `range` where another feature would have values.
pub type Answer = value(Text) | range(Range) | not_applicable
pub Answer is Json

// The traits of one group, or of one specimen.
pub data Row is Json { traits: Map<FeatureId, List<Answer>> = Map() }

pub fn Row.answers(self, feature: FeatureId) -> [Answer] {
  if @traits.get(feature) is some(answers) { answers } else { [] }
}

pub fn Row.knows(self, feature: FeatureId) -> Bool { not @answers(feature).is_empty() }

// Whether this insect could give the answer, or every number in it. An unknown trait could give
// any.
pub fn Row.allows(self, feature: FeatureId, answer: Answer) -> Bool {
  answers = @answers(feature)
  :range(range) = answer else return answers.is_empty() or answers.has(answer)
  answers.is_empty() or answers.any(own => own is :range(wider) and wider.covers(range))
}

// Whether this insect could give the answer, or some number in it.
pub fn Row.reaches(self, feature: FeatureId, answer: Answer) -> Bool {
  claim result == (not @knows(feature) or any own in @answers(feature) { meet(own, answer) })

  :range(range) = answer else return @allows(feature, answer)
  not @knows(feature) or @answers(feature).any(own => own is :range(near) and near.overlaps(range))
}

// As much of the answer as this insect could give. Of a range, that's the overlap with its own.
pub fn Row.part_of(self, feature: FeatureId, answer: Answer) -> Answer? {
  claim (result is not none) == @reaches(feature, answer)
  claim if result is some(part) {
    @allows(feature, part)
      and if answer is :range(whole) {
        part is :range(range) and whole.covers(range)
      } else {
        part == answer
      }
  }

  if not @reaches(feature, answer) { return none }
  :range(range) = answer else return answer
  for own in @answers(feature) {
    if own is :range(near) and near.overlap(range) is some(both) { return :range(both) }
  }

  answer
}

// Whether both rows record the feature, and have no answer in common.
pub fn Row.clashes_with(self, other: Row, feature: FeatureId) -> Bool {
  @knows(feature) and not @answers(feature).any(answer => other.reaches(feature, answer))
}

pub fn Row.record(edit self, feature: FeatureId, answers: [Answer]) {
  claim @answers(feature) == answers and differs_only_in(old self, self, feature, answers)
  claim every other: FeatureId {
    other == feature or @answers(other) == (old self).answers(other)
  }

  if answers.is_empty() { _ = @traits.swap_remove(feature) } else { @traits[feature] = answers }
}

pub fn Row.recording(self, feature: FeatureId, answers: [Answer]) -> Row {
  claim differs_only_in(self, result, feature, answers)
  claim result.answers(feature) == answers
  claim every other: FeatureId { other == feature or result.answers(other) == @answers(other) }

  var row = copy self
  row.record(feature, answers)
  row
}

// The answers are the same, or are ranges that have a number in common.
pub spec fn meet(a: Answer, b: Answer) -> Bool {
  (:range(first), :range(second)) = (a, b) else return a == b
  any number: Int { first.has(number) and second.has(number) }
}

// One of the answers is a range that has the number.
pub spec fn number_fits(number: Int, answers: [Answer]) -> Bool {
  any answer in answers { answer is :range(range) and range.has(number) }
}

// `after` has no entries but those of `before`, and these answers for the feature.
pub spec fn differs_only_in(
  before: Row,
  after: Row,
  feature: FeatureId,
  answers: [Answer],
) -> Bool {
  every id, entry in after.traits {
    if id == feature {
      entry == answers and answers.size > 0
    } else {
      before.traits.get(id) == entry
    }
  }
}
