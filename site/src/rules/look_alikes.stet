// The pairs of groups that can't be told apart, and what could be done about them.
import ./features { Feature }
import ./matrix { Group, Matrix }
import ./traits { Answer, FeatureId, Row }

// Two groups, by their places in the matrix.
pub data Pair { first: Size, second: Size }

// A pair that only one feature tells apart, and so can't be if that's hidden.
pub data CloseCall { pair: Pair, feature: Feature }

// An unknown trait of one group that might tell it from the other, if it were filled in.
pub data Gap { group: Group, feature: Feature }

// Two groups can be told apart if no one insect could fit both.
pub fn can_tell_apart(a: Row, b: Row, features: [Feature]) -> Bool {
  claim result == are_told_apart(a, b, features, none)
  claim if result {
    any feature in features { a.clashes_with(b, feature.id) }
  }

  claim if any feature in features { feature.need is none and a.clashes_with(b, feature.id) } {
    result
  }

  for at, feature in features {
    if feature.need is none and separates(feature, features[at + 1..], a, b) { return true }
  }

  false
}

// Whether the feature tells the groups apart, by itself or with its dependents, which are among
// `later`. Each answer that the groups share has to open a dependent in which they differ.
fn separates(feature: Feature, later: [Feature], a: Row, b: Row) -> Bool {
  decreases (later.size, 1)
  claim result == tells(feature, later, a, b, none)
  claim if a.clashes_with(b, feature.id) { result }
  claim if result {
    a.clashes_with(b, feature.id) or any other in later { a.clashes_with(b, other.id) }
  }

  if a.clashes_with(b, feature.id) { return true }
  recorded = if a.knows(feature.id) { a.answers(feature.id) } else { b.answers(feature.id) }
  if recorded.is_empty() { return false }

  shared = recorded.filter(answer => b.allows(feature.id, answer))
  for at, answer in shared {
    invariant at == 0 or any other in later { a.clashes_with(b, other.id) }
    invariant every done in 0..at { tells_below(feature.id, shared[done], later, a, b, none) }

    if not separates_below(feature.id, answer, later, a, b) { return false }
  }

  true
}

fn separates_below(parent: FeatureId, answer: Answer, later: [Feature], a: Row, b: Row) -> Bool {
  decreases (later.size, 0)
  claim result == tells_below(parent, answer, later, a, b, none)
  claim if result {
    any other in later { a.clashes_with(b, other.id) }
  }

  for at, dependent in later {
    if dependent.is_opened_by(parent, answer) and separates(dependent, later[at + 1..], a, b) {
      return true
    }
  }

  false
}

pub fn find(matrix: Matrix) -> List<Pair> {
  claim terminates
  claim every second in 0..matrix.groups.size {
    every first in 0..second {
      result.has(Pair { first, second })
        == not can_tell_apart(matrix.groups[first].row, matrix.groups[second].row, matrix.features)
    }
  }

  every_pair(matrix.groups.size).filter(pair => {
    not can_tell_apart(
      matrix.groups[pair.first].row,
      matrix.groups[pair.second].row,
      matrix.features,
    )
  })
}

pub fn close_calls(matrix: Matrix) -> List<CloseCall> {
  claim every call in result { hangs_on(call.pair, call.feature, matrix) }
  claim every second in 0..matrix.groups.size {
    every first in 0..second {
      if any feature in matrix.features { hangs_on(Pair { first, second }, feature, matrix) } {
        any call in result { call.pair == Pair { first, second } }
      }
    }
  }

  every_pair(matrix.groups.size).filter_map(pair => {
    (a, b) = (matrix.groups[pair.first].row, matrix.groups[pair.second].row)
    [feature] = matrix.features.filter(feature => a.clashes_with(b, feature.id)) else return none
    if can_tell_apart(a, b, matrix.features) { CloseCall { pair, feature } } else { none }
  })
}

fn every_pair(count: Size) -> List<Pair> {
  claim every second in 0..count {
    every first in 0..second { result.has(Pair { first, second }) }
  }

  var pairs = List<Pair>()
  for second in 0..count {
    for first in 0..second { pairs.push(Pair { first, second }) }
  }

  pairs
}

// The easiest come first.
pub fn gaps(a: Group, b: Group, features: [Feature]) -> List<Gap> {
  (gaps_of(a, b, features) + gaps_of(b, a, features)).sorted_by(gap => -gap.feature.ease.weight)
}

fn gaps_of(group: Group, other: Group, features: [Feature]) -> List<Gap> {
  features
    .filter(feature => {
      not group.row.knows(feature.id) and feature.answers().any(answer => {
        can_tell_apart(group.row.recording(feature.id, [answer]), other.row, features)
      })
    })
    .map(feature => Gap { group, feature })
}

// The features that are recorded differently for the two groups, but not differently enough.
pub fn overlaps(a: Row, b: Row, features: [Feature]) -> List<Feature> {
  features.filter(feature => {
    (ours, theirs) = (a.answers(feature.id), b.answers(feature.id))
    ours.any(answer => theirs.has(answer)) and Set.of(ours) != Set.of(theirs)
  })
}

// The pair can be told apart, but couldn't be if the feature were hidden.
spec fn hangs_on(pair: Pair, feature: Feature, matrix: Matrix) -> Bool {
  a = matrix.groups.get(pair.first) else return false
  b = matrix.groups.get(pair.second) else return false
  are_told_apart(a.row, b.row, matrix.features, none)
    and not are_told_apart(a.row, b.row, matrix.features, feature.id)
}

// The groups can be told apart without looking at `hidden`. A dependent is only reached through its
// parent, so all that depend on `hidden` are hidden with it.
spec fn are_told_apart(a: Row, b: Row, features: [Feature], hidden: FeatureId?) -> Bool {
  any at in 0..features.size {
    features[at].need is none and tells(features[at], features[at + 1..], a, b, hidden)
  }
}

// The feature can be seen, and any answer that both groups could give opens a dependent that tells
// them apart.
spec fn tells(feature: Feature, later: [Feature], a: Row, b: Row, hidden: FeatureId?) -> Bool {
  decreases (later.size, 1)
  claim if result { a.knows(feature.id) or b.knows(feature.id) } by {
    prove not tells_below(feature.id, :not_applicable, later, a, b, hidden)
  }

  feature.id != hidden and every answer: Answer {
    if a.allows(feature.id, answer) and b.allows(feature.id, answer) {
      tells_below(feature.id, answer, later, a, b, hidden)
    }
  }
}

spec fn tells_below(
  parent: FeatureId,
  answer: Answer,
  later: [Feature],
  a: Row,
  b: Row,
  hidden: FeatureId?,
) -> Bool {
  decreases (later.size, 0)

  any at in 0..later.size {
    later[at].is_opened_by(parent, answer) and tells(later[at], later[at + 1..], a, b, hidden)
  }
}
