// The pairs of groups that can't be told apart, and what could be done about them.
import ./features { Feature }
import ./matrix { Group, Matrix, has_only_listed_values, have_distinct_ids }
import ./ranges { Range }
import ./traits { Answer, FeatureId, Row, number_fits }

part proofs/insects
part proofs/look_alikes

// Two groups, by their places in the matrix.
pub data Pair { first: Size, second: Size }

// A pair that can be told apart, but not if the feature is hidden, and its dependents with it.
pub data CloseCall { pair: Pair, feature: Feature }

// The column of a dependent whose family tells two groups apart, and that family's weak spot.
data Clue { column: Size, weak_spot: Size }

// An unknown trait of one group that might tell it from the other, if it were filled in.
pub data Gap { group: Group, feature: Feature }

// Two groups can be told apart if no one insect could fit both.
pub fn can_tell_apart(a: Row, b: Row, features: [Feature]) -> Bool {
  claim result == are_told_apart(a, b, features, none)
  claim if result {
    any feature in features { a.clashes_with(b, feature.id) }
  }

  claim if any feature in features { feature.need is none and a.clashes_with(b, feature.id) } {
    result
  }

  for at, feature in features {
    if feature.need is none and separates(feature, features[at + 1..], a, b) { return true }
  }

  false
}

// Whether the feature tells the groups apart, by itself or with its dependents, which are among
// `later`. Each answer that the groups share has to open a dependent in which they differ.
fn separates(feature: Feature, later: [Feature], a: Row, b: Row) -> Bool {
  decreases later.size
  claim result == tells(feature, later, a, b, none)
  claim if a.clashes_with(b, feature.id) { result }
  claim if result {
    a.clashes_with(b, feature.id) or any other in later { a.clashes_with(b, other.id) }
  }

  if a.clashes_with(b, feature.id) { return true }
  var unsettled = shared_answers(a, b, feature.id)
  if unsettled.is_empty() { return false }
  spec shared = unsettled

  // A dependent is searched at most once, however many of the answers open it.
  for at, dependent in later {
    invariant unsettled.size > 0 and every answer: Answer {
      unsettled.has(answer)
        == (shared.has(answer) and every done in 0..at {
          not (later[done].is_opened_by(feature.id, answer)
            and tells(later[done], later[done + 1..], a, b, none))
        })
    }

    if dependent.need?.parent != feature.id { continue }
    if unsettled.any(answer => dependent.is_opened_by(feature.id, answer))
        and separates(dependent, later[at + 1..], a, b) {
      unsettled.retain(answer => not dependent.is_opened_by(feature.id, answer))
      if unsettled.is_empty() { return true }
    }
  }

  false
}

// The answers that both groups could give, or nothing if neither has the feature recorded.
pub fn shared_answers(a: Row, b: Row, feature: FeatureId) -> List<Answer> {
  spec is_recorded = a.knows(feature) or b.knows(feature)
  claim every answer in result {
    is_recorded and a.allows(feature, answer) and b.allows(feature, answer)
  }

  claim every answer: Answer {
    if is_recorded and a.allows(feature, answer) and b.allows(feature, answer) {
      if answer is :range(_) {
        result.any(shared => shared is :range(_))
      } else {
        result.has(answer)
      }
    }
  }

  recorded = if a.knows(feature) { a.answers(feature) } else { b.answers(feature) }
  recorded.filter_map(answer => b.part_of(feature, answer))
}

pub fn find(matrix: Matrix) -> List<Pair> {
  claim terminates
  claim every second in 0..matrix.groups.size {
    every first in 0..second {
      result.has(Pair { first, second })
        == not can_tell_apart(matrix.groups[first].row, matrix.groups[second].row, matrix.features)
    }
  }

  claim every pair in result { pair.first < pair.second < matrix.groups.size }
  claim every second in 0..matrix.groups.size {
    every first in 0..second {
      result.has(Pair { first, second }) == one_insect_fits_both(
        matrix.groups[first].row,
        matrix.groups[second].row,
        matrix.features,
        none,
      )
    }
  } by {
    told_apart_just_if_no_insect_fits(matrix, first, second, none)
  }

  every_pair(matrix.groups.size).filter(pair => {
    not can_tell_apart(
      matrix.groups[pair.first].row,
      matrix.groups[pair.second].row,
      matrix.features,
    )
  })
}

pub fn close_calls(matrix: Matrix) -> List<CloseCall> {
  claim terminates
  claim every call in result { hangs_on(call.pair, call.feature, matrix) }
  claim every second in 0..matrix.groups.size {
    every first in 0..second {
      if any feature in matrix.features { hangs_on(Pair { first, second }, feature, matrix) } {
        any call in result { call.pair == Pair { first, second } }
      }
    }
  }

  dependents = dependents_of(matrix.features)
  pairs = every_pair(matrix.groups.size)
  var calls = List<CloseCall>()
  for at, pair in pairs {
    invariant every done in 0..at {
      if any feature in matrix.features { hangs_on(pairs[done], feature, matrix) } {
        any call in calls { call.pair == pairs[done] }
      }
    }

    (a, b) = (matrix.groups[pair.first].row, matrix.groups[pair.second].row)
    column = weak_spot(a, b, matrix.features, dependents) else continue
    calls.push(CloseCall { pair, feature: matrix.features[column] })
  }

  calls
}

// For each column, the columns that depend directly on it. With these, a pair takes at most one
// look at each feature.
fn dependents_of(features: [Feature]) -> List<List<Size>> {
  claim lists_dependents(result, features)

  List.filled_by(features.size, parent => {
    var columns = List<Size>()
    for column in parent + 1..features.size {
      if features[column].need?.parent == features[parent].id { columns.push(column) }
    }

    columns
  })
}

// The column to name if the groups are a close call. A family is a feature and all that depend on
// it, and if two separate families tell the groups apart, hiding one feature can't spoil both.
fn weak_spot(a: Row, b: Row, features: [Feature], dependents: [List<Size>]) -> Size? {
  proved require lists_dependents(dependents, features) and have_distinct_ids(features)
  claim if result is some(spot) {
    spot < features.size
      and are_told_apart(a, b, features, none)
      and not are_told_apart(a, b, features, features[spot].id)
  }

  claim if result is none and are_told_apart(a, b, features, none) {
    every feature in features { are_told_apart(a, b, features, feature.id) }
  }

  var found: Size? = none
  for column, feature in features {
    invariant (found is none) == every at in 0..column { not root_tells(at, features, a, b, none) }
    invariant if found is some(spot) {
      spot < features.size
        and every at in 0..column { not root_tells(at, features, a, b, features[spot].id) }
    }

    if feature.need is not none { continue }
    spot = weak_spot_of_family(column, a, b, features, dependents) else continue
    if found is not none {
      proof two_families_survive_hiding(column, features, a, b)
      return none
    }

    found = spot
  }

  found
}

// Returns none unless the family of the feature in `head` tells the groups apart. Hiding the head
// would stop that, and so might hiding a feature further down. Of those that would, this is the
// first that has no other below it.
fn weak_spot_of_family(
  head: Size,
  a: Row,
  b: Row,
  features: [Feature],
  dependents: [List<Size>],
) -> Size? {
  proved require head < features.size and lists_dependents(dependents, features)
  decreases features.size - head
  claim terminates
  claim (result is not none) == family_tells(head, features, a, b, none)
  claim if result is some(spot) { family_hangs_on(head, spot, features, a, b) }

  id = features[head].id
  if a.clashes_with(b, id) { return head }

  var clues = List<Clue>()
  for column in dependents[head] {
    invariant every clue in clues {
      head < clue.column and family_hangs_on(clue.column, clue.weak_spot, features, a, b)
    }

    spot = weak_spot_of_family(column, a, b, features, dependents) else continue
    clues.push(Clue { column, weak_spot: spot })
  }

  prove every column in head + 1..features.size {
    if features[column].need?.parent == id and family_tells(column, features, a, b, none) {
      any clue in clues { clue.column == column }
    }
  }

  proof unfold_family(head, features, a, b, none)

  // The groups don't clash, so some answer is shared, or else neither has the feature recorded.
  prove any answer: Answer { a.allows(id, answer) and b.allows(id, answer) } by {
    prove shared_answers(a, b, id).size > 0 or a.allows(id, :not_applicable)
  }

  if clues.is_empty() { return none }
  shared = shared_answers(a, b, id)
  if shared.is_empty() { return none }

  // Each shared answer has to open a clue. If it opens just one, that clue can't be spared.
  var spots = List<Size>()
  for at, answer in shared {
    invariant every done in 0..at { opens_a_clue(head, shared[done], features, a, b, none) }
    invariant every spot in spots {
      spot < features.size and not family_tells(head, features, a, b, features[spot].id)
    }

    match clues.filter(clue => features[clue.column].is_opened_by(id, answer)) {
      [] => return none
      [only] => {
        proof unfold_family(head, features, a, b, features[only.weak_spot].id)
        spots.push(only.weak_spot)
      }
      else => {}
    }
  }

  spots.min() else head
}

fn every_pair(count: Size) -> List<Pair> {
  claim every pair in result { pair.first < pair.second < count }
  claim every second in 0..count {
    every first in 0..second { result.has(Pair { first, second }) }
  }

  var pairs = List<Pair>()
  for second in 0..count {
    for first in 0..second { pairs.push(Pair { first, second }) }
  }

  pairs
}

// The easiest come first.
pub fn gaps(a: Group, b: Group, features: [Feature]) -> List<Gap> {
  (gaps_of(a, b, features) + gaps_of(b, a, features)).sorted_by(gap => -gap.feature.ease.weight)
}

fn gaps_of(group: Group, other: Group, features: [Feature]) -> List<Gap> {
  features
    .filter(feature => {
      not group.row.knows(feature.id) and ways_to_fill_in(feature).any(answer => {
        can_tell_apart(group.row.recording(feature.id, [answer]), other.row, features)
      })
    })
    .map(feature => Gap { group, feature })
}

// For a measurement one number will do, since it differs from n/a, and n/a differs from any range.
fn ways_to_fill_in(feature: Feature) -> List<Answer> {
  if feature.unit is none { feature.answers() } else { [:range(Range.exactly(0)), :not_applicable] }
}

// The features that are recorded differently for the two groups, but not differently enough. One
// that's under an absent parent in either group doesn't count.
pub fn overlaps(a: Row, b: Row, features: [Feature]) -> List<Feature> {
  claim every feature in result {
    feature.absent_parent(a, features) is none and feature.absent_parent(b, features) is none
  }

  features.filter(feature => {
    (ours, theirs) = (a.answers(feature.id), b.answers(feature.id))
    b.knows(feature.id)
      and ours.any(answer => b.reaches(feature.id, answer))
      and Set.of(ours) != Set.of(theirs)
      and feature.absent_parent(a, features) is none
      and feature.absent_parent(b, features) is none
  })
}

// The pair can be told apart, but couldn't be if the feature were hidden.
spec fn hangs_on(pair: Pair, feature: Feature, matrix: Matrix) -> Bool {
  a = matrix.groups.get(pair.first) else return false
  b = matrix.groups.get(pair.second) else return false
  are_told_apart(a.row, b.row, matrix.features, none)
    and not are_told_apart(a.row, b.row, matrix.features, feature.id)
}

// The groups can be told apart without looking at `hidden`. A dependent is only reached through its
// parent, so all that depend on `hidden` are hidden with it.
spec fn are_told_apart(a: Row, b: Row, features: [Feature], hidden: FeatureId?) -> Bool {
  any at in 0..features.size {
    features[at].need is none and tells(features[at], features[at + 1..], a, b, hidden)
  }
}

// The feature can be seen, and any answer that both groups could give opens a dependent that tells
// them apart.
spec fn tells(feature: Feature, later: [Feature], a: Row, b: Row, hidden: FeatureId?) -> Bool {
  decreases (later.size, 1)
  claim if result { a.knows(feature.id) or b.knows(feature.id) } by {
    prove not tells_below(feature.id, :not_applicable, later, a, b, hidden)
  }

  feature.id != hidden and every answer: Answer {
    if a.allows(feature.id, answer) and b.allows(feature.id, answer) {
      tells_below(feature.id, answer, later, a, b, hidden)
    }
  }
}

spec fn tells_below(
  parent: FeatureId,
  answer: Answer,
  later: [Feature],
  a: Row,
  b: Row,
  hidden: FeatureId?,
) -> Bool {
  decreases (later.size, 0)

  any at in 0..later.size {
    later[at].is_opened_by(parent, answer) and tells(later[at], later[at + 1..], a, b, hidden)
  }
}

// An insect is a list with one of each feature's answers, or one number for a measurement. Only
// those that it shows count.
spec fn one_insect_fits_both(a: Row, b: Row, features: [Feature], hidden: FeatureId?) -> Bool {
  any insect: List<Answer> {
    is_insect(insect, features)
      and insect_fits(insect, a, features, hidden)
      and insect_fits(insect, b, features, hidden)
  }
}

spec fn is_insect(insect: [Answer], features: [Feature]) -> Bool {
  insect.size == features.size and every column, answer in insect {
    match answer {
      :value(value) => features[column].values.has(value)
      :range(range) => features[column].unit is not none and range.high == range.low
      :not_applicable => true
    }
  }
}

// All that the insect shows is either recorded for the group, or unknown.
spec fn insect_fits(insect: [Answer], group: Row, features: [Feature], hidden: FeatureId?) -> Bool {
  insect.size == features.size and every column in 0..features.size {
    recorded = group.answers(features[column].id)
    if shows(insect, column, features, hidden) {
      recorded.size == 0
        or if insect[column] is :range(number) {
          number.high == number.low and number_fits(number.low, recorded)
        } else {
          recorded.has(insect[column])
        }
    }
  }
}

// An insect shows a dependent feature if it shows the parent, with a value that counts as present.
spec fn shows(insect: [Answer], column: Int, features: [Feature], hidden: FeatureId?) -> Bool {
  decreases max(column, 0)

  feature = features.get(column) else return false
  if feature.id == hidden { return false }
  need = feature.need else return true
  any parent in 0..column {
    features[parent].id == need.parent
      and shows(insect, parent, features, hidden)
      and insect.get(parent) is some(:value(value))
      and need.values.has(value)
  }
}

// This gives both lists their meaning, whether or not a feature is hidden.
pub proof fn told_apart_just_if_no_insect_fits(
  matrix: Matrix,
  first: Size,
  second: Size,
  hidden: FeatureId?,
) {
  require first < matrix.groups.size and second < matrix.groups.size

  spec a = matrix.groups[first].row
  spec b = matrix.groups[second].row
  spec features = matrix.features
  claim are_told_apart(a, b, features, hidden) == not one_insect_fits_both(a, b, features, hidden)

  if are_told_apart(a, b, features, hidden) {
    no_insect_fits(a, b, features, hidden)
  } else {
    an_insect_fits(a, b, features, hidden)
  }
}

// `other` is `row` with any changes to what's recorded under the parents that it lacks.
spec fn differ_in_ignored_traits(row: Row, other: Row, features: [Feature]) -> Bool {
  every feature in features {
    feature.absent_parent(row, features) is not none
      or other.answers(feature.id) == row.answers(feature.id)
  }
}

// What's recorded under an absent parent never puts a pair on either list, or takes it off.
pub proof fn ignored_traits_move_no_pair(
  matrix: Matrix,
  a: Row,
  b: Row,
  other_a: Row,
  other_b: Row,
  hidden: FeatureId?,
) {
  spec features = matrix.features

  require differ_in_ignored_traits(a, other_a, features)
  require differ_in_ignored_traits(b, other_b, features)

  claim are_told_apart(a, b, features, hidden) == are_told_apart(other_a, other_b, features, hidden)

  prove every head in 0..features.size {
    if features[head].need is none {
      family_tells(head, features, a, b, hidden)
        == family_tells(head, features, other_a, other_b, hidden)
    }
  } by {
    family_skips_ignored_traits(head, features, a, b, other_a, other_b, hidden)
  }
}
