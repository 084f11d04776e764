// The grid of insect groups against features.
import json { Json }

import ./features { Feature, Need }
import ./naming
import ./traits { Answer, FeatureId, Row, differs_only_in }

// Every pair of groups is compared after each edit. Far past these sizes, a file that was opened by
// mistake would freeze the page, and do so again at each visit.
pub const max_groups = 500
pub const max_features = 100

pub type GroupId = Int

pub data Group is Json { key id: GroupId, name: Text, note: Text = "", row: Row = Row {} }

// The conditions are checked whenever a matrix is made, or read from the browser's storage.
pub data Matrix is Json { features: List<Feature> = [], groups: List<Group> = [] }
  where are_distinct(features.map(feature => feature.id))
    and are_distinct(groups.map(group => group.id))
    and parents_come_first(features)
    and groups.all(group => has_only_listed_values(group.row, features))

fn are_distinct(ids: [Int]) -> Bool {
  claim result == ids.all_distinct(id => id)

  Set.of(ids).size == ids.size
}

// This also means that no feature depends on itself, however indirectly.
fn parents_come_first(features: [Feature]) -> Bool {
  claim if have_distinct_ids(features) { result == have_earlier_parents(features) }

  for at, feature in features {
    need = feature.need else continue
    parent = features[..at].first_where(other => other.id == need.parent) else return false
    if need.values.is_empty() or not need.values.all(value => parent.values.has(value)) {
      return false
    }
  }

  true
}

pub fn has_only_listed_values(row: Row, features: [Feature]) -> Bool {
  claim if have_distinct_ids(features) { result == is_listed(row, features) }

  row.traits.all((id, answers) => {
    feature = features.first_where(feature => feature.id == id) else return false
    feature.can_have(answers)
  })
}

pub fn Matrix.feature(self, id: FeatureId) -> read Feature? {
  @features.first_where(feature => feature.id == id)
}

pub fn Matrix.group(self, id: GroupId) -> read Group? {
  @groups.first_where(group => group.id == id)
}

pub fn Matrix.feature_named(self, name: Str) -> read Feature? {
  @features.first_where(feature => naming.is_same_name(feature.name, name))
}

pub fn Matrix.group_named(self, name: Str) -> read Group? {
  @groups.first_where(group => naming.is_same_name(group.name, name))
}

pub fn Matrix.names_of(self, ids: [GroupId]) -> List<Text> {
  @groups.filter(group => ids.has(group.id)).map(group => group.name)
}

// Puts each feature's dependents straight after it. One whose parent is missing, or that depends
// on itself, is left out.
pub fn in_family_order(features: [Feature]) -> List<Feature> {
  proved require have_distinct_ids(features)
  claim every feature in result { features.has(feature) }
  claim every feature in features {
    if feature.need is none { result.has(feature) }
  }

  claim includes_dependents(result, features)
  claim have_distinct_ids(result)
  claim terminates
  claim every at, feature in result { follows_parent(feature, result[..at]) }

  var ordered = List<Feature>()
  var waiting = features.filter(feature => feature.need is none).reversed()
  while waiting.pop() is some(next) {
    decreases features.size - ordered.size
    invariant every feature in ordered { features.has(feature) }
    invariant every feature in waiting {
      features.has(feature) and follows_parent(feature, ordered)
    }

    invariant every at, feature in ordered { follows_parent(feature, ordered[..at]) }
    invariant every feature in features {
      if follows_parent(feature, ordered) { ordered.has(feature) or waiting.has(feature) }
    }

    invariant have_distinct_ids(ordered) and have_distinct_ids(waiting)
    invariant every a in ordered {
      every b in waiting { a.id != b.id }
    }

    waiting.extend(features.filter(feature => feature.need?.parent == next.id).reversed())
    ordered.push(next)
    proof pigeonhole(ordered, feature => feature.id, features.map(feature => feature.id))
  }

  ordered
}

// Returns a feature, and then all that depend on it, directly or not.
pub fn family_of(head: Feature, features: [Feature]) -> List<Feature> {
  claim result.has(head) and includes_dependents(result, features)

  var family: List<Feature> = [head]
  for feature in features {
    invariant every member in family {
      member == head or every other in features {
        if other.need?.parent == member.id { family.has(other) }
      }
    }

    if feature.need?.parent == head.id { family.append(family_of(feature, features)) }
  }

  family
}

// Adds any of the answers that are new to the feature's values.
pub fn list_values(edit feature: Feature, answers: [Answer]) {
  proved require is_of_kind(feature, answers)
  claim has_answers(feature, answers) and only_gains_values(old feature, feature)

  for answer in answers {
    if answer is :value(value) and not feature.values.has(value) { feature.values.push(value) }
  }
}

// These say what a matrix's conditions mean, for the proofs that edits keep them.
pub spec fn have_distinct_ids(features: [Feature]) -> Bool {
  every second in 0..features.size {
    every first in 0..second { features[first].id != features[second].id }
  }
}

pub spec fn have_earlier_parents(features: [Feature]) -> Bool {
  every at, feature in features {
    if feature.need is some(need) {
      any earlier in 0..at { can_meet(features[earlier], need) }
    }
  }
}

pub spec fn can_meet(parent: Feature, need: Need) -> Bool {
  parent.id == need.parent
    and need.values.size > 0
    and every value in need.values { parent.values.has(value) }
}

pub spec fn is_listed(row: Row, features: [Feature]) -> Bool {
  every id, answers in row.traits {
    any feature in features { feature.id == id and has_answers(feature, answers) }
  }
}

pub spec fn has_answers(feature: Feature, answers: [Answer]) -> Bool {
  is_of_kind(feature, answers) and every answer in answers {
    if answer is :value(value) { feature.values.has(value) }
  }
}

// A measurement's trait has no values, and only a measurement's can be a range.
pub spec fn is_of_kind(feature: Feature, answers: [Answer]) -> Bool {
  every answer in answers {
    match answer {
      :value(_) => feature.unit is none
      :range(range) => feature.unit is not none and answers.size == 1 and range.is_writable()
      :not_applicable => true
    }
  }
}

pub spec fn only_gains_values(before: Feature, after: Feature) -> Bool {
  after == Feature { ..before, values: after.values }
    and before.values.size <= after.values.size
    and every at, value in before.values { after.values[at] == value }
}

// Every feature but this one is still there, with the same values and unit.
pub spec fn keeps_other_values(before: [Feature], after: [Feature], id: FeatureId) -> Bool {
  every was in before {
    was.id == id or any feature in after {
      feature.id == was.id and feature.values == was.values and feature.unit == was.unit
    }
  }
}

// A change to one feature leaves a row listed, if the row's trait for it is put right.
pub proof fn stays_listed(
  row: Row,
  before: [Feature],
  new_row: Row,
  after: [Feature],
  id: FeatureId,
) {
  spec answers = new_row.answers(id)

  require is_listed(row, before) and keeps_other_values(before, after, id)
  require differs_only_in(row, new_row, id, answers)
  require answers.size == 0
    or any feature in after { feature.id == id and has_answers(feature, answers) }

  claim is_listed(new_row, after)
}

// With any feature, `chosen` has all of `features` that depend on it.
pub spec fn includes_dependents(chosen: [Feature], features: [Feature]) -> Bool {
  every parent in chosen {
    every feature in features {
      if feature.need?.parent == parent.id { chosen.has(feature) }
    }
  }
}

pub spec fn follows_parent(feature: Feature, earlier: [Feature]) -> Bool {
  need = feature.need else return true
  any parent in earlier { parent.id == need.parent }
}
