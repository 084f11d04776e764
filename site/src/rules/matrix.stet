// The grid of insect groups against features.
import json { Json }

import ./features { Feature }
import ./notation
import ./traits { Answer, FeatureId, Row }

// Every pair of groups is compared after each edit. Far past these sizes, a file that was opened by
// mistake would freeze the page, and do so again at each visit.
pub const max_groups = 500
pub const max_features = 100

pub type GroupId = Int

pub data Group is Json { key id: GroupId, name: Text, note: Text = "", row: Row = Row {} }

// The conditions are checked whenever a matrix is made, or read from the browser's storage.
pub data Matrix is Json { features: List<Feature> = [], groups: List<Group> = [] }
  where are_distinct(features.map(feature => feature.id))
    and are_distinct(groups.map(group => group.id))
    and parents_come_first(features)
    and groups.all(group => has_only_listed_values(group.row, features))

fn are_distinct(ids: [Int]) -> Bool { Set.of(ids).size == ids.size }

// This also means that no feature depends on itself, however indirectly.
fn parents_come_first(features: [Feature]) -> Bool {
  for at, feature in features {
    need = feature.need else continue
    parent = features[..at].first_where(other => other.id == need.parent) else return false
    if need.values.is_empty() or not need.values.all(value => parent.values.has(value)) {
      return false
    }
  }

  true
}

pub fn has_only_listed_values(row: Row, features: [Feature]) -> Bool {
  row.traits.all((id, answers) => {
    feature = features.first_where(feature => feature.id == id) else return false
    answers.all(answer => if answer is :value(value) { feature.values.has(value) } else { true })
  })
}

pub fn Matrix.feature(self, id: FeatureId) -> read Feature? {
  @features.first_where(feature => feature.id == id)
}

pub fn Matrix.group(self, id: GroupId) -> read Group? {
  @groups.first_where(group => group.id == id)
}

pub fn Matrix.feature_named(self, name: Str) -> read Feature? {
  @features.first_where(feature => notation.is_same_name(feature.name, name))
}

pub fn Matrix.group_named(self, name: Str) -> read Group? {
  @groups.first_where(group => notation.is_same_name(group.name, name))
}

pub fn Matrix.names_of(self, ids: [GroupId]) -> List<Text> {
  @groups.filter(group => ids.has(group.id)).map(group => group.name)
}

// Puts each feature's dependents straight after it. One whose parent is missing, or that depends
// on itself, is left out.
pub fn in_family_order(features: [Feature]) -> List<Feature> {
  features.filter(feature => feature.need is none).flat_map(root => family_of(root, features))
}

// Returns a feature, and then all that depend on it, directly or not.
pub fn family_of(head: Feature, features: [Feature]) -> List<Feature> {
  dependents = features.filter(feature => feature.need?.parent == head.id)
  [head] + dependents.flat_map(dependent => family_of(dependent, features))
}

// Adds any of the answers that are new to the feature's values.
pub fn list_values(edit feature: Feature, answers: [Answer]) {
  for answer in answers {
    if answer is :value(value) and not feature.values.has(value) { feature.values.push(value) }
  }
}
