// All that a curator works on, and the changes that they make to its cells and groups.
import json { Json }

import ./features { Ease, Feature }
import ./matrix { Group, GroupId, Matrix, has_only_listed_values, list_values, max_groups }
import ./notation
import ./traits { Answer, FeatureId, Row }

// `hidden` has the features that can't be seen on the specimen.
pub data Study is Json {
  title: Text = "Untitled matrix",
  matrix: Matrix = Matrix {},
  specimen: Row = Row {},
  hidden: List<FeatureId> = [],
} where has_only_listed_values(specimen, matrix.features)

// Why a change wasn't made, in words for the curator.
pub data Refusal { reason: Text }

// What's to be written in one cell.
pub data Entry { group: GroupId, feature: FeatureId, text: Text }

pub fn next_id(ids: [Int]) -> Int {
  claim not ids.has(result)

  (ids.max() else -1) + 1
}

// A blank title leaves the old one.
pub fn Study.retitle(edit self, title: Str) {
  tidied = notation.tidy(title)
  if not tidied.is_empty() { @title = tidied }
}

// Any word that's new is added to its feature's values.
pub fn Study.write_cells(edit self, entries: [Entry]) {
  var features = @matrix.features, groups = @matrix.groups
  for entry in entries {
    edit group = groups.first_where(group => group.id == entry.group) else continue
    edit feature = features.first_where(feature => feature.id == entry.feature) else continue
    answers = notation.read(entry.text, feature.values)
    list_values(edit feature, answers)
    group.row.record(feature.id, answers)
  }

  @matrix = Matrix { features, groups }
}

pub fn Study.rate(edit self, id: FeatureId, ease: Ease) {
  features = @matrix.features.map(feature => if feature.id == id {
    Feature { ..feature, ease }
  } else {
    feature
  })

  @matrix = Matrix { ..@matrix, features }
}

pub fn Study.add_group(edit self, name: Str, note: Str, row: Row = Row {}) fails Refusal {
  if @matrix.groups.size >= max_groups {
    fail Refusal { reason: "A matrix can have up to {max_groups} groups." }
  }

  id = next_id(@matrix.groups.map(group => group.id))
  group = Group { id, name: @free_group_name(name, id), note: notation.tidy(note), row }
  @matrix = Matrix { ..@matrix, groups: @matrix.groups + [group] }
}

pub fn Study.rename_group(edit self, id: GroupId, name: Str, note: Str) fails Refusal {
  free_name = @free_group_name(name, id)
  groups = @matrix.groups.map(group => {
    if group.id == id {
      Group { ..group, name: free_name, note: notation.tidy(note) }
    } else {
      group
    }
  })

  @matrix = Matrix { ..@matrix, groups }
}

pub fn Study.remove_group(edit self, id: GroupId) {
  @matrix = Matrix { ..@matrix, groups: @matrix.groups.filter(group => group.id != id) }
}

fn Study.free_group_name(self, typed: Str, id: GroupId) -> Text fails Refusal {
  name = notation.tidy(typed)
  if name.is_empty() { fail Refusal { reason: "Give the group a name." } }
  if @matrix.group_named(name) is some(other) and other.id != id {
    fail Refusal { reason: "There's already a group called “{other.name}”." }
  }

  name
}

// Answers that the feature doesn't have are left out.
pub fn Study.observe(edit self, id: FeatureId, answers: [Answer]) {
  feature = @matrix.feature(id) else return
  @specimen = @specimen.recording(id, feature.answers().filter(answer => answers.has(answer)))
  @hidden.retain(other => other != id)
}

pub fn Study.hide(edit self, id: FeatureId) {
  @observe(id, [])
  @hidden.push(id)
}

pub fn Study.clear_specimen(edit self) {
  @specimen = Row {}
  @hidden.clear()
}

// The specimen's traits, without any that were entered under a parent that has changed since.
pub fn Study.observed(self) -> Row {
  var row = Row {}
  for feature in @matrix.features {
    if feature.applies_to(@specimen, @matrix.features) {
      row.record(feature.id, @specimen.answers(feature.id))
    }
  }

  row
}
