// A feature while it's being added or edited, and what saving or deleting one does to the study.
import ./features { Ease, Feature, Need }
import ./matrix {
  Group, Matrix, family_of, has_only_listed_values, have_distinct_ids, have_earlier_parents,
  in_family_order, is_listed, keeps_other_values, stays_listed, max_features,
}
import ./notation
import ./study { Refusal, Study, next_id }
import ./traits { Answer, FeatureId, Row }

// `was` is the value's name before the edit, by which its cells follow a new name.
pub data ValueDraft { key id: Int, was: Text?, name: Text }

// `present` has the values of the parent that count as its being present.
pub data Draft {
  original: Feature? = none,
  name: Text = "",
  values: List<ValueDraft> = [],
  ease: Ease = :easy,
  parent: FeatureId? = none,
  present: List<Text> = [],
}

// From each old value that's kept to its new name.
type Renames = Map<Text, Text>

// It has room for two values, and one that's left blank is dropped.
pub fn Draft.blank() -> Draft {
  Draft { values: List.filled_by(2, id => ValueDraft { id, was: none, name: "" }) }
}

pub fn Draft.of(feature: Feature) -> Draft {
  Draft {
    original: feature,
    name: feature.name,
    values: List.filled_by(feature.values.size, id => ValueDraft {
      id,
      was: feature.values[id],
      name: feature.values[id],
    }),
    ease: feature.ease,
    parent: feature.need?.parent,
    present: feature.need?.values else [],
  }
}

// Adds a blank value, and returns its id.
pub fn Draft.add_value(edit self) -> Int {
  id = next_id(@values.map(value => value.id))
  @values.push(ValueDraft { id, was: none, name: "" })
  id
}

// A feature can't depend on itself, or on one of its own dependents.
pub fn Draft.possible_parents(self, features: [Feature]) -> List<Feature> {
  family = if @original is some(feature) { family_of(feature, features) } else { [] }
  features.filter(
    feature => not feature.values.is_empty() and not family.any(member => member.id == feature.id)
  )
}

// Guesses that all of the parent's values mean that it's present, apart from those that say it
// isn't.
pub fn Draft.depend_on(edit self, parent: Feature?) {
  @parent = parent?.id
  @present =
    (parent?.values else []).filter(value => value.lower_ascii() is not "absent" | "none" | "no")
}

pub fn save(edit study: Study, draft: Draft) fails Refusal {
  if draft.original is some(original) and study.matrix.feature(original.id) != original {
    fail Refusal {
      reason: "This feature has been changed in another tab. Cancel, and open it again.",
    }
  }

  if draft.original is none and study.matrix.features.size >= max_features {
    fail Refusal { reason: "A matrix can have up to {max_features} features." }
  }

  feature = finish(draft, study.matrix)
  var renames = Renames()
  for value in draft.values {
    if value.was is some(was) { renames[was] = notation.tidy(value.name) }
  }

  var features = study.matrix.features.map(other => if other.id == feature.id {
    feature
  } else {
    following(other, feature.id, renames)
  })

  if draft.original is none { features.push(feature) }
  study = revised(study, in_family_order(features), feature.id, renames)
}

// The feature's dependents then need whatever it did.
pub fn remove(edit study: Study, id: FeatureId) {
  spec before = old study.matrix.features
  claim never panics
  claim keeps_other_cells(old study, study, id)
  claim study.matrix.features.map(feature => feature.id)
    == before.map(feature => feature.id).filter(other => other != id)
  claim every gone in before {
    every feature in before {
      if gone.id == id and feature.id != id {
        need = if feature.need?.parent == id { gone.need } else { feature.need }
        study.matrix.features.has(Feature { ..feature, need })
      }
    }
  }

  claim every other: FeatureId {
    if other != id { study.hidden.has(other) == (old study).hidden.has(other) }
  }

  gone = copy (study.matrix.feature(id) else return)
  features = study.matrix.features.filter(feature => feature.id != id).map(feature => {
    if feature.need?.parent == id { Feature { ..feature, need: gone.need } } else { feature }
  })

  groups = study.matrix.groups.map(group => Group { ..group, row: group.row.recording(id, []) })
  prove have_distinct_ids(before) and have_earlier_parents(before)
  prove have_distinct_ids(features)
  prove have_earlier_parents(features)
  prove keeps_other_values(before, features, id)
  prove every at, group in groups { is_listed(group.row, features) } by {
    stays_listed(study.matrix.groups[at].row, before, group.row, features, id)
  }

  specimen = study.specimen.recording(id, [])
  proof stays_listed(study.specimen, before, specimen, features, id)
  prove has_only_listed_values(specimen, features)
  prove every group in groups { has_only_listed_values(group.row, features) }
  prove groups.map(group => group.id) == study.matrix.groups.map(group => group.id)
  study = Study {
    title: study.title,
    matrix: Matrix { features, groups },
    specimen,
    hidden: study.hidden.filter(other => other != id),
  }
}

fn finish(draft: Draft, matrix: Matrix) -> Feature fails Refusal {
  id = draft.original?.id else next_id(matrix.features.map(feature => feature.id))
  name = notation.tidy(draft.name)
  if name.is_empty() { fail Refusal { reason: "Give the feature a name." } }
  if matrix.feature_named(name) is some(other) and other.id != id {
    fail Refusal { reason: "There's already a feature called “{other.name}”." }
  }

  Feature {
    id,
    name,
    values: finish_values(draft),
    ease: draft.ease,
    need: finish_need(draft, matrix),
  }
}

fn finish_values(draft: Draft) -> List<Text> fails Refusal {
  var names = List<Text>()
  for value in draft.values {
    name = notation.tidy(value.name)
    if name.is_empty() {
      was = value.was else continue
      fail Refusal { reason: "Give the value “{was}” a name, or remove it." }
    }

    if not notation.can_be_value(name) {
      fail Refusal {
        reason: "“{name}” can't be a value, since it would mean something else in a cell.",
      }
    }

    if names.any(other => notation.is_same_name(other, name)) {
      fail Refusal { reason: "“{name}” is listed twice." }
    }

    names.push(name)
  }

  names
}

fn finish_need(draft: Draft, matrix: Matrix) -> Need? fails Refusal {
  id = try draft.parent
  parents = draft.possible_parents(matrix.features)
  parent = parents.first_where(feature => feature.id == id)
    else fail Refusal { reason: "Choose another feature to depend on." }

  values = parent.values.filter(value => draft.present.has(value))
  if values.is_empty() {
    fail Refusal { reason: "Tick the values of {parent.name} that mean it's present." }
  }

  Need { parent: id, values }
}

// Brings a dependent of `parent` into line with that one's new values.
fn following(feature: Feature, parent: FeatureId, renames: Renames) -> Feature fails Refusal {
  need = feature.need else return feature
  if need.parent != parent { return feature }

  values = need.values.filter_map(value => renames.get(value))
  if values.is_empty() {
    fail Refusal {
      reason: "{feature.name} depends on “{need.values.join(" or ")}”. Change that feature first.",
    }
  }

  Feature { ..feature, need: Need { parent, values } }
}

fn revised(study: Study, features: List<Feature>, id: FeatureId, renames: Renames) -> Study {
  groups = study.matrix.groups.map(group => Group { ..group, row: renamed(group.row, id, renames) })
  Study {
    ..study,
    matrix: Matrix { features, groups },
    specimen: renamed(study.specimen, id, renames),
  }
}

// A trait that loses its only value becomes unknown.
fn renamed(row: Row, id: FeatureId, renames: Renames) -> Row {
  row.recording(id, row.answers(id).filter_map(answer => {
    :value(value) = answer else return answer
    Answer.value(try renames.get(value))
  }))
}

// The title and the groups are as they were, and so is every trait outside one feature's column.
spec fn keeps_other_cells(before: Study, after: Study, id: FeatureId) -> Bool {
  after.title == before.title
    and agree_outside(before.specimen, after.specimen, id)
    and after.matrix.groups.size == before.matrix.groups.size
    and every at, group in after.matrix.groups {
      was = before.matrix.groups[at]
      (group.id, group.name, group.note) == (was.id, was.name, was.note)
        and agree_outside(was.row, group.row, id)
    }
}

spec fn agree_outside(before: Row, after: Row, id: FeatureId) -> Bool {
  every other: FeatureId { other == id or after.answers(other) == before.answers(other) }
}
