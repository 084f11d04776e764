// What saving a feature's draft does to the study.
import ./conversion { is_converted }
import ./draft_checks { checked_feature, checked_unit, has_outside_parent, is_as_drafted }
import ./feature_draft { Draft, is_in_family }
import ./features { Feature, Need, Unit }
import ./matrix {
  Group, Matrix, includes_dependents, have_distinct_ids, have_earlier_parents, in_family_order,
  is_listed, keeps_other_values, stays_listed, max_features,
}
import ./naming
import ./refusal { Refusal }
import ./study { Study, agree_outside, changed_elsewhere, keeps_other_cells, next_id }
import ./traits { Answer, FeatureId, Row, differs_only_in }

part proofs/feature_saving

// Any change that's written here has to be proved to keep the conditions of a matrix and a study.
must only panic explicitly

// From each old value that's kept to its new name.
type Renames = Map<Text, Text>

pub fn save(edit study: Study, draft: Draft) fails Refusal {
  spec before = old study.matrix.features
  spec id = draft.original?.id else next_id(before.map(feature => feature.id))
  claim never panics except [next_id, "deep recursion"]
  claim if fails { identical(study, old study) }
  claim study.first_question == old study.first_question
  claim if succeeds and draft.original is some(original) { before.has(original) }
  claim if succeeds and draft.original?.unit is not none { draft.has_unit() }
  claim if succeeds {
    keeps_other_cells(old study, study, id) and study.hidden == old study.hidden
  }

  claim if succeeds {
    is_saved_as((old study).specimen.answers(id), study.specimen.answers(id), draft)
      and every at, group in study.matrix.groups {
        is_saved_as((old study).matrix.groups[at].row.answers(id), group.row.answers(id), draft)
      }
  }

  claim if succeeds {
    keeps_other_features(before, study.matrix.features, id, draft)
  }

  claim if succeeds {
    any feature in study.matrix.features {
      feature.id == id
        and is_as_drafted(feature, draft)
        and (feature.unit else "") == naming.tidy(draft.unit)
    }
  }

  if draft.original is some(original) and study.matrix.feature(original.id) != original {
    fail changed_elsewhere("feature")
  }

  if draft.original is none and study.matrix.features.size >= max_features {
    fail Refusal { reason: "A matrix can have up to {max_features} features." }
  }

  unit = checked_unit(draft)
  feature = checked_feature(draft, study.matrix)

  // A new feature has no dependents yet, so any parent is outside its family.
  prove every column in 0..before.size {
    if draft.original is none { not is_in_family(column, feature.id, before) }
  }

  renames = renames_of(draft)
  features = with_feature(study.matrix.features, feature, renames)
  prove every was in before {
    every other in features {
      if is_updated(was, other, feature.id, renames) {
        other.id == was.id and is_kept(was, other, id, draft)
      }
    }
  } by {
    updating_keeps_a_feature(was, other, id, renames, draft)
  }

  // Values are renamed first, so one save can put "none" right as "0" and give the unit.
  next = with_renamed_traits(study, features, feature.id, renames)
  prove follows_draft(study.specimen.answers(id), next.specimen.answers(id), draft)
  prove every at, group in next.matrix.groups {
    follows_draft(study.matrix.groups[at].row.answers(id), group.row.answers(id), draft)
  }

  study = if unit is some(word) { conversion.measured(next, feature, word) } else { next }
}

fn renames_of(draft: Draft) -> Renames {
  claim are_renames_of(result, draft)

  var renames = Renames()
  for value in draft.values {
    if value.was is some(was) { renames[was] = naming.tidy(value.name) }
  }

  renames
}

// Puts the feature in place of the one with its id, or adds it.
fn with_feature(features: [Feature], feature: Feature, renames: Renames) -> List<Feature>
    fails Refusal {
  proved require have_distinct_ids(features) and have_earlier_parents(features)
  proved require every _, name in renames { feature.values.has(name) }
  proved require if feature.need is some(need) { has_outside_parent(need, feature.id, features) }
  claim if succeeds {
    have_distinct_ids(result) and have_earlier_parents(result) and result.has(feature)
  }

  claim if succeeds {
    every was in features {
      was.id == feature.id or any other in result { is_updated(was, other, feature.id, renames) }
    }
  }

  claim if succeeds {
    every other in result {
      other == feature or any was in features { was.id == other.id }
    }
  }

  var changed = List<Feature>()
  for at, other in features {
    invariant changed.size == at and every column in 0..at {
      changed[column].id == features[column].id
        and if features[column].id == feature.id {
          changed[column] == feature
        } else {
          is_updated(features[column], changed[column], feature.id, renames)
        }
    }

    changed.push(
      if other.id == feature.id { feature } else { updated_dependent(other, feature.id, renames) }
    )
  }

  if not features.any(other => other.id == feature.id) { changed.push(feature) }

  // A dependent may now come before its parent, but none depends on itself, so none is left out.
  ordered = in_family_order(changed)
  proof no_feature_is_lost(features, changed, ordered, feature, renames)
  ordered
}

// Brings a dependent of `parent` into line with that one's new values.
fn updated_dependent(feature: Feature, parent: FeatureId, renames: Renames) -> Feature
    fails Refusal {
  claim if succeeds { is_updated(feature, result, parent, renames) }

  need = feature.need else return feature
  if need.parent != parent { return feature }

  values = need.values.filter_map(value => renames.get(value))
  if values.is_empty() {
    fail Refusal {
      reason: "{feature.name} depends on “{need.values.join(" or ")}”. Change that feature first.",
    }
  }

  Feature { ..feature, need: Need { parent, values } }
}

fn with_renamed_traits(
  study: Study,
  features: List<Feature>,
  id: FeatureId,
  renames: Renames,
) -> Study {
  spec before = study.matrix.features
  proved require have_distinct_ids(features) and have_earlier_parents(features)
  proved require keeps_other_values(before, features, id)
  proved require any feature in features {
    feature.id == id
      and (every _, name in renames { feature.values.has(name) })
      and every was in before { was.id != id or was.unit == feature.unit }
  }

  claim never panics
  claim keeps_other_cells(study, result, id)
    and result.hidden == study.hidden
    and result.first_question == study.first_question
    and result.matrix.features == features
  claim are_renamed(study.specimen.answers(id), result.specimen.answers(id), renames)
  claim every at, group in result.matrix.groups {
    are_renamed(study.matrix.groups[at].row.answers(id), group.row.answers(id), renames)
  }

  groups = study.matrix.groups.map(group => Group { ..group, row: renamed(group.row, id, renames) })
  specimen = renamed(study.specimen, id, renames)
  prove every at, group in groups { is_listed(group.row, features) } by {
    stays_listed(study.matrix.groups[at].row, before, group.row, features, id)
  }

  Study { ..study, matrix: Matrix { features, groups }, specimen }
}

// A trait that loses its only value becomes unknown.
fn renamed(row: Row, id: FeatureId, renames: Renames) -> Row {
  claim differs_only_in(row, result, id, result.answers(id)) and agree_outside(row, result, id)
  claim are_renamed(row.answers(id), result.answers(id), renames)
  claim result.answers(id).size <= row.answers(id).size

  row.recording(id, row.answers(id).filter_map(answer => {
    :value(value) = answer else return answer
    Answer.value(try renames.get(value))
  }))
}

// A cell follows the draft's values, and then if there's a unit, those become a range.
spec fn is_saved_as(before: [Answer], after: [Answer], draft: Draft) -> Bool {
  unit = Unit.of(naming.tidy(draft.unit)) else return follows_draft(before, after, draft)
  any between: List<Answer> {
    follows_draft(before, between, draft) and is_converted(between, after, unit)
  }
}

// A cell keeps "not applicable" or its range, and has the new name of each of its values that the
// draft keeps.
spec fn follows_draft(before: [Answer], after: [Answer], draft: Draft) -> Bool {
  agree_but_for_values(before, after)
    and (every answer in after {
      if answer is :value(name) {
        any earlier in before { earlier is :value(was) and gives_name(draft, was, name) }
      }
    })
    and every answer in before {
      if answer is :value(was) and keeps_value(draft, was) {
        any later in after { later is :value(name) and gives_name(draft, was, name) }
      }
    }
}

spec fn agree_but_for_values(before: [Answer], after: [Answer]) -> Bool {
  every answer: Answer {
    answer is :value(_) or before.has(answer) == after.has(answer)
  }
}

spec fn keeps_other_features(
  before: [Feature],
  after: [Feature],
  id: FeatureId,
  draft: Draft,
) -> Bool {
  (every was in before {
    was.id == id or any feature in after { is_kept(was, feature, id, draft) }
  })
    and every feature in after {
      feature.id == id or any was in before { was.id == feature.id }
    }
}

// Another feature is unchanged, except that what it needs of feature `id` follows the draft.
spec fn is_kept(before: Feature, after: Feature, id: FeatureId, draft: Draft) -> Bool {
  if before.need is some(need) and need.parent == id {
    after == Feature { ..before, need: after.need }
      and after.need is some(now)
      and now.parent == id
      and (every name in now.values {
        any was in need.values { gives_name(draft, was, name) }
      })
      and every was in need.values {
        if keeps_value(draft, was) {
          any name in now.values { gives_name(draft, was, name) }
        }
      }
  } else {
    after == before
  }
}

spec fn keeps_value(draft: Draft, was: Text) -> Bool {
  any value in draft.values { value.was == was }
}

spec fn gives_name(draft: Draft, was: Text, name: Text) -> Bool {
  any value in draft.values { value.was == was and naming.tidy(value.name) == name }
}
