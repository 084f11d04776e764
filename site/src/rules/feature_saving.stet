// What saving a feature's draft does to the study.
import ./conversion { is_converted }
import ./draft_checks { checked_feature, has_outside_parent, is_as_drafted }
import ./feature_draft { Draft, is_in_family }
import ./features { Feature, Need, Unit }
import ./matrix {
  Group, Matrix, includes_dependents, have_distinct_ids, have_earlier_parents, in_family_order,
  is_listed, keeps_other_values, stays_listed, max_features,
}
import ./naming
import ./refusal { Refusal }
import ./study { Study, agree_outside, changed_elsewhere, keeps_other_cells, next_id }
import ./traits { Answer, FeatureId, Row, differs_only_in }

part proofs/feature_saving

// Any change that's written here has to be proved to keep the conditions of a matrix and a study.
must only panic explicitly

// From each old value that's kept to its new name.
type Renames = Map<Text, Text>

pub fn save(edit study: Study, draft: Draft) fails Refusal {
  spec before = old study.matrix.features
  spec id = draft.original?.id else next_id(before.map(feature => feature.id))
  claim never panics except [next_id, "deep recursion"]
  claim if fails { identical(study, old study) }
  claim study.first_question == old study.first_question
  claim if succeeds and draft.original is some(original) { before.has(original) }
  claim if succeeds and draft.original?.unit is not none { draft.has_unit() }
  claim if succeeds {
    keeps_other_cells(old study, study, id) and study.hidden == old study.hidden
  }

  claim if succeeds {
    is_saved_as((old study).specimen.answers(id), study.specimen.answers(id), draft)
      and every at, group in study.matrix.groups {
        is_saved_as((old study).matrix.groups[at].row.answers(id), group.row.answers(id), draft)
      }
  }

  claim if succeeds {
    keeps_other_features(before, study.matrix.features, id, draft)
  }

  claim if succeeds {
    any feature in study.matrix.features {
      feature.id == id
        and is_as_drafted(feature, draft)
        and (feature.unit else "") == naming.tidy(draft.unit)
    }
  }

  if draft.original is some(original) and study.matrix.feature(original.id) != original {
    fail changed_elsewhere("feature")
  }

  if draft.original is none and study.matrix.features.size >= max_features {
    fail Refusal { reason: "A matrix can have up to {max_features} features." }
  }

  feature = checked_feature(draft, study.matrix)

  // A new feature has no dependents yet, so any parent is outside its family.
  prove every column in 0..before.size {
    if draft.original is none { not is_in_family(column, feature.id, before) }
  }

  renames = renames_of(draft)
  features = with_feature(study.matrix.features, feature, renames)
  prove every was in before {
    every other in features {
      if is_updated(was, other, feature.id, renames) {
        other.id == was.id and is_kept(was, other, id, draft)
      }
    }
  } by {
    updating_keeps_a_feature(was, other, id, renames, draft)
  }

  prove (feature.unit else "") == naming.tidy(draft.unit) and id == feature.id
  prove every row: Row {
    every new_row: Row {
      if is_carried_over(row, new_row, feature, renames) {
        is_saved_as(row.answers(id), new_row.answers(id), draft)
      }
    }
  } by {
    carrying_over_follows_the_draft(row, new_row, feature, renames, draft)
  }

  save_traits(edit study, features, feature, renames)
}

fn renames_of(draft: Draft) -> Renames {
  claim are_renames_of(result, draft)

  var renames = Renames()
  for value in draft.values {
    if value.was is some(was) { renames[was] = naming.tidy(value.name) }
  }

  renames
}

// Puts the feature in place of the one with its id, or adds it.
fn with_feature(features: [Feature], feature: Feature, renames: Renames) -> List<Feature>
    fails Refusal {
  proved require have_distinct_ids(features) and have_earlier_parents(features)
  proved require has_new_names(feature, renames)
  proved require if feature.need is some(need) { has_outside_parent(need, feature.id, features) }
  claim if succeeds {
    have_distinct_ids(result) and have_earlier_parents(result) and result.has(feature)
  }

  claim if succeeds {
    every was in features {
      was.id == feature.id or any other in result { is_updated(was, other, feature.id, renames) }
    }
  }

  claim if succeeds {
    every other in result {
      other == feature or any was in features { was.id == other.id }
    }
  }

  var changed = List<Feature>()
  for at, other in features {
    invariant changed.size == at and every column in 0..at {
      changed[column].id == features[column].id
        and if features[column].id == feature.id {
          changed[column] == feature
        } else {
          is_updated(features[column], changed[column], feature.id, renames)
        }
    }

    changed.push(
      if other.id == feature.id { feature } else { updated_dependent(other, feature.id, renames) }
    )
  }

  if feature.unit is not none { conversion.check_no_dependents(feature, features) }
  if not features.any(other => other.id == feature.id) { changed.push(feature) }

  // A dependent may now come before its parent, but none depends on itself, so none is left out.
  ordered = in_family_order(changed)
  proof no_feature_is_lost(features, changed, ordered, feature, renames)
  ordered
}

// Brings a dependent of `parent` into line with that one's new values.
fn updated_dependent(feature: Feature, parent: FeatureId, renames: Renames) -> Feature
    fails Refusal {
  claim if succeeds { is_updated(feature, result, parent, renames) }

  need = feature.need else return feature
  if need.parent != parent { return feature }

  values = need.values.filter_map(value => renames.get(value))
  if values.is_empty() {
    fail Refusal {
      reason: "{feature.name} depends on “{need.values.join(" or ")}”. Change that feature first.",
    }
  }

  Feature { ..feature, need: Need { parent, values } }
}

// Gives the study its new features, and brings each trait for the saved one into line with it.
fn save_traits(edit study: Study, features: List<Feature>, feature: Feature, renames: Renames)
    fails Refusal {
  spec before = old study.matrix.features
  spec id = feature.id
  proved require have_distinct_ids(features) and have_earlier_parents(features)
  proved require keeps_other_values(before, features, id) and features.has(feature)
  proved require has_new_names(feature, renames)
  proved require every was in before {
    was.id != id or was.unit is none or feature.unit is not none
  }

  claim never panics
  claim if fails { identical(study, old study) }
  claim if succeeds {
    keeps_other_cells(old study, study, id)
      and study.hidden == old study.hidden
      and study.first_question == old study.first_question
      and study.matrix.features == features
  }

  claim if succeeds {
    is_carried_over((old study).specimen, study.specimen, feature, renames)
      and every at, group in study.matrix.groups {
        is_carried_over((old study).matrix.groups[at].row, group.row, feature, renames)
      }
  }

  var groups = List<Group>()
  for at, group in study.matrix.groups {
    invariant groups.size == at and every line, done in groups {
      was = study.matrix.groups[line]
      (done.id, done.name, done.note) == (was.id, was.name, was.note)
        and agree_outside(was.row, done.row, id)
        and is_carried_over(was.row, done.row, feature, renames)
        and is_listed(done.row, features)
    }

    row = saved_row(group.row, feature, renames, group.name)
    proof stays_listed(group.row, before, row, features, id)
    groups.push(Group { ..group, row })
  }

  specimen = saved_row(study.specimen, feature, renames, "the specimen")
  proof stays_listed(study.specimen, before, specimen, features, id)
  study = Study { ..study, matrix: Matrix { features, groups }, specimen }
}

// Values are renamed first, so one save can put "none" right as "0" and give the unit.
fn saved_row(row: Row, feature: Feature, renames: Renames, owner: Str) -> Row fails Refusal {
  spec id = feature.id
  claim if succeeds {
    differs_only_in(row, result, id, result.answers(id))
      and agree_outside(row, result, id)
      and is_carried_over(row, result, feature, renames)
  }

  answers = renamed(row.answers(feature.id), renames)
  unit = feature.unit else return row.recording(feature.id, answers)
  row.recording(feature.id, conversion.converted(answers, feature, unit, owner))
}

// A trait that loses its only value becomes unknown.
fn renamed(answers: [Answer], renames: Renames) -> List<Answer> {
  claim are_renamed(answers, result, renames) and result.size <= answers.size

  answers.filter_map(answer => {
    :value(value) = answer else return answer
    Answer.value(try renames.get(value))
  })
}

// A cell follows the draft's values, and then if there's a unit, those become a range.
spec fn is_saved_as(before: [Answer], after: [Answer], draft: Draft) -> Bool {
  unit = Unit.of(naming.tidy(draft.unit)) else return follows_draft(before, after, draft)
  any between: List<Answer> {
    follows_draft(before, between, draft) and is_converted(between, after, unit)
  }
}

// A cell keeps "not applicable" or its range, and has the new name of each of its values that the
// draft keeps.
spec fn follows_draft(before: [Answer], after: [Answer], draft: Draft) -> Bool {
  agree_but_for_values(before, after)
    and (every answer in after {
      if answer is :value(name) {
        any earlier in before { earlier is :value(was) and gives_name(draft, was, name) }
      }
    })
    and every answer in before {
      if answer is :value(was) and keeps_value(draft, was) {
        any later in after { later is :value(name) and gives_name(draft, was, name) }
      }
    }
}

spec fn agree_but_for_values(before: [Answer], after: [Answer]) -> Bool {
  every answer: Answer {
    answer is :value(_) or before.has(answer) == after.has(answer)
  }
}

spec fn keeps_other_features(
  before: [Feature],
  after: [Feature],
  id: FeatureId,
  draft: Draft,
) -> Bool {
  (every was in before {
    was.id == id or any feature in after { is_kept(was, feature, id, draft) }
  })
    and every feature in after {
      feature.id == id or any was in before { was.id == feature.id }
    }
}

// Another feature is unchanged, except that what it needs of feature `id` follows the draft.
spec fn is_kept(before: Feature, after: Feature, id: FeatureId, draft: Draft) -> Bool {
  if before.need is some(need) and need.parent == id {
    after == Feature { ..before, need: after.need }
      and after.need is some(now)
      and now.parent == id
      and (every name in now.values {
        any was in need.values { gives_name(draft, was, name) }
      })
      and every was in need.values {
        if keeps_value(draft, was) {
          any name in now.values { gives_name(draft, was, name) }
        }
      }
  } else {
    after == before
  }
}

spec fn keeps_value(draft: Draft, was: Text) -> Bool {
  any value in draft.values { value.was == was }
}

spec fn gives_name(draft: Draft, was: Text, name: Text) -> Bool {
  any value in draft.values { value.was == was and naming.tidy(value.name) == name }
}
