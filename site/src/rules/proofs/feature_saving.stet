// Why saving a feature keeps the matrix's conditions, and loses no other feature.
part of feature_saving

spec fn are_renames_of(renames: Renames, draft: Draft) -> Bool {
  (every was, name in renames { gives_name(draft, was, name) }) and every value in draft.values {
    if value.was is some(was) { renames.has(was) }
  }
}

spec fn are_renamed(before: [Answer], after: [Answer], renames: Renames) -> Bool {
  agree_but_for_values(before, after)
    and (every answer in after {
      if answer is :value(name) {
        any earlier in before { earlier is :value(was) and renames.get(was) == name }
      }
    })
    and every answer in before {
      if answer is :value(was) and renames.get(was) is some(name) { after.has(:value(name)) }
    }
}

// The row's values for the feature are renamed, and then if there's a unit, they become a range.
spec fn is_carried_over(row: Row, new_row: Row, feature: Feature, renames: Renames) -> Bool {
  (before, after) = (row.answers(feature.id), new_row.answers(feature.id))
  unit = feature.unit else return are_renamed(before, after, renames)
  any between: List<Answer> {
    are_renamed(before, between, renames) and is_converted(between, after, unit)
  }
}

// The feature lists each value's new name, unless it's a measurement.
spec fn has_new_names(feature: Feature, renames: Renames) -> Bool {
  feature.unit is not none or every _, name in renames { feature.values.has(name) }
}

spec fn is_updated(before: Feature, after: Feature, id: FeatureId, renames: Renames) -> Bool {
  if before.need is some(need) and need.parent == id {
    after == Feature { ..before, need: after.need }
      and after.need is some(now)
      and now.parent == id
      and now.values.size > 0
      and (every name in now.values {
        any was in need.values { renames.get(was) == name }
      })
      and every was in need.values {
        if renames.get(was) is some(name) { now.values.has(name) }
      }
  } else {
    after == before
  }
}

// `after` is `before` with the feature in its old column, or else at the end.
spec fn is_revision(
  before: [Feature],
  after: [Feature],
  feature: Feature,
  renames: Renames,
) -> Bool {
  before.size <= after.size
    and after.has(feature)
    and have_distinct_ids(after)
    and (every column in before.size..after.size { after[column] == feature })
    and every column, was in before {
      if was.id == feature.id {
        after[column] == feature
      } else {
        is_updated(was, after[column], feature.id, renames)
      }
    }
}

// The features outside the family are reached as before. The saved feature's parent is one of
// those, so it's reached too, and then so is its family.
proof fn no_feature_is_lost(
  before: [Feature],
  after: [Feature],
  ordered: [Feature],
  feature: Feature,
  renames: Renames,
) {
  require have_earlier_parents(before) and is_revision(before, after, feature, renames)
  require is_closed(ordered, after)
  require if feature.need is some(need) { has_outside_parent(need, feature.id, before) }
  claim every other in after { ordered.has(other) }

  prove every column in 0..before.size {
    if not is_in_family(column, feature.id, before) { ordered.has(after[column]) }
  } by {
    column_is_reached(column, before, after, ordered, feature, renames)
  }

  prove every column in 0..before.size { ordered.has(after[column]) } by {
    column_is_reached(column, before, after, ordered, feature, renames)
  }
}

spec fn is_closed(ordered: [Feature], features: [Feature]) -> Bool {
  includes_dependents(ordered, features) and every feature in features {
    if feature.need is none { ordered.has(feature) }
  }
}

proof fn column_is_reached(
  column: Int,
  before: [Feature],
  after: [Feature],
  ordered: [Feature],
  feature: Feature,
  renames: Renames,
) {
  require have_earlier_parents(before) and is_revision(before, after, feature, renames)
  require is_closed(ordered, after) and 0 <= column < before.size
  require ordered.has(feature) or not is_in_family(column, feature.id, before)
  decreases column
  claim ordered.has(after[column])

  if before[column].id == feature.id { return }
  need = before[column].need else return
  prove every parent in 0..column {
    if before[parent].id == need.parent { ordered.has(after[parent]) }
  } by {
    column_is_reached(parent, before, after, ordered, feature, renames)
  }
}

proof fn updating_keeps_a_feature(
  before: Feature,
  after: Feature,
  id: FeatureId,
  renames: Renames,
  draft: Draft,
) {
  require are_renames_of(renames, draft) and is_updated(before, after, id, renames)
  claim after.id == before.id and is_kept(before, after, id, draft)
}

proof fn carrying_over_follows_the_draft(
  row: Row,
  new_row: Row,
  feature: Feature,
  renames: Renames,
  draft: Draft,
) {
  require are_renames_of(renames, draft) and (feature.unit else "") == naming.tidy(draft.unit)
  claim if is_carried_over(row, new_row, feature, renames) {
    is_saved_as(row.answers(feature.id), new_row.answers(feature.id), draft)
  }

  prove Unit.of(naming.tidy(draft.unit)) == feature.unit
}
