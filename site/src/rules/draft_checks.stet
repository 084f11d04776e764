// Whether a draft can be saved, and the feature that it then is.
import ./feature_draft { Draft, is_in_family }
import ./features { Feature, Need, Unit }
import ./matrix { Matrix, can_meet }
import ./naming
import ./refusal { Refusal }
import ./study { next_id }
import ./traits { FeatureId }
import ./value_text

// Saving relies on these checks, so none may be left to a guard.
must only panic explicitly

// A measurement lists no values. Any that its draft keeps are still checked, since its traits take
// their new names before they become ranges.
pub fn checked_feature(draft: Draft, matrix: Matrix) -> Feature fails Refusal {
  claim if succeeds {
    result.id == (draft.original?.id else next_id(matrix.features.map(feature => feature.id)))
  }

  claim if succeeds {
    is_as_drafted(result, draft)
      and (result.unit else "") == naming.tidy(draft.unit)
      and (result.unit is not none
        or (draft.original?.unit is none and names_kept_values(result.values, draft)))
  }

  claim if succeeds and result.need is some(need) {
    has_outside_parent(need, draft.original?.id, matrix.features)
  }

  unit = checked_unit(draft)
  id = draft.original?.id else next_id(matrix.features.map(feature => feature.id))
  name = naming.tidy(draft.name)
  if name.is_empty() { fail Refusal { reason: "Give the feature a name." } }
  if matrix.feature_named(name) is some(other) and other.id != id {
    fail Refusal { reason: "There's already a feature called “{other.name}”." }
  }

  values = checked_values(draft)
  if draft.original?.unit is not none and not values.is_empty() {
    fail Refusal { reason: "A measurement has no values." }
  }

  need = checked_need(draft, matrix)
  Feature { id, name, values: if unit is none { values } else { [] }, ease: draft.ease, need, unit }
}

fn checked_unit(draft: Draft) -> Unit? fails Refusal {
  if not draft.has_unit() {
    if draft.original?.unit is none { return none }
    fail Refusal { reason: "A measurement needs a unit. Only Undo gives it values again." }
  }

  Unit.of(naming.tidy(draft.unit))
    else fail Refusal { reason: "A unit is one word of letters, such as mm or segments." }
}

fn checked_values(draft: Draft) -> List<Text> fails Refusal {
  claim if succeeds { names_kept_values(result, draft) }

  var names = List<Text>()
  for value in draft.values {
    if value.was is none and draft.has_unit() { continue }

    name = naming.tidy(value.name)
    if name.is_empty() {
      was = value.was else continue
      fail Refusal { reason: "Give the value “{was}” a name, or remove it." }
    }

    if not value_text.can_be_value(name) {
      fail Refusal {
        reason: "“{name}” can't be a value, since it would mean something else in a cell.",
      }
    }

    if names.any(other => naming.is_same_name(other, name)) {
      fail Refusal { reason: "“{name}” is listed twice." }
    }

    names.push(name)
  }

  names
}

fn checked_need(draft: Draft, matrix: Matrix) -> Need? fails Refusal {
  claim if succeeds { result?.parent == draft.parent }
  claim if succeeds and result is some(need) {
    has_outside_parent(need, draft.original?.id, matrix.features)
  }

  id = try draft.parent
  parents = draft.possible_parents(matrix.features)
  parent = parents.first_where(feature => feature.id == id)
    else fail Refusal { reason: "Choose another feature to depend on." }

  values = parent.values.filter(value => draft.present.has(value))
  if values.is_empty() {
    fail Refusal { reason: "Tick the values of {parent.name} that mean it's present." }
  }

  Need { parent: id, values }
}

pub spec fn is_as_drafted(feature: Feature, draft: Draft) -> Bool {
  feature.name == naming.tidy(draft.name)
    and feature.ease == draft.ease
    and feature.need?.parent == draft.parent
}

spec fn names_kept_values(names: [Text], draft: Draft) -> Bool {
  every value in draft.values { value.was is none or names.has(naming.tidy(value.name)) }
}

// The need can be met, by a feature that's outside the family of feature `id`.
pub spec fn has_outside_parent(need: Need, id: FeatureId?, features: [Feature]) -> Bool {
  any column in 0..features.size {
    can_meet(features[column], need)
      and if id is some(head) { not is_in_family(column, head, features) }
  }
}
