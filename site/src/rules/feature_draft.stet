// A feature while it's being added or edited in its dialog. draft_checks.stet says whether it can
// be saved, and feature_saving.stet saves it.
import ./features { Ease, Feature }
import ./matrix { family_of, includes_dependents }
import ./naming
import ./study { next_id }
import ./traits { FeatureId }

// Saving relies on which parents are possible, so nothing here may be left to a guard.
must only panic explicitly

// `was` is the value's name before the edit, by which its cells follow a new name.
pub data ValueDraft { key id: Int, was: Text?, name: Text }

// `present` has the values of the parent that count as its being present. A `unit` that isn't blank
// makes the feature a measurement.
pub data Draft {
  original: Feature? = none,
  name: Text = "",
  values: List<ValueDraft> = [],
  ease: Ease = :easy,
  parent: FeatureId? = none,
  present: List<Text> = [],
  unit: Text = "",
}

// It has room for two values, and one that's left blank is dropped.
pub fn Draft.blank() -> Draft {
  Draft { values: List.filled_by(2, id => ValueDraft { id, was: none, name: "" }) }
}

pub fn Draft.of(feature: Feature) -> Draft {
  Draft {
    original: feature,
    name: feature.name,
    values: List.filled_by(feature.values.size, id => ValueDraft {
      id,
      was: feature.values[id],
      name: feature.values[id],
    }),
    ease: feature.ease,
    parent: feature.need?.parent,
    present: feature.need?.values else [],
    unit: feature.unit else "",
  }
}

pub fn Draft.has_unit(self) -> Bool { not naming.tidy(@unit).is_empty() }

// Adds a blank value, and returns its id.
pub fn Draft.add_value(edit self) -> Int {
  id = next_id(@values.map(value => value.id))
  @values.push(ValueDraft { id, was: none, name: "" })
  id
}

// A feature can't depend on itself, or on one of its own dependents.
pub fn Draft.possible_parents(self, features: [Feature]) -> List<Feature> {
  claim every parent in result { features.has(parent) }
  claim every column, feature in features {
    if @original is some(original) and result.has(feature) {
      not is_in_family(column, original.id, features)
    }
  }

  family = if @original is some(feature) { family_of(feature, features) } else { [] }
  prove every column, feature in features {
    if @original is some(original) and is_in_family(column, original.id, features) {
      any member in family { member.id == feature.id }
    }
  } by {
    if @original is some(original) { family_is_whole(family, original.id, column, features) }
  }

  features.filter(
    feature => not feature.values.is_empty() and not family.any(member => member.id == feature.id)
  )
}

// Guesses that all of the parent's values mean that it's present, apart from those that say it
// isn't.
pub fn Draft.depend_on(edit self, parent: Feature?) {
  @parent = parent?.id
  @present =
    (parent?.values else []).filter(value => value.lower_ascii() is not "absent" | "none" | "no")
}

// The feature in this column is feature `id`, or depends on it, directly or not.
pub spec fn is_in_family(column: Int, id: FeatureId, features: [Feature]) -> Bool {
  decreases max(column, 0)

  feature = features.get(column) else return false
  feature.id == id or any parent in 0..column {
    feature.need?.parent == features[parent].id and is_in_family(parent, id, features)
  }
}

proof fn family_is_whole(family: [Feature], id: FeatureId, column: Int, features: [Feature]) {
  require includes_dependents(family, features) and any head in family { head.id == id }
  require 0 <= column < features.size
  decreases column
  claim if is_in_family(column, id, features) {
    any member in family { member.id == features[column].id }
  }

  prove every parent in 0..column {
    if is_in_family(parent, id, features) {
      any member in family { member.id == features[parent].id }
    }
  } by {
    family_is_whole(family, id, parent, features)
  }
}
