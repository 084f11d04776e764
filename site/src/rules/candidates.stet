// Which groups a specimen could belong to.
import ./features { Feature }
import ./matrix { Group, Matrix }
import ./ranges { Range }
import ./traits { FeatureId, Row, meet }

// The features that rule a group out. What's entered for a dependent feature counts only while the
// specimen shows its parent.
pub fn mismatches(specimen: Row, group: Row, features: [Feature]) -> List<Feature> {
  claim every feature in result { are_recorded_differently(specimen, group, feature.id) }

  // If the group lacks a parent, then that's the reason, and not whatever is recorded under it.
  features.filter(feature => {
    rules_out(feature, specimen, group, features) and feature.absent_parent(group, features) is none
  })
}

fn rules_out(feature: Feature, specimen: Row, group: Row, features: [Feature]) -> Bool {
  specimen.clashes_with(group, feature.id) and feature.applies_to(specimen, features)
}

pub fn could_be(specimen: Row, group: Row, features: [Feature]) -> Bool {
  claim result == not any feature in features {
    are_recorded_differently(specimen, group, feature.id) and feature.applies_to(specimen, features)
  }

  not features.any(feature => rules_out(feature, specimen, group, features))
}

pub fn remaining(matrix: Matrix, specimen: Row) -> List<Group> {
  claim every group in matrix.groups {
    result.has(group) == could_be(specimen, group.row, matrix.features)
  }

  matrix.groups.filter(group => could_be(specimen, group.row, matrix.features))
}

// How much of what's been seen on a specimen a group's record bears out.
pub data Support { matching: List<Feature>, unrecorded: List<Feature> }

pub fn support(specimen: Row, group: Row, features: [Feature]) -> Support {
  seen = features.filter(
    feature => specimen.knows(feature.id) and feature.applies_to(specimen, features)
  )
  Support {
    matching: seen.filter(
      feature => group.knows(feature.id) and not specimen.clashes_with(group, feature.id)
    ),
    unrecorded: seen.filter(feature => not group.knows(feature.id)),
  }
}

// Neither trait is unknown, and they have no answer in common.
spec fn are_recorded_differently(a: Row, b: Row, feature: FeatureId) -> Bool {
  a.answers(feature).size > 0 and b.answers(feature).size > 0 and every ours in a.answers(feature) {
    every theirs in b.answers(feature) { not meet(ours, theirs) }
  }
}

// `vaguer` is `row` with any number of its traits made unknown.
spec fn knows_less(vaguer: Row, row: Row) -> Bool {
  every id: FeatureId {
    vaguer.answers(id).size == 0 or vaguer.answers(id) == row.answers(id)
  }
}

// An unknown trait never rules out a candidate, whether it's the specimen's or the group's.
pub proof fn forgetting_keeps_a_candidate(
  features: [Feature],
  specimen: Row,
  group: Row,
  vaguer_specimen: Row,
  vaguer_group: Row,
) {
  require knows_less(vaguer_specimen, specimen) and knows_less(vaguer_group, group)
  require could_be(specimen, group, features)
  claim could_be(vaguer_specimen, vaguer_group, features)

  prove every feature in features {
    not feature.applies_to(vaguer_specimen, features) or feature.applies_to(specimen, features)
  } by {
    knowing_more_keeps_a_feature(feature, vaguer_specimen, specimen, features)
  }
}

proof fn knowing_more_keeps_a_feature(
  feature: Feature,
  vaguer: Row,
  row: Row,
  features: [Feature],
) {
  require knows_less(vaguer, row)
  claim if feature.applies_to(vaguer, features) { feature.applies_to(row, features) }

  need = feature.need else return
  at = features.find_where(other => other.id == need.parent) else return
  knowing_more_keeps_a_feature(features[at], vaguer, row, features[..at])
}

// A specimen that has a group's recorded traits is never told that it isn't of that group.
pub proof fn a_group_matches_itself(features: [Feature], group: Row) {
  claim could_be(group, group, features)
}

// A measurement never rules out a group whose range has a number of the specimen's, even at its
// end.
pub proof fn a_shared_number_keeps_a_candidate(
  features: [Feature],
  specimen: Row,
  group: Row,
  id: FeatureId,
  seen: Range,
  recorded: Range,
  number: Int,
) {
  require specimen.answers(id) == [:range(seen)] and group.answers(id) == [:range(recorded)]
  require seen.has(number) and recorded.has(number)
  claim every feature in features {
    if feature.id == id { not rules_out(feature, specimen, group, features) }
  }
}
