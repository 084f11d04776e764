// The lemmas behind the claims about pairs. They name features by their columns.
part of look_alikes

spec fn lists_dependents(dependents: [List<Size>], features: [Feature]) -> Bool {
  dependents.size == features.size and every parent in 0..features.size {
    every column: Size {
      dependents[parent].has(column)
        == (parent < column < features.size
          and features[column].need?.parent == features[parent].id)
    }
  }
}

spec fn family_tells(head: Int, features: [Feature], a: Row, b: Row, hidden: FeatureId?) -> Bool {
  0 <= head < features.size and tells(features[head], features[head + 1..], a, b, hidden)
}

spec fn root_tells(head: Int, features: [Feature], a: Row, b: Row, hidden: FeatureId?) -> Bool {
  family_tells(head, features, a, b, hidden) and features[head].need is none
}

spec fn family_hangs_on(head: Int, spot: Size, features: [Feature], a: Row, b: Row) -> Bool {
  spot < features.size
    and family_tells(head, features, a, b, none)
    and not family_tells(head, features, a, b, features[spot].id)
}

spec fn opens_a_clue(
  head: Int,
  answer: Answer,
  features: [Feature],
  a: Row,
  b: Row,
  hidden: FeatureId?,
) -> Bool {
  0 <= head and any column in head + 1..features.size {
    features[column].is_opened_by(features[head].id, answer)
      and family_tells(column, features, a, b, hidden)
  }
}

// The feature at the top of this one's chain of parents.
spec fn root_of(column: Int, features: [Feature]) -> Int {
  decreases max(column, 0)

  need = features.get(column)?.need else return column
  parent = features[..column].find_where(feature => feature.id == need.parent) else return column
  root_of(parent, features)
}

// What `tells` says, in terms of columns.
proof fn unfold_family(head: Int, features: [Feature], a: Row, b: Row, hidden: FeatureId?) {
  require 0 <= head < features.size

  spec id = features[head].id
  claim family_tells(head, features, a, b, hidden)
    == (id != hidden and every answer: Answer {
      if a.allows(id, answer) and b.allows(id, answer) {
        opens_a_clue(head, answer, features, a, b, hidden)
      }
    })
}

proof fn hiding_never_helps(
  feature: Feature,
  later: [Feature],
  a: Row,
  b: Row,
  hidden: FeatureId?,
) {
  about tells(feature, later, a, b, hidden)

  decreases later.size

  claim if tells(feature, later, a, b, hidden) { tells(feature, later, a, b, none) }

  prove every at in 0..later.size {
    if tells(later[at], later[at + 1..], a, b, hidden) {
      tells(later[at], later[at + 1..], a, b, none)
    }
  } by {
    hiding_never_helps(later[at], later[at + 1..], a, b, hidden)
  }
}

proof fn hiding_spares_other_families(head: Int, hidden: Int, features: [Feature], a: Row, b: Row) {
  require have_distinct_ids(features) and 0 <= hidden < features.size
  require root_of(head, features) != root_of(hidden, features)
    and family_tells(head, features, a, b, none)
  decreases features.size - head
  claim family_tells(head, features, a, b, features[hidden].id)

  prove every column in head + 1..features.size {
    if features[column].need?.parent == features[head].id
        and family_tells(column, features, a, b, none) {
      family_tells(column, features, a, b, features[hidden].id)
    }
  } by {
    hiding_spares_other_families(column, hidden, features, a, b)
  }
}

proof fn two_families_survive_hiding(second: Int, features: [Feature], a: Row, b: Row) {
  require have_distinct_ids(features) and root_tells(second, features, a, b, none)
  require any first in 0..second { root_tells(first, features, a, b, none) }
  claim every hidden in 0..features.size {
    are_told_apart(a, b, features, features[hidden].id)
  } by {
    prove every head in 0..=second {
      if root_tells(head, features, a, b, none) and head != root_of(hidden, features) {
        root_tells(head, features, a, b, features[hidden].id)
      }
    } by {
      hiding_spares_other_families(head, hidden, features, a, b)
    }
  }
}

proof fn family_skips_ignored_traits(
  head: Int,
  features: [Feature],
  a: Row,
  b: Row,
  other_a: Row,
  other_b: Row,
  hidden: FeatureId?,
) {
  require have_distinct_ids(features) and 0 <= head < features.size
  require differ_in_ignored_traits(a, other_a, features)
  require differ_in_ignored_traits(b, other_b, features)
  require features[head].absent_parent(a, features) is none
  require features[head].absent_parent(b, features) is none
  decreases features.size - head
  claim family_tells(head, features, a, b, hidden)
    == family_tells(head, features, other_a, other_b, hidden)

  id = features[head].id
  prove every answer: Answer {
    if a.allows(id, answer) and b.allows(id, answer) {
      opens_a_clue(head, answer, features, a, b, hidden)
        == opens_a_clue(head, answer, features, other_a, other_b, hidden)
    }
  } by {
    prove every column in head + 1..features.size {
      if features[column].is_opened_by(id, answer) {
        family_tells(column, features, a, b, hidden)
          == family_tells(column, features, other_a, other_b, hidden)
      }
    } by {
      // The first group could give this answer, so it doesn't lack the parent.
      opened_is_not_ignored(head, column, answer, features, a)

      // Nor does the second.
      opened_is_not_ignored(head, column, answer, features, b)
      family_skips_ignored_traits(column, features, a, b, other_a, other_b, hidden)
    }
  }
}

proof fn opened_is_not_ignored(
  parent: Int,
  column: Int,
  answer: Answer,
  features: [Feature],
  row: Row,
) {
  require have_distinct_ids(features) and 0 <= parent < column < features.size
  require features[parent].absent_parent(row, features) is none
  require row.allows(features[parent].id, answer)
  require features[column].is_opened_by(features[parent].id, answer)
  claim features[column].absent_parent(row, features) is none
}
