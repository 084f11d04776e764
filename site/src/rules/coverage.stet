// How each cell stands, given the features that it depends on, and how complete a matrix is.
import ./features { Feature }
import ./matrix { Matrix }
import ./traits { Row }

// With its parent absent, a cell is `moot`. If it has a value or a range all the same, that's
// `ignored`.
pub type Standing = recorded | unknown | moot(parent: Feature) | ignored(parent: Feature)

pub fn standing(feature: Feature, row: Row, features: [Feature]) -> Standing {
  if feature.absent_parent(row, features) is some(parent) {
    has_value = row.answers(feature.id).any(answer => answer is not :not_applicable)
    return if has_value { :ignored(parent) } else { :moot(parent) }
  }

  if row.knows(feature.id) { :recorded } else { :unknown }
}

pub fn count_unknown(matrix: Matrix) -> Int {
  matrix.groups.sum(
    group => matrix.features.count(
      feature => standing(feature, group.row, matrix.features) is :unknown
    )
  )
}
