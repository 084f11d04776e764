// Which features the key may ask about.
import ./features { Feature }
import ./matrix { Matrix, follows_parent }

// A group whose trait is unknown goes down every lead, so a question about a column of lengths with
// no unit would copy it into hundreds of branches. A measurement lists no values, and is cut in
// two.
pub const max_values = 12

// Leaves out each feature that has too many values, and all that depend on it, directly or not.
pub fn usable(matrix: Matrix) -> List<Feature> {
  claim every feature in result { matrix.features.has(feature) }
  claim every feature in matrix.features {
    result.has(feature) == (feature.values.size <= 12 and follows_parent(feature, result))
  }

  // A parent always comes before its dependents.
  var kept = List<Feature>()
  for feature in matrix.features {
    if feature.values.size > max_values { continue }
    if feature.need is some(need) and not kept.any(other => other.id == need.parent) { continue }
    kept.push(feature)
  }

  kept
}
