// Which features the key may ask about.
import ./features { Feature }
import ./matrix { Matrix, follows_parent }

// A group whose trait is unknown goes down every lead, so a question about a column of lengths with
// no unit would copy it into hundreds of branches. A measurement lists no values, and is cut in
// two.
pub const max_values = 12

// Leaves out each feature that has too many values, and all that depend on it, directly or not.
pub fn usable(matrix: Matrix) -> List<Feature> {
  claim every feature in result { matrix.features.has(feature) }
  claim every feature in matrix.features {
    result.has(feature) == (feature.values.size <= 12 and follows_parent(feature, result))
  }

  // A parent always comes before its dependents.
  var kept = List<Feature>()
  for feature in matrix.features {
    if feature.values.size > max_values { continue }
    if feature.need is some(need) and not kept.any(other => other.id == need.parent) { continue }
    kept.push(feature)
  }

  kept
}

// Tells the key's reader which features it leaves out, in a sentence for each reason that applies.
pub fn omissions(matrix: Matrix) -> List<Text> {
  kept = usable(matrix)
  var too_fine = List<Text>(), dependents = List<Text>()
  for feature in matrix.features {
    if kept.has(feature) { continue }
    if feature.values.size > max_values {
      too_fine.push("“{feature.name}”")
    } else if feature.need is some(need) and matrix.feature(need.parent) is some(parent) {
      dependents.push("“{feature.name}” (on “{parent.name}”)")
    }
  }

  var sentences = List<Text>()
  if not too_fine.is_empty() {
    sentences.push("Left out for having more than {max_values} values: {too_fine.join(", ")}.")
  }

  if not dependents.is_empty() {
    sentences.push("Left out for depending on a feature that's left out: {dependents.join(", ")}.")
  }

  sentences
}
