// What the key tells its reader about the features that it doesn't use as they might expect.
import ./branching { Branch }
import ./features { Feature }
import ./key_features { max_values }
import ./matrix { Matrix }

// Tells the key's reader which features it leaves out, in a sentence for each reason that applies.
pub fn omissions(matrix: Matrix) -> List<Text> {
  kept = key_features.usable(matrix)
  var too_fine = List<Text>(), dependents = List<Text>()
  for feature in matrix.features {
    if kept.has(feature) { continue }
    if feature.values.size > max_values {
      too_fine.push("“{feature.name}”")
    } else if feature.need is some(need) and matrix.feature(need.parent) is some(parent) {
      dependents.push("“{feature.name}” (on “{parent.name}”)")
    }
  }

  var sentences = List<Text>()
  if not too_fine.is_empty() {
    sentences.push("Left out for having more than {max_values} values: {too_fine.join(", ")}.")
  }

  if not dependents.is_empty() {
    sentences.push("Left out for depending on a feature that's left out: {dependents.join(", ")}.")
  }

  sentences
}

// Tells the curator why the key that was built for their choice doesn't begin with it, if it
// doesn't.
pub fn why_not_first(chosen: Feature, root: Branch, matrix: Matrix) -> Text? {
  if root is :question(feature, _) and feature.id == chosen.id { return none }

  reason = if chosen.values.size > max_values {
    "it has more than {max_values} values"
  } else if chosen.need is some(need) and matrix.feature(need.parent) is some(parent) {
    "it depends on “{parent.name}”, which has to be asked about before it"
  } else {
    "it tells no two groups apart, and is worth nothing as a question"
  }

  "The key can't begin with “{chosen.name}”, since {reason}. This is the Automatic key."
}
