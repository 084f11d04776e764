import ./helpers { random_relatives, random_survey }

fn plain_family(head: Feature, features: [Feature]) -> List<Feature> {
  dependents = features.filter(feature => feature.need?.parent == head.id)
  [head] + dependents.flat_map(dependent => plain_family(dependent, features))
}

test "each feature is followed by its family, and siblings keep their order" (seed: u64) {
  for matrix in [random_relatives(seed), random_survey(seed, group_count: 0)] {
    for features in [matrix.features, matrix.features.reversed()] {
      roots = features.filter(feature => feature.need is none)
      expect in_family_order(features) == roots.flat_map(root => plain_family(root, features))
      for head in features {
        expect family_of(head, features) == plain_family(head, features)
      }
    }
  }
}

fn needing(id: FeatureId, parent: FeatureId) -> Feature {
  Feature { id, name: "F{id}", need: Need { parent, values: ["x"] } }
}

test "a feature in a circle, or with no parent to be found, is left out" {
  root = Feature { id: 0, name: "Root" }
  expect in_family_order([needing(1, 2), needing(2, 1), root, needing(3, 3), needing(4, 9)])
    == [root]
}
