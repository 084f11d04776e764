// Which feature to look at next. Both the key and the help with a specimen go by this.
import ./cuts { parts }
import ./features { Feature }
import ./matrix { Group }
import ./ranges { Range }
import ./traits { Answer, FeatureId, Row }

// `worth` is how many groups the feature is expected to rule out, weighted by its ease.
pub data Suggestion { feature: Feature, worth: Int }

// The features that could be looked at now. `hidden` has those that can't be seen on this insect.
pub fn open_features(features: [Feature], seen: Row, hidden: [FeatureId]) -> List<Feature> {
  features.filter(
    feature => not seen.knows(feature.id)
      and not hidden.has(feature.id)
      and feature.applies_to(seen, features)
  )
}

// The features that would help to choose among the groups, best first.
pub fn suggest(
  features: [Feature],
  groups: [Group],
  seen: Row,
  hidden: [FeatureId] = [],
) -> List<Suggestion> {
  claim every suggestion in result { features.has(suggestion.feature) }
  claim every suggestion in result {
    suggestion.feature.applies_to(seen, features)
      and not seen.knows(suggestion.feature.id)
      and not hidden.has(suggestion.feature.id)
  }

  claim every suggestion in result {
    if suggestion.feature.need is some(need) { need.is_met_by(seen) }
  }

  visible = features.filter(feature => not hidden.has(feature.id))
  open_features(features, seen, hidden)
    .map(feature => Suggestion {
      feature,
      worth: worth(feature, visible, groups, feature.ease.weight),
    })
    .filter(suggestion => suggestion.worth > 0)
    .sorted_by(suggestion => (-suggestion.worth, -suggestion.feature.ease.weight))
}

// The features that could rule out some groups and keep others, by themselves or through a
// dependent, even if no two groups are known to differ in them. The easiest come first.
pub fn long_shots(
  features: [Feature],
  groups: [Group],
  seen: Row,
  hidden: [FeatureId],
) -> List<Feature> {
  claim every feature in result { feature.applies_to(seen, features) }

  visible = features.filter(feature => not hidden.has(feature.id))
  open_features(features, seen, hidden)
    .filter(feature => ease_of_narrowing(feature, visible, groups) > 0)
    .sorted_by(feature => -ease_of_narrowing(feature, visible, groups))
}

// The weight of the easiest way to rule out some groups and keep others, starting at this feature,
// or 0 if there's none. A way through a dependent is only as easy as its hardest step.
fn ease_of_narrowing(feature: Feature, features: [Feature], groups: [Group]) -> Int {
  answers = extreme_answers(feature, groups)
  if answers.any(answer => 0 < allowing(groups, feature.id, answer) < groups.size) {
    return feature.ease.weight
  }

  var best = 0
  for at, dependent in features {
    need = dependent.need else continue
    if need.parent == feature.id and groups.all(group => need.might_be_met_by(group.row)) {
      best = max(best, ease_of_narrowing(dependent, features[at + 1..], groups))
    }
  }

  min(best, feature.ease.weight)
}

// If any number fits some of the groups' ranges and not others, then the lowest or the highest
// does.
fn extreme_answers(feature: Feature, groups: [Group]) -> List<Answer> {
  if feature.unit is none { return feature.answers() }

  recorded = groups.filter_map(group => {
    if group.row.answers(feature.id) is [:range(range)] { some(range) } else { none }
  })

  lowest = recorded.map(range => range.low).min() else 0
  highest = recorded.map(range => range.top()).max() else 0
  [:range(Range.exactly(lowest)), :range(Range.exactly(highest)), :not_applicable]
}

pub fn allowing(groups: [Group], feature: FeatureId, answer: Answer) -> Int {
  groups.count(group => group.row.allows(feature, answer))
}

// A parent can also be worth asking about for the sake of a dependent. That takes two questions, so
// it counts for half, and it's only as easy as the harder of them.
fn worth(feature: Feature, features: [Feature], groups: [Group], weight: Int) -> Int {
  var best = weight * gain(feature, groups)
  for at, dependent in features {
    need = dependent.need else continue
    if need.parent != feature.id { continue }

    holders = groups.filter(group => need.might_be_met_by(group.row))
    later = worth(dependent, features[at + 1..], holders, min(weight, dependent.ease.weight))
    best = max(best, later.ceil_div(2))
  }

  best
}

// Takes each group in turn to be the specimen, and adds up how many others its answer rules out.
// A group with several answers is as likely to give one as another, and an unknown one adds
// nothing.
fn gain(feature: Feature, groups: [Group]) -> Int {
  if feature.unit is not none { return cuts.best(feature.id, groups).gain }

  var total = 0
  for answer in feature.answers() {
    ruled_out = groups.size - allowing(groups, feature.id, answer)
    for group in groups {
      answers = group.row.answers(feature.id)
      if answers.has(answer) { total += (ruled_out * parts).ceil_div(answers.size) }
    }
  }

  total
}
