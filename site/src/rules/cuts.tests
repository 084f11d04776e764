import ./advice
import ./features { Feature }
import ./helpers { four_lengths, matrix_of, random_survey, with_measurements }
import ./traits { Row }

fn split_of(traits: [Str]) -> Text {
  rows = List.filled_by(traits.size, at => "G{at},{traits[at]}")
  split = best(0, matrix_of(four_lengths[..2] + rows).groups)
  "{split.cut.map(cut => ranges.write_number(cut)) else "none"} gains {split.gain}"
}

test split_of {
  []                              => "none gains 0"
  ["1-2.5", "2-6", "5-12", "15+"] => "13.5 gains 360"
  ["1-2.5", "2-6", "5-12"]        => "3.75 gains 180"
  ["2-6", "6-12"]                 => "none gains 0"
  ["6.001-12", "2-6"]             => "6.0005 gains 120"
  ["3", "2", "1"]                 => "1.5 gains 240"
  ["1-2", "2-4", "4-6"]           => "3 gains 180"
  ["0+", "3+", "?"]               => "none gains 0"
  ["1-2", "1.5-3", "-", "?"]      => "none gains 240"
  ["1-2", "4", "-", "?"]          => "3 gains 360"
  ["-", "?"]                      => "none gains 0"
}

// Every cut that lies halfway across a gap between two ranges, in which no other begins or ends.
// The lowest comes first.
fn plain_cuts(feature: FeatureId, groups: [Group]) -> List<Int> {
  recorded = groups
    .flat_map(group => group.row.answers(feature).list())
    .filter_map(answer => if answer is :range(range) { some(range) } else { none })
  ends = recorded.map(range => range.low) + recorded.filter_map(range => range.high)
  var cuts = List<Int>()
  for lower in recorded {
    high = lower.high else continue
    for upper in recorded {
      if high < upper.low and not ends.any(end => high < end < upper.low) {
        expect (high + upper.low) % 2 == 0
        cuts.push((high + upper.low) / 2)
      }
    }
  }

  cuts.sorted()
}

// What a hard feature would be worth that had the leads as its values.
fn plain_gain(cut: Int?, feature: FeatureId, groups: [Group]) -> Int {
  stand_in = Feature { id: feature, name: "", values: ["under", "at least", "any"], ease: :hard }
  recast = groups.map(group => {
    answers = group.row.answers(feature).flat_map(answer => {
      :range(range) = answer else return [answer].list()
      at = cut else return [Answer.value("any")].list()
      var leads = List<Answer>()
      if range.low < at { leads.push(:value("under")) }
      if (range.high else at) >= at { leads.push(:value("at least")) }
      leads
    })

    Group { ..group, row: Row {}.recording(feature, answers) }
  })

  advice.suggest([stand_in], recast, Row {}).first()?.worth else 0
}

test "the best cut is the lowest of those that would be worth most as a feature" (seed: u64) {
  matrix = with_measurements(random_survey(seed, Size(seed % 12), feature_count: 4), seed)
  for feature in matrix.features.filter(feature => feature.unit is not none) {
    (id, groups) = (feature.id, matrix.groups)
    cuts = plain_cuts(id, groups)
    most = cuts.map(cut => plain_gain(cut, id, groups)).max() else plain_gain(none, id, groups)
    split = best(id, groups)
    expect split.cut.map(cut => Int(cut))
      == cuts.first_where(cut => plain_gain(cut, id, groups) == most)
    expect split.gain == most
    expect split.has_not_applicable
      == groups.any(group => group.row.answers(id).has(:not_applicable))
  }
}
