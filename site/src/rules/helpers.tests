import random

import ./features { Ease, Feature, Need, Unit }
import ./matrix { Group, Matrix }
import ./notation
import ./ranges { Range }
import ./spreadsheet
import ./study { Study }
import ./traits { Answer, Row }

// The first lines of a file in which Veins depends on Wings. Its groups' rows come next.
pub const wings_veins_tail: List<Text> = [
  "Group,Wings,Veins,Tail",
  "#values,present/absent,few/many,short/long",
  "#parent,,Wings",
  "#present,,present",
]

pub const four_lengths: List<Text> = [
  "Group,Length", "#unit,mm", "Midges,1-2.5", "Ants,2-6", "Bees,5-12", "Mantises,15+",
]

pub const winged_spans: List<Text> = [
  "Group,Wings,Span", "#values,present/absent", "#unit,,mm", "#parent,,Wings", "#present,,present",
  "Flies,present,3-5", "Moths,present,10-20", "Caddisflies,present,?", "Fleas,absent,",
]

// Builds a matrix from the lines of a CSV file, in which "/" separates a cell's values.
pub fn matrix_of(lines: [Text]) -> Matrix { spreadsheet.read(lines.join("\n")) }

// Builds a row from the names of features and each one's trait, written in full.
pub fn row_of(matrix: Matrix, cells: [(Str, Str)]) -> Row {
  var row = Row {}
  for (name, text) in cells {
    feature = matrix.feature_named(name) else panic("there's no such feature")
    row.record(feature.id, notation.read_imported(text, feature, feature.values))
  }

  row
}

// Each group's trait for the feature, written with no unit.
pub fn column(matrix: Matrix, feature_name: Str) -> List<Text> {
  feature = matrix.feature_named(feature_name) else panic("there's no such feature")
  matrix.groups.map(group => notation.write(group.row.answers(feature.id)))
}

// Tips depend on Veins, which depend on Wings. The specimen has one pair, and its veins are hidden.
pub fn veined_study() -> Study {
  matrix = matrix_of([
    "Group,Wings,Veins,Tips,Tail",
    "#values,two/one/none,net/few,forked/plain,short/long",
    "#parent,,Wings,Veins",
    "#present,,two/one,net",
    "Ants,two/none,few,,short",
    "Flies,one,few,,-",
  ])
  Study { matrix, specimen: row_of(matrix, [("Wings", "one")]), hidden: [1] }
}

// A small matrix with chains of dependent features, and every kind of cell in every place.
pub fn random_matrix(seed: u64) -> Matrix {
  var rng = random.new(seed), features = List<Feature>()
  for id in 0..1 + rng.below(5) {
    values: List<Text> = if rng.below(2) == 0 { ["x", "y"] } else { ["x", "y", "z"] }
    var feature = Feature { id, name: "F{id}", values, ease: Ease.all[rng.below(3)] }
    if id > 0 and rng.below(2) == 0 {
      present: List<Text> = if rng.below(2) == 0 { ["x"] } else { ["x", "y"] }
      feature.need = Need { parent: rng.below(id), values: present }
    }

    features.push(feature)
  }

  var groups = List<Group>()
  for id in 0..rng.below(7) {
    groups.push(Group { id, name: "G{id}", row: random_row(features, u64(rng.below(1 << 30))) })
  }

  Matrix { features, groups }
}

pub fn random_row(features: [Feature], seed: u64) -> Row {
  var rng = random.new(seed), row = Row {}
  for feature in features {
    if feature.unit is not none {
      row.record(feature.id, random_measurement(edit rng))
      continue
    }

    answers = feature.answers()
    match rng.below(6) {
      0 => {}
      1 | 2 => row.record(feature.id, answers.filter(_ => rng.below(2) == 0))
      else => row.record(feature.id, [answers[rng.below(feature.values.size)]])
    }
  }

  row
}

// Ranges are drawn between these numbers: 0, 0.001, 1, 1.001, 2.5, 3, 7 and 999999.999. They're
// few, so that ranges often touch, or miss by a thousandth.
const drawn_ends: List<ranges.Amount> = [
  0,
  10,
  10_000,
  10_010,
  25_000,
  30_000,
  70_000,
  ranges.largest,
]

// Every answer that one insect could give. Drawn ranges that overlap share one of these numbers.
pub fn single_answers(feature: Feature) -> List<Answer> {
  numbers = if feature.unit is none { [] } else { drawn_ends.map(end => Range.exactly(end)) }
  numbers.map(number => Answer.range(number)) + feature.answers()
}

// Whether a trait is unknown, or has the answer that one insect gives.
pub fn has_single(recorded: [Answer], single: Answer) -> Bool {
  if (recorded, single) is ([:range(range)], :range(number)) {
    range.low <= number.low and (range.high is none or number.low <= (range.high else 0))
  } else {
    recorded.is_empty() or recorded.has(single)
  }
}

fn random_measurement(edit rng: random.Rng) -> List<Answer> {
  at = rng.below(drawn_ends.size)
  (low, high) = (drawn_ends[at], drawn_ends[min(at + rng.below(4), drawn_ends.size - 1)])
  match rng.below(10) {
    0 => []
    1 => [:not_applicable]
    2 => [:range(Range { low })]
    else => [:range(Range { low, high })]
  }
}

// Turns about two thirds of the features that have no dependents into measurements.
pub fn with_measurements(matrix: Matrix, seed: u64) -> Matrix {
  var rng = random.new(seed), features = matrix.features, groups = matrix.groups
  for edit feature in features {
    is_parent = matrix.features.any(other => other.need?.parent == feature.id)
    if is_parent or rng.below(3) == 0 { continue }
    feature = Feature { ..feature, values: [], unit: Unit.of("mm") }
    for edit group in groups { group.row.record(feature.id, random_measurement(edit rng)) }
  }

  Matrix { features, groups }
}

// A small matrix of groups that are much alike, in which most features have a parent. Dependents of
// one parent often need different values of it, and no feature's id is its column.
pub fn random_relatives(seed: u64) -> Matrix {
  var rng = random.new(seed), features = List<Feature>()
  for column in 0..2 + rng.below(6) {
    var feature = Feature { id: 20 - column, name: "F{column}", values: ["x", "y"] }
    if column > 0 and rng.below(5) > 0 {
      needs: List<List<Text>> = [["x"], ["y"], ["x", "y"]]
      feature.need = Need { parent: features[rng.below(column)].id, values: needs[rng.below(3)] }
    }

    features.push(feature)
  }

  var groups = List<Group>()
  for id in 0..5 {
    var row = random_row(features, u64(rng.below(1 << 30)))
    for feature in features {
      is_parent = features.any(other => other.need?.parent == feature.id)
      if is_parent and rng.below(2) == 0 { row.record(feature.id, [:value("x"), :value("y")]) }
    }

    groups.push(Group { id, name: "G{id}", row })
  }

  Matrix { features, groups }
}

// A matrix of a real survey's size, in which a third of the traits are unknown. A quarter of its
// features have a parent, and no id is a column or a row's place.
pub fn random_survey(seed: u64, group_count: Size = 30, feature_count: Size = 20) -> Matrix {
  var rng = random.new(seed), features = List<Feature>()
  for column in 0..feature_count {
    values: List<Text> = if rng.below(4) > 0 { ["x", "y"] } else { ["x", "y", "z"] }
    ease = Ease.all[rng.below(3)]
    var feature = Feature { id: 2 * (feature_count - column), name: "F{column}", values, ease }
    if column > 0 and rng.below(4) == 0 {
      parent = features[rng.below(column)]
      feature.need = Need { parent: parent.id, values: parent.values[..1 + rng.below(2)] }
    }

    features.push(feature)
  }

  var groups = List<Group>()
  for place in 0..group_count {
    var row = Row {}
    for feature in features {
      answers = feature.answers()
      match rng.below(12) {
        0..=3 => {}
        4 => row.record(feature.id, answers.filter(_ => rng.below(2) == 0))
        else => row.record(feature.id, [answers[rng.below(feature.values.size)]])
      }
    }

    groups.push(Group { id: 3 * (group_count - place), name: "G{place}", row })
  }

  Matrix { features, groups }
}

// Gives about half of the features 12 or 13 values, and has some of the groups record those.
pub fn with_long_lists(matrix: Matrix, seed: u64) -> Matrix {
  var rng = random.new(seed), features = matrix.features, groups = matrix.groups
  for edit feature in features {
    if rng.below(2) == 0 { continue }
    count = 12 + rng.below(2)
    while feature.values.size < count { feature.values.push("v{feature.values.size}") }
    for edit group in groups {
      if rng.below(3) == 0 {
        group.row.record(feature.id, [feature.answers()[rng.below(count + 1)]])
      }
    }
  }

  Matrix { features, groups }
}

// Whether the feature, or any above it, has more than 12 values.
pub fn is_too_fine(feature: Feature, matrix: Matrix) -> Bool {
  if feature.values.size > 12 { return true }
  need = feature.need else return false
  is_too_fine(matrix.feature(need.parent) else panic("it has its parent"), matrix)
}
