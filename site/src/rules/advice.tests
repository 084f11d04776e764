import ./candidates
import ./helpers {
  matrix_of, random_matrix, random_relatives, random_row, random_survey, row_of, single_answers,
  with_measurements,
}
import ./matrix { Matrix }
import ./study { Study }

fn ranking(matrix: Matrix, seen: [(Str, Str)] = [], hidden: [FeatureId] = []) -> Text {
  suggest(matrix.features, matrix.groups, row_of(matrix, seen), hidden)
    .map(suggestion => "{suggestion.feature.name} {suggestion.worth}")
    .join(", ")
}

// What a feature is worth.

test "an even split beats a lopsided one, and no split isn't suggested" {
  matrix = matrix_of(["Group,Same,Odd,Even", "A,x,x,x", "B,x,y,x", "C,x,y,y", "D,x,y,y"])

  // Even rules out 2 + 2 + 2 + 2 groups and Odd 3 + 1 + 1 + 1, times 60, times 4 for being easy.
  expect ranking(matrix) == "Even 1920, Odd 1440"
}

test "an easy feature beats a hard one that tells more" {
  matrix = matrix_of(["Group,Toes,Tail", "#ease,hard,easy", "A,1,x", "B,2,x", "C,3,y"])
  expect ranking(matrix) == "Tail 960, Toes 360"
}

test "a tie goes to the easier feature" {
  matrix =
    matrix_of(["Group,Toes,Tail", "#ease,tricky,easy", "A,1,x", "B,2,x/y", "C,2,y/x", "D,?,y"])
  expect ranking(matrix) == "Tail 960, Toes 480"
  tied = matrix_of(["Group,Toes,Tail", "#ease,tricky,easy", "A,1,x/y", "B,2,y/z"])
  expect ranking(tied) == "Tail 240, Toes 240"
}

test "a parent that separates nothing is suggested for the sake of its dependent" {
  matrix = matrix_of([
    "Group,Wings,Veins", "#ease,easy,tricky", "#parent,,Wings", "#present,,yes", "A,yes,few",
    "B,yes,many",
  ])
  expect ranking(matrix) == "Wings 120"
  expect ranking(matrix, [("Wings", "yes")]) == "Veins 240"
  expect ranking(matrix, hidden: [0]) == ""
  expect ranking(matrix, hidden: [1]) == ""
}

test "an easy dependent is no easier to reach than its hard parent" {
  matrix = matrix_of([
    "Group,Eyes,Color", "#ease,hard,easy", "#parent,,Eyes", "#present,,yes", "A,yes,red",
    "B,yes,black",
  ])
  expect ranking(matrix) == "Eyes 60"
}

test "a measurement is worth its best cut, and its parent half of that" {
  matrix = matrix_of([
    "Group,Length,Wings,Span", "#unit,mm,,mm", "#ease,hard,easy,tricky", "#parent,,,Wings",
    "#present,,,yes", "A,1-2,yes,3", "B,2-3,yes,4", "C,4+,yes,5",
  ])
  expect ranking(matrix) == "Wings 240, Length 240"
  expect ranking(matrix, [("Wings", "yes"), ("Length", "0+")]) == "Span 480"
}

// Long shots, and giving up.

test "a feature that only one of two groups has recorded is a long shot" {
  matrix = matrix_of(["Group,Same,Half,Neither", "A,x,x,?", "B,x,?,?"])
  expect ranking(matrix) == ""
  expect long_shots(matrix.features, matrix.groups, Row {}, []).map(feature => feature.name)
    == ["Half"]
}

test "a long shot through a dependent is as hard as that dependent" {
  matrix = matrix_of([
    "Group,Wings,Veins,Tail", "#ease,easy,hard,tricky", "#parent,,Wings", "#present,,yes",
    "A,yes,few,long", "B,yes,?,?",
  ])
  expect long_shots(matrix.features, matrix.groups, Row {}, []).map(feature => feature.name)
    == ["Tail", "Wings"]
}

fn advice_for(first: Str, second: Str) -> Text {
  matrix = matrix_of(["Group,Length", "#unit,mm", "A,{first}", "B,{second}"])
  if ranking(matrix) != "" { return "suggested" }
  if long_shots(matrix.features, matrix.groups, Row {}, []).is_empty() {
    "none"
  } else {
    "long shot"
  }
}

test advice_for {
  "2-6", "7"           => "suggested"
  "2-6", "n/a"         => "suggested"
  "2-6", "5-12"        => "long shot"
  "2-6", "2+"          => "long shot"
  "0+", "?"            => "long shot"
  "n/a", "?"           => "long shot"
  "2-6", "2-6"         => "none"
  "2+", "2-999999.999" => "none"
  "n/a", "n/a"         => "none"
  "?", "?"             => "none"
}

// Every row that the specimen could have once more of it has been looked at.
fn further_looks(specimen: Row, features: [Feature], hidden: [FeatureId]) -> List<Row> {
  var rows: List<Row> = [specimen]
  for feature in features {
    if specimen.knows(feature.id) or hidden.has(feature.id) { continue }
    rows += rows
      .filter(row => feature.applies_to(row, features))
      .flat_map(row => single_answers(feature).map(answer => row.recording(feature.id, [answer])))
  }

  rows
}

test "there's advice just if looking further could rule out some candidates and keep others" (
  seed: u64,
) {
  measured = with_measurements(random_survey(seed, group_count: 8, feature_count: 2), seed)
  for matrix in [random_matrix(seed), random_relatives(seed), measured] {
    features = matrix.features
    hidden = features.map(feature => feature.id).filter(id => (seed >> (id % 8)) % 7 == 1)
    var study = Study { matrix, specimen: random_row(features, seed +% 1) }
    for id in hidden { study.hide(id) }

    for specimen in [Row {}, study.observed()] {
      looks = further_looks(specimen, features, hidden)
      fitting = candidates.remaining(matrix, specimen)

      // Two neighbors are far likelier than a whole matrix to leave only long shots.
      for groups in fitting.chunks(2) {
        has_advice = not suggest(features, groups, specimen, hidden).is_empty()
          or not long_shots(features, groups, specimen, hidden).is_empty()
        expect has_advice == looks.any(row => {
          0 < groups.count(group => candidates.could_be(row, group.row, features)) < groups.size
        })
      }
    }
  }
}
