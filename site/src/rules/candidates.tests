import ./helpers {
  four_lengths, has_single, matrix_of, random_matrix, random_row, row_of, single_answers,
  with_measurements,
}

fn insects() -> Matrix {
  matrix_of([
    "Group,Wings,Veins,Tail",
    "#parent,,Wings",
    "#present,,two/one",
    "Ants,two/none,few,none",
    "Flies,one,few,?",
    "Mayflies,two,many,long",
    "Beetles,two,n/a,none",
    "Fragment,?,many,?",
  ])
}

fn names(cells: [(Str, Str)]) -> Text {
  remaining(insects(), row_of(insects(), cells)).map(group => group.name).join(" ")
}

expect names([]) == "Ants Flies Mayflies Beetles Fragment"
expect names([("Tail", "long")]) == "Flies Mayflies Fragment"
expect names([("Wings", "one/none")]) == "Ants Flies Fragment"
expect names([("Wings", "two"), ("Veins", "many")]) == "Mayflies Fragment"
expect names([("Wings", "two"), ("Veins", "n/a")]) == "Beetles"

test "veins that are left over from before the wings were changed don't count" {
  expect names([("Wings", "none"), ("Veins", "many")]) == "Ants Fragment"
}

test "the evidence for and against a group is listed by feature" {
  matrix = insects()
  specimen = row_of(matrix, [("Wings", "two"), ("Veins", "few"), ("Tail", "none")])
  flies = matrix.groups[1].row
  found = support(specimen, flies, matrix.features)
  expect mismatches(specimen, flies, matrix.features).map(feature => feature.name) == ["Wings"]
  expect found.matching.map(feature => feature.name) == ["Veins"]
  expect found.unrecorded.map(feature => feature.name) == ["Tail"]
}

test "a trait that's recorded under an absent parent isn't given as a reason" {
  matrix = insects()
  specimen = row_of(matrix, [("Wings", "two"), ("Veins", "few")])
  wingless = row_of(matrix, [("Wings", "none"), ("Veins", "many")])
  expect mismatches(specimen, wingless, matrix.features).map(feature => feature.name) == ["Wings"]
}

test "a group is ruled out just if there's a reason to give" (seed: u64) {
  matrix = random_matrix(seed)
  specimen = random_row(matrix.features, seed)
  for group in matrix.groups {
    expect could_be(specimen, group.row, matrix.features)
      == mismatches(specimen, group.row, matrix.features).is_empty()
  }
}

fn with_length(text: Str) -> Text {
  matrix = matrix_of(four_lengths)
  remaining(matrix, row_of(matrix, [("Length", text)])).map(group => group.name).join(" ")
}

test with_length {
  "5.5"   => "Ants Bees"
  "6"     => "Ants Bees"
  "6.001" => "Bees"
  "10+"   => "Bees Mantises"
  "0-1"   => "Midges"
  "13"    => ""
  "n/a"   => ""
  "5.5?"  => "Midges Ants Bees Mantises"
}

test "a group is a candidate just if each feature has an answer that fits both" (seed: u64) {
  matrix = with_measurements(random_matrix(seed), seed)
  specimen = random_row(matrix.features, seed +% 1)
  expect remaining(matrix, specimen) == matrix.groups.filter(group => {
    matrix.features.all(feature => {
      not feature.applies_to(specimen, matrix.features) or single_answers(feature).any(answer => {
        has_single(specimen.answers(feature.id), answer)
          and has_single(group.row.answers(feature.id), answer)
      })
    })
  })
}
