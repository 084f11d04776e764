import ./helpers { matrix_of, random_matrix, random_row, row_of }

fn insects() -> Matrix {
  matrix_of([
    "Group,Wings,Veins,Tail",
    "#parent,,Wings",
    "#present,,two/one",
    "Ants,two/none,few,none",
    "Flies,one,few,?",
    "Mayflies,two,many,long",
    "Beetles,two,n/a,none",
    "Fragment,?,many,?",
  ])
}

fn names(cells: [(Str, Str)]) -> Text {
  remaining(insects(), row_of(insects(), cells)).map(group => group.name).join(" ")
}

expect names([]) == "Ants Flies Mayflies Beetles Fragment"
expect names([("Tail", "long")]) == "Flies Mayflies Fragment"
expect names([("Wings", "one/none")]) == "Ants Flies Fragment"
expect names([("Wings", "two"), ("Veins", "many")]) == "Mayflies Fragment"
expect names([("Wings", "two"), ("Veins", "n/a")]) == "Beetles"

test "veins that are left over from before the wings were changed don't count" {
  expect names([("Wings", "none"), ("Veins", "many")]) == "Ants Fragment"
}

test "the evidence for and against a group is listed by feature" {
  matrix = insects()
  specimen = row_of(matrix, [("Wings", "two"), ("Veins", "few"), ("Tail", "none")])
  flies = matrix.groups[1].row
  found = support(specimen, flies, matrix.features)
  expect mismatches(specimen, flies, matrix.features).map(feature => feature.name) == ["Wings"]
  expect found.matching.map(feature => feature.name) == ["Veins"]
  expect found.unrecorded.map(feature => feature.name) == ["Tail"]
}

test "a trait that's recorded under an absent parent isn't given as a reason" {
  matrix = insects()
  specimen = row_of(matrix, [("Wings", "two"), ("Veins", "few")])
  wingless = row_of(matrix, [("Wings", "none"), ("Veins", "many")])
  expect mismatches(specimen, wingless, matrix.features).map(feature => feature.name) == ["Wings"]
}

test "a group is ruled out just if there's a reason to give" (seed: u64) {
  matrix = random_matrix(seed)
  specimen = random_row(matrix.features, seed)
  for group in matrix.groups {
    expect could_be(specimen, group.row, matrix.features)
      == mismatches(specimen, group.row, matrix.features).is_empty()
  }
}
