import ./helpers { column, matrix_of, row_of }

fn insects() -> Study {
  Study {
    matrix: matrix_of([
      "Group,Wings,Veins", "#parent,,Wings", "#present,,yes", "Ants,yes/no,few", "Flies,yes,?",
    ]),
  }
}

// Cells.

test "a new word becomes one value, however it's spelled in later cells" {
  var study = insects()
  study.write_cells([
    Entry { group: 0, feature: 1, content: :pasted("Many") },
    Entry { group: 1, feature: 1, content: :pasted("many/few") },
  ])
  expect study.matrix.features[1].values == ["few", "Many"]
  expect column(study.matrix, "Veins") == ["Many", "few, Many"]
  expect column(study.matrix, "Wings") == ["yes, no", "yes"]
}

test "a value that another cell of the same paste adds doesn't make NaN a trait" {
  var study = insects()
  study.write_cells([
    Entry { group: 0, feature: 1, content: :pasted("NaN or few") },
    Entry { group: 1, feature: 1, content: :pasted("NaN") },
  ])
  expect column(study.matrix, "Veins") == ["few, NaN", "?"]
}

test "a cell's answers are put in its feature's order, and then new values and n/a" {
  var study = insects()
  answers: List<Answer> = [:not_applicable, :value("half"), :value("no"), :value("yes")]
  study.write_cells([Entry { group: 1, feature: 0, content: :answers(answers) }])
  expect column(study.matrix, "Wings") == ["yes, no", "yes, no, half, n/a"]
  expect study.matrix.features[0].values == ["yes", "no", "half"]
}

test "cells that are refused leave no new value in another column" {
  before = Study { matrix: matrix_of(["Group,Tail,Length", "#unit,,mm", "Ants,short,4"]) }
  var study = copy before
  expect study.write_cells([
    Entry { group: 0, feature: 0, content: :pasted("long") },
    Entry { group: 0, feature: 1, content: :pasted("long") },
  ]) fails Refusal { .. }
  expect study == before
}

test "a measurement's cell takes no value, and no other cell takes a range" {
  var study = Study { matrix: matrix_of(["Group,Tail,Length", "#unit,,mm", "Ants,short,4"]) }
  (feature, other) = each((0, 1), (1, 0))
  answers = study.matrix.groups[0].row.answers(other).list()
  expect study.write_cells([
    Entry { group: 0, feature, content: :answers(answers) },
  ]) fails Refusal { .. }
}

// Groups.

test "a group needs a name of its own" {
  var study = insects()
  expect study.add_group("  ", "") fails Refusal { reason: "Give the group a name." }
  expect study.add_group(" ANTS", "") fails Refusal {
    reason: "There's already a group called “Ants”.",
  }

  [ants, flies] = insects().matrix.groups else panic("there are two groups")
  expect study.rename_group(flies, "ants", "") fails Refusal { .. }
  expect study == insects()

  study.rename_group(ants, "ANTS", " Formicidae ")
  study.remove_group(flies)
  study.add_group("Bees", "")
  expect study.matrix.groups.map(group => "{group.name}/{group.note}")
    == ["ANTS/Formicidae", "Bees/"]
  expect column(study.matrix, "Wings") == ["yes, no", "?"]
}

test "no group is added that would stop the matrix from being opened again" {
  var study = Study { matrix: matrix_of(List.filled_by(500, n => "G{n}")) }
  study.add_group("The 500th", "")
  expect study.add_group("Another", "") fails Refusal {
    reason: "A matrix can have up to 500 groups.",
  }
}

// The specimen, and the key's first question.

test "a feature is either seen or hidden" {
  var study = insects()
  study.observe(0, [:value("yes")])
  study.hide(0)
  expect study.specimen == Row {} and study.hidden == [0]
  study.observe(0, [:value("no"), :value("unheard of")])
  expect study.specimen == row_of(study.matrix, [("Wings", "no")]) and study.hidden.is_empty()
}

test "veins aren't observed on a specimen that has turned out to be wingless" {
  var study = insects()
  study.observe(1, [:value("few")])
  study.observe(0, [:value("no")])
  expect study.observed() == row_of(study.matrix, [("Wings", "no")])
}

test "the key's first question is one of the features, or Automatic" {
  var study = insects()
  study.start_key_with(1)
  expect study == Study { ..insects(), first_question: 1 }
  study.start_key_with(if each(true, false) { some(2) } else { none })
  expect study == insects()
}
