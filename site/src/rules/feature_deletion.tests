import ./feature_draft { Draft }
import ./feature_saving { save }
import ./features { Need }
import ./helpers { veined_study }

test "when a feature is deleted, its dependents need what it did" {
  var study = veined_study()
  remove(edit study, veined_study().matrix.features[1])
  expect study.matrix.features[1].need == Need { parent: 0, values: ["two", "one"] }
  expect study.hidden.is_empty()
}

test "the key's first question goes only with its feature, and doesn't pass to a new one's id" {
  var study = Study { ..veined_study(), first_question: 3 }
  remove(edit study, veined_study().matrix.features[2])
  expect study.first_question == 3
  remove(edit study, veined_study().matrix.features[3])
  for name in ["Eyes", "Legs"] { save(edit study, Draft { name }) }
  expect study.matrix.feature(3)?.name == "Legs" and study.first_question is none
}
