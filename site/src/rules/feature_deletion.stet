// What deleting a feature does to the study.
import ./features { Feature }
import ./matrix {
  Group, Matrix, have_distinct_ids, have_earlier_parents, is_listed, keeps_other_values,
  stays_listed,
}
import ./refusal { Refusal }
import ./study { Study, changed_elsewhere, keeps_other_cells }
import ./traits { FeatureId }

// Any change that's written here has to be proved to keep the conditions of a matrix and a study.
must only panic explicitly

// `gone` is the feature as it was when the curator began to edit it. Its dependents then need
// whatever it did.
pub fn remove(edit study: Study, gone: Feature) fails Refusal {
  spec before = old study.matrix.features
  claim never panics
  claim succeeds == before.has(gone)
  claim if fails { identical(study, old study) }
  claim keeps_other_cells(old study, study, gone.id)
  claim if succeeds {
    study.first_question
      == if old study.first_question == gone.id { none } else { old study.first_question }
  }

  claim if succeeds {
    study.matrix.features.map(feature => feature.id)
      == before.map(feature => feature.id).filter(other => other != gone.id)
  }

  claim every feature in before {
    if succeeds and feature.id != gone.id {
      need = if feature.need?.parent == gone.id { gone.need } else { feature.need }
      study.matrix.features.has(Feature { ..feature, need })
    }
  }

  claim every other: FeatureId {
    if other != gone.id { study.hidden.has(other) == (old study).hidden.has(other) }
  }

  id = gone.id
  if study.matrix.feature(id) != gone { fail changed_elsewhere("feature") }

  features = study.matrix.features.filter(feature => feature.id != id).map(feature => {
    if feature.need?.parent == id { Feature { ..feature, need: gone.need } } else { feature }
  })

  groups = study.matrix.groups.map(group => Group { ..group, row: group.row.recording(id, []) })
  prove have_distinct_ids(before) and have_earlier_parents(before)
  prove have_earlier_parents(features)
  prove keeps_other_values(before, features, id)
  prove every at, group in groups { is_listed(group.row, features) } by {
    stays_listed(study.matrix.groups[at].row, before, group.row, features, id)
  }

  specimen = study.specimen.recording(id, [])
  study = Study {
    ..study,
    matrix: Matrix { features, groups },
    specimen,
    hidden: study.hidden.filter(other => other != id),
    first_question: if study.first_question == id { none } else { study.first_question },
  }
}
