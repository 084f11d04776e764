// What giving a feature a unit does to the study.
import ./features { Feature, Unit }
import ./matrix { Group, Matrix }
import ./notation
import ./ranges { Range }
import ./study { Refusal, Study }
import ./traits { Answer, Row }

// Any change that's written here has to be proved to keep the conditions of a matrix and a study.
must only panic explicitly

// Makes the feature a measurement. If it's one already, only its unit changes.
pub fn measured(study: Study, feature: Feature, unit: Unit) -> Study fails Refusal {
  before = study.matrix.features
  if before.first_where(other => other.need?.parent == feature.id) is some(dependent) {
    fail Refusal {
      reason: "{feature.name} can't be a measurement, since {dependent.name} depends on it.",
    }
  }

  features = before.map(other => {
    if other.id == feature.id { Feature { ..other, values: [], unit } } else { other }
  })

  var groups = List<Group>()
  for group in study.matrix.groups {
    groups.push(Group { ..group, row: converted(group.row, feature, unit, group.name) })
  }

  specimen = converted(study.specimen, feature, unit, "the specimen")
  Study { ..study, matrix: Matrix { features, groups }, specimen }
}

fn converted(row: Row, feature: Feature, unit: Unit, owner: Str) -> Row fails Refusal {
  answers = row.answers(feature.id)
  if not answers.any(answer => answer is :value(_)) { return row }

  range = covering(answers, unit) else fail Refusal {
    reason: "{feature.name} can't be a measurement in {unit}, "
      + "since it's “{notation.write(answers)}” for {owner}.",
  }

  row.recording(feature.id, [:range(range)])
}

// The smallest range that covers the answers, if each is a value that reads as a range.
fn covering(answers: [Answer], unit: Unit) -> Range? {
  var whole: Range? = none
  for answer in answers {
    :value(value) = answer else return none
    range = try notation.read_range(value, unit)
    whole = if whole is some(earlier) { earlier.spanning(range) } else { range }
  }

  whole
}
