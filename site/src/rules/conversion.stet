// What giving a feature a unit does to the study.
import ./features { Feature, Unit }
import ./matrix { Group, Matrix, is_listed }
import ./notation
import ./ranges { Range }
import ./refusal { Refusal }
import ./study { Study, agree_outside, keeps_other_cells }
import ./traits { Answer, Row }

// Any change that's written here has to be proved to keep the conditions of a matrix and a study.
must only panic explicitly

// Makes the feature a measurement. If it's one already, only its unit changes.
pub fn measured(study: Study, feature: Feature, unit: Unit) -> Study fails Refusal {
  proved require study.matrix.features.has(feature)
  spec id = feature.id
  claim never panics
  claim if succeeds {
    keeps_other_cells(study, result, id)
      and result.hidden == study.hidden
      and result.first_question == study.first_question
  }

  claim if succeeds {
    result.matrix.features.size == study.matrix.features.size
      and every at, was in study.matrix.features {
        was.need?.parent != id
          and result.matrix.features[at]
            == if was.id == id { Feature { ..was, values: [], unit } } else { was }
      }
  }

  claim if succeeds {
    is_converted(study.specimen.answers(id), result.specimen.answers(id), unit)
      and every at, group in result.matrix.groups {
        is_converted(study.matrix.groups[at].row.answers(id), group.row.answers(id), unit)
      }
  }

  before = study.matrix.features
  if before.first_where(other => other.need?.parent == feature.id) is some(dependent) {
    fail Refusal {
      reason: "{feature.name} can't be a measurement, since {dependent.name} depends on it.",
    }
  }

  features = before.map(other => {
    if other.id == feature.id { Feature { ..other, values: [], unit } } else { other }
  })

  var groups = List<Group>()
  for at, group in study.matrix.groups {
    invariant groups.size == at and every line, done in groups {
      was = study.matrix.groups[line]
      (done.id, done.name, done.note) == (was.id, was.name, was.note)
        and agree_outside(was.row, done.row, id)
        and is_converted(was.row.answers(id), done.row.answers(id), unit)
        and is_listed(done.row, features)
    }

    groups.push(Group { ..group, row: converted(group.row, feature, unit, group.name) })
  }

  specimen = converted(study.specimen, feature, unit, "the specimen")
  Study { ..study, matrix: Matrix { features, groups }, specimen }
}

fn converted(row: Row, feature: Feature, unit: Unit, owner: Str) -> Row fails Refusal {
  claim if succeeds {
    agree_outside(row, result, feature.id)
      and is_converted(row.answers(feature.id), result.answers(feature.id), unit)
  }

  answers = row.answers(feature.id)
  if not answers.any(answer => answer is :value(_)) { return row }

  range = covering(answers, unit) else fail Refusal {
    reason: "{feature.name} can't be a measurement in {unit}, "
      + "since it's “{notation.write(answers)}” for {owner}.",
  }

  row.recording(feature.id, [:range(range)])
}

// The smallest range that covers the answers, if each is a value that reads as a range.
fn covering(answers: [Answer], unit: Unit) -> Range? {
  claim if result is some(whole) {
    whole.is_writable() and is_smallest_cover(whole, answers, unit)
  }

  var whole: Range? = none
  for at, answer in answers {
    invariant if whole is some(so_far) {
      so_far.is_writable() and is_smallest_cover(so_far, answers[..at], unit)
    } else {
      at == 0
    }

    :value(value) = answer else return none
    range = try notation.read_range(value, unit)
    whole = if whole is some(earlier) { earlier.spanning(range) } else { range }
  }

  whole
}

// A trait with values becomes one range, and any other stays as it is.
pub spec fn is_converted(before: [Answer], after: [Answer], unit: Unit) -> Bool {
  if any answer in before { answer is :value(_) } {
    after is [:range(whole)] and is_smallest_cover(whole, before, unit)
  } else {
    after == before
  }
}

// The range has all the numbers of each answer, and both of its ends are some answer's.
spec fn is_smallest_cover(whole: Range, answers: [Answer], unit: Unit) -> Bool {
  (every answer in answers { reading(answer, unit) is some(part) and whole.covers(part) })
    and (any answer in answers {
      reading(answer, unit) is some(part) and part.low == whole.low
    })
    and any answer in answers {
      reading(answer, unit) is some(part) and part.high == whole.high
    }
}

spec fn reading(answer: Answer, unit: Unit) -> Range? {
  if answer is :value(value) { notation.read_range(value, unit) } else { none }
}
