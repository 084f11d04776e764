// What a feature needs to become a measurement, and how its traits then become ranges.
import ./features { Feature, Unit }
import ./notation
import ./ranges { Range }
import ./refusal { Refusal }
import ./traits { Answer }

// Saving a feature relies on these, so nothing here may be left to a guard.
must only panic explicitly

// A measurement has no values that could count as present, so nothing can depend on it.
pub fn check_no_dependents(feature: Feature, features: [Feature]) fails Refusal {
  claim succeeds == every other in features { other.need?.parent != feature.id }

  dependent = features.first_where(other => other.need?.parent == feature.id) else return
  fail Refusal {
    reason: "{feature.name} can't be a measurement, since {dependent.name} depends on it.",
  }
}

// `owner` is the group or the specimen that has the trait, which a refusal names.
pub fn converted(answers: [Answer], feature: Feature, unit: Unit, owner: Str) -> List<Answer>
    fails Refusal {
  claim if succeeds { is_converted(answers, result, unit) }

  if not answers.any(answer => answer is :value(_)) { return answers }

  range = covering(answers, unit) else fail Refusal {
    reason: "{feature.name} can't be a measurement in {unit}, "
      + "since it's “{notation.write(answers)}” for {owner}.",
  }

  [:range(range)]
}

// The smallest range that covers the answers, if each is a value that reads as a range.
fn covering(answers: [Answer], unit: Unit) -> Range? {
  claim if result is some(whole) {
    whole.is_writable() and is_smallest_cover(whole, answers, unit)
  }

  var whole: Range? = none
  for at, answer in answers {
    invariant if whole is some(so_far) {
      so_far.is_writable() and is_smallest_cover(so_far, answers[..at], unit)
    } else {
      at == 0
    }

    :value(value) = answer else return none
    range = try notation.read_range(value, unit)
    whole = if whole is some(earlier) { earlier.spanning(range) } else { range }
  }

  whole
}

// A trait with values becomes one range, and any other stays as it is.
pub spec fn is_converted(before: [Answer], after: [Answer], unit: Unit) -> Bool {
  if any answer in before { answer is :value(_) } {
    after is [:range(whole)] and is_smallest_cover(whole, before, unit)
  } else {
    after == before
  }
}

// The range has all the numbers of each answer, and both of its ends are some answer's.
spec fn is_smallest_cover(whole: Range, answers: [Answer], unit: Unit) -> Bool {
  (every answer in answers { reading(answer, unit) is some(part) and whole.covers(part) })
    and (any answer in answers {
      reading(answer, unit) is some(part) and part.low == whole.low
    })
    and any answer in answers {
      reading(answer, unit) is some(part) and part.high == whole.high
    }
}

spec fn reading(answer: Answer, unit: Unit) -> Range? {
  if answer is :value(value) { notation.read_range(value, unit) } else { none }
}
