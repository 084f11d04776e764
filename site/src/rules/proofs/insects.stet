// Why two groups are told apart just if no one insect fits both.
part of look_alikes

proof fn no_insect_fits(a: Row, b: Row, features: [Feature], hidden: FeatureId?) {
  require are_told_apart(a, b, features, hidden)
  claim not one_insect_fits_both(a, b, features, hidden)

  prove every insect: List<Answer> {
    if insect_fits(insect, a, features, hidden) and insect_fits(insect, b, features, hidden) {
      every head in 0..features.size { not root_tells(head, features, a, b, hidden) }
    }
  } by {
    prove every head in 0..features.size {
      if shows(insect, head, features, hidden) { not family_tells(head, features, a, b, hidden) }
    } by {
      shown_family_is_silent(insect, head, a, b, features, hidden)
    }
  }
}

// If it did tell, the insect's answer would open a dependent that tells, and so on without end.
proof fn shown_family_is_silent(
  insect: [Answer],
  head: Int,
  a: Row,
  b: Row,
  features: [Feature],
  hidden: FeatureId?,
) {
  require insect_fits(insect, a, features, hidden) and insect_fits(insect, b, features, hidden)
  require 0 <= head < features.size and shows(insect, head, features, hidden)
  decreases features.size - head
  claim not family_tells(head, features, a, b, hidden)

  prove every column in head + 1..features.size {
    if features[column].is_opened_by(features[head].id, insect[head])
        and features[column].id != hidden {
      not family_tells(column, features, a, b, hidden)
    }
  } by {
    shown_family_is_silent(insect, column, a, b, features, hidden)
  }
}

// Both groups could give this answer, and it opens no dependent that tells them apart.
spec fn is_quiet(
  answer: Answer,
  column: Int,
  a: Row,
  b: Row,
  features: [Feature],
  hidden: FeatureId?,
) -> Bool {
  0 <= column < features.size
    and a.allows(features[column].id, answer)
    and b.allows(features[column].id, answer)
    and not opens_a_clue(column, answer, features, a, b, hidden)
}

// If neither group has the feature recorded, "not applicable" is quiet.
spec fn quiet_answer(
  column: Int,
  a: Row,
  b: Row,
  features: [Feature],
  hidden: FeatureId?,
) -> Answer {
  id = features.get(column)?.id else return :not_applicable
  quiet = shared_answers(a, b, id)
      .first_where(answer => is_quiet(answer, column, a, b, features, hidden))
    else :not_applicable
  if quiet is :range(range) { :range(Range.exactly(range.low)) } else { quiet }
}

spec fn gives_quiet_answers(
  insect: [Answer],
  a: Row,
  b: Row,
  features: [Feature],
  hidden: FeatureId?,
) -> Bool {
  insect.size == features.size and every column in 0..features.size {
    insect[column] == quiet_answer(column, a, b, features, hidden)
  }
}

// The insect that gives a quiet answer wherever there is one fits both groups.
proof fn an_insect_fits(a: Row, b: Row, features: [Feature], hidden: FeatureId?) {
  require have_distinct_ids(features) and not are_told_apart(a, b, features, hidden)
  require has_only_listed_values(a, features) and has_only_listed_values(b, features)
  claim one_insect_fits_both(a, b, features, hidden)

  insect = range_list(0, features.size).map(column => quiet_answer(column, a, b, features, hidden))
  prove every column in 0..features.size {
    if shows(insect, column, features, hidden) {
      is_quiet(insect[column], column, a, b, features, hidden)
    }
  } by {
    shown_answer_is_quiet(insect, column, a, b, features, hidden)
  }

  prove is_insect(insect, features)
}

proof fn shown_answer_is_quiet(
  insect: [Answer],
  column: Int,
  a: Row,
  b: Row,
  features: [Feature],
  hidden: FeatureId?,
) {
  require gives_quiet_answers(insect, a, b, features, hidden)
    and not are_told_apart(a, b, features, hidden)
  require 0 <= column < features.size and shows(insect, column, features, hidden)
  decreases column
  claim is_quiet(insect[column], column, a, b, features, hidden)

  prove every parent in 0..column {
    if shows(insect, parent, features, hidden) {
      is_quiet(insect[parent], parent, a, b, features, hidden)
    }
  } by {
    shown_answer_is_quiet(insect, parent, a, b, features, hidden)
  }
}
