// The branching identification key.
import ./advice { Suggestion }
import ./cuts
import ./features { Feature }
import ./key_features
import ./matrix { Group, GroupId, Matrix, is_of_kind }
import ./ranges { Amount }
import ./traits { Answer, FeatureId, Row, number_fits, meet }

part proofs/branching

// A group with an unknown trait goes down every branch, so a matrix that's mostly blank could give
// a key of millions of questions.
pub const max_questions = 1000

// An ending `is_cut_short` if another question would have helped, but the key had no room for it.
pub type Branch =
  | ending(groups: List<GroupId>, is_cut_short: Bool)
  | question(feature: Feature, leads: List<Lead>)

// One way out of a question, which is taken for any of its answers.
pub data Lead { answers: List<Answer>, next: Branch }

// How a question's room goes to its leads. Each may use all that those before it have left, or has
// a share that goes by its number of groups.
type Sharing = first_come | by_size

// The key begins with the `first` feature if that's worth asking about before anything is known.
pub fn build(matrix: Matrix, budget: Size = max_questions, first: FeatureId? = none) -> Branch {
  claim every group in matrix.groups { always_reaches(result, group) }
  claim respects_parents(result, matrix.features, SpecMap())
  claim keeps_only_followers(result, matrix.groups)
  claim question_count(result) <= budget
  claim asks_among_few_values(result)
  claim places_every_number(result)
  claim heeds(result, first, advice.suggest(key_features.usable(matrix), matrix.groups, Row {}))
  claim terminates

  features = key_features.usable(matrix)
  var root = grow(features, matrix.groups, Row {}, budget, :first_come, first)
  if totals(root).is_cut_short {
    // It doesn't fit, and its first branches mustn't take all the room.
    root = grow(features, matrix.groups, Row {}, budget, :by_size, first)
  }

  proof asks_only_usable_features(root, features, matrix.features, SpecMap())
  root
}

// Whether an insect with these traits could take the lead. With an unknown trait, it could take
// any.
pub fn is_open_to(answers: [Answer], feature: FeatureId, row: Row) -> Bool {
  answers.any(answer => row.reaches(feature, answer))
}

pub data Totals {
  questions: Int = 0,
  endings: Int = 0,
  shared_endings: Int = 0,
  longest_route: Int = 0,
  is_cut_short: Bool = false,
}

pub fn totals(branch: Branch) -> Totals {
  claim result.questions == question_count(branch) and result.questions >= 0

  match branch {
    :ending(groups, is_cut_short) => Totals {
      endings: 1,
      shared_endings: if groups.size > 1 { 1 } else { 0 },
      is_cut_short,
    }
    :question(_, leads) => {
      parts = leads.map(lead => totals(lead.next))
      Totals {
        questions: 1 + parts.sum(part => part.questions),
        endings: parts.sum(part => part.endings),
        shared_endings: parts.sum(part => part.shared_endings),
        longest_route: 1 + (parts.map(part => part.longest_route).max() else 0),
        is_cut_short: parts.any(part => part.is_cut_short),
      }
    }
  }
}

// `seen` has the answers that led here, and `budget` is how many questions the branch may have.
fn grow(
  features: [Feature],
  groups: [Group],
  seen: Row,
  budget: Int,
  sharing: Sharing,
  first: FeatureId? = none,
) -> Branch {
  proved require every feature in features { are_of_kind(feature, groups) }
  claim places_every_number(result)
  claim every group in groups { always_reaches(result, group) }
  claim every taken: Taken {
    if agrees_with(taken, seen) { respects_parents(result, features, taken) }
  }

  claim keeps_only_followers(result, groups)
  claim question_count(result) <= max(budget, 0)
  claim heeds(result, first, advice.suggest(features, groups, seen))
  decreases max(budget, 0)

  ids = groups.map(group => group.id)
  suggestions = advice.suggest(features, groups, seen)
  best = suggestions.first() else return :ending(ids, false)
  feature = (suggestions.first_where(other => other.feature.id == first) else best).feature
  if budget <= 0 { return :ending(ids, true) }

  choices = choices_for(feature, features, groups)
  if choices.is_empty() { return :ending(ids, false) }
  shares = choices.map(answers => share_of(followers(groups, feature.id, answers)))
  demand = max(shares.sum(), 1)

  var leads = List<Lead>(), used = 0
  for at, answers in choices {
    invariant leads.size == at and every i in 0..at { leads[i].answers == choices[i] }
    invariant every lead in leads {
      every group in groups {
        if is_open_to(lead.answers, feature.id, group.row) { always_reaches(lead.next, group) }
      }
    }

    invariant every lead in leads {
      every taken: Taken {
        if agrees_with(taken, seen) {
          respects_parents(lead.next, features, taken.with_entry(feature.id, lead.answers))
        }
      }
    }

    invariant every lead in leads {
      keeps_only_followers(lead.next, could_take(groups, feature.id, lead.answers))
    }

    invariant every lead in leads { places_every_number(lead.next) }
    invariant 0 <= used and used == leads.sum(lead => question_count(lead.next))
    invariant match sharing {
      :first_come => used < budget
      :by_size => used * demand <= (budget - 1) * shares[..at].sum()
    }

    remaining = followers(groups, feature.id, answers)
    prove 0 <= shares[at] <= demand
    allowance = match sharing {
      :first_come => budget - 1 - used
      :by_size => (budget - 1) * shares[at] / demand
    }

    prove allowance < budget

    // A measurement isn't counted as seen, since it can be cut again.
    noted: [Answer] = if feature.unit is none { answers } else { [] }
    next = grow(features, remaining, seen.recording(feature.id, noted), allowance, sharing)
    used += totals(next).questions
    leads.push(Lead { answers, next })
  }

  prove every group in groups { always_reaches(:question(feature, leads), group) } by {
    question_keeps(feature, leads, group)
  }

  :question(feature, leads)
}

fn followers(groups: [Group], feature: FeatureId, answers: [Answer]) -> List<Group> {
  claim if answers.size > 0 { identical(result, could_take(groups, feature, answers)) }

  prove every group in groups {
    if answers.size > 0 {
      is_open_to(answers, feature, group.row) == could_give(group.row, feature, answers)
    }
  }

  groups.filter(group => is_open_to(answers, feature, group.row))
}

// A branch's share of the budget goes by the questions that its groups would need if all were
// known.
fn share_of(groups: [Group]) -> Int { max(groups.size - 1, 0) }

// The answers of each of a question's leads.
fn choices_for(feature: Feature, features: [Feature], groups: [Group]) -> List<List<Answer>> {
  proved require are_of_kind(feature, groups)
  claim every answers in result { answers.size > 0 }
  claim if feature.unit is not none {
    every number: Amount { result.count(answers => number_fits(number, answers)) == 1 }
  }

  claim every group in groups {
    every answer in group.row.answers(feature.id) {
      answer is :range(_) or any answers in result { answers.has(answer) }
    }
  }

  if feature.unit is none {
    bundle(possible_answers(feature, groups), feature.id, features, groups)
  } else {
    cuts.best(feature.id, groups).leads().map(answer => [answer].list())
  }
}

// The answers that one of the groups could give. "Not applicable" is offered only if it's recorded.
fn possible_answers(feature: Feature, groups: [Group]) -> List<Answer> {
  claim every group in groups {
    every answer in group.row.answers(feature.id) { result.has(answer) }
  }

  listed = feature.values
    .map(value => Answer.value(value))
    .filter(answer => groups.any(group => group.row.allows(feature.id, answer)))
  recorded = groups.flat_map(group => group.row.answers(feature.id).list())
  Set.of(listed + recorded).keys()
}

// Puts answers in one lead if what follows them would be the same.
fn bundle(
  answers: [Answer],
  feature: FeatureId,
  features: [Feature],
  groups: [Group],
) -> List<List<Answer>> {
  claim every answer in answers {
    any lead in result { lead.has(answer) }
  }

  claim every lead in result { lead.size > 0 }

  answers.group_by(answer => outcome(answer, feature, features, groups)).values()
}

// The groups that an answer leaves, and the features that it opens for telling those apart.
fn outcome(
  answer: Answer,
  feature: FeatureId,
  features: [Feature],
  groups: [Group],
) -> (List<GroupId>, List<FeatureId>) {
  left = groups.filter(group => group.row.allows(feature, answer))
  opened = features.filter(other => left.size > 1 and other.is_opened_by(feature, answer))
  (left.map(group => group.id), opened.map(other => other.id))
}

// At each question about a measurement, every number fits exactly one lead.
spec fn places_every_number(branch: Branch) -> Bool {
  :question(feature, leads) = branch else return true
  (feature.unit is none
      or every number: Amount { leads.count(lead => number_fits(number, lead.answers)) == 1 })
    and every lead in leads { places_every_number(lead.next) }
}

// At each question, every answer or number that's recorded for the group has a lead, and so does an
// unknown one. Whichever of those leads is taken, the ending has the group.
pub spec fn always_reaches(branch: Branch, group: Group) -> Bool {
  match branch {
    :ending(groups, _) => groups.has(group.id)
    :question(feature, leads) => {
      leads.size > 0
        and (every answer in group.row.answers(feature.id) { has_lead(answer, leads) })
        and every lead in leads {
          if could_give(group.row, feature.id, lead.answers) { always_reaches(lead.next, group) }
        }
    }
  }
}

spec fn has_lead(answer: Answer, leads: [Lead]) -> Bool {
  :range(range) = answer else return any lead in leads { lead.answers.has(answer) }
  every number: Amount {
    if range.has(number) {
      any lead in leads { number_fits(number, lead.answers) }
    }
  }
}

// An ending has just the groups that could have taken every lead on the way to it.
spec fn keeps_only_followers(branch: Branch, groups: [Group]) -> Bool {
  match branch {
    :ending(ids, _) => ids == groups.map(group => group.id)
    :question(feature, leads) => every lead in leads {
      keeps_only_followers(lead.next, could_take(groups, feature.id, lead.answers))
    }
  }
}

spec fn could_take(groups: [Group], feature: FeatureId, answers: [Answer]) -> [Group] {
  groups.filter(group => could_give(group.row, feature, answers))
}

pub spec fn could_give(row: Row, feature: FeatureId, answers: [Answer]) -> Bool {
  recorded = row.answers(feature)
  recorded.size == 0 or any own in recorded {
    any answer in answers { meet(own, answer) }
  }
}

spec fn question_count(branch: Branch) -> Int {
  :question(_, leads) = branch else return 0
  1 + leads.sum(lead => question_count(lead.next))
}

// The branch's first question is about the chosen feature if that's suggested at all, and otherwise
// about the one that's suggested first.
spec fn heeds(branch: Branch, chosen: FeatureId?, suggestions: [Suggestion]) -> Bool {
  :question(feature, _) = branch else return true
  if any suggestion in suggestions { suggestion.feature.id == chosen } {
    feature.id == chosen
  } else {
    suggestions.first()?.feature == feature
  }
}

// No question is about a feature that has more than 12 values.
spec fn asks_among_few_values(branch: Branch) -> Bool {
  :question(feature, leads) = branch else return true
  feature.values.size <= 12 and every lead in leads { asks_among_few_values(lead.next) }
}

// The answers of the leads that were taken to get somewhere, by the feature that was asked about.
pub type Taken = SpecMap<FeatureId, List<Answer>>

// A dependent feature is asked about only below a lead whose every answer says that its parent is
// present.
pub spec fn respects_parents(branch: Branch, features: [Feature], seen: Taken) -> Bool {
  :question(feature, leads) = branch else return true
  features.has(feature) and shows_parent(seen, feature) and every lead in leads {
    respects_parents(lead.next, features, seen.with_entry(feature.id, lead.answers))
  }
}

pub spec fn shows_parent(seen: Taken, feature: Feature) -> Bool {
  need = feature.need else return true
  given = seen.get(need.parent) else return false
  given.size > 0 and every answer in given { answer is :value(value) and need.values.has(value) }
}
