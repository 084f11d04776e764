// The lemmas behind the claims about the key.
part of branching

spec fn are_of_kind(feature: Feature, groups: [Group]) -> Bool {
  every group in groups { is_of_kind(feature, group.row.answers(feature.id)) }
}

spec fn agrees_with(taken: Taken, seen: Row) -> Bool {
  every id: FeatureId {
    not seen.knows(id) or (taken.get(id) else []) == seen.answers(id)
  }
}

// A question keeps a group if its leads cover the group's answers, and each open one keeps it.
proof fn question_keeps(feature: Feature, leads: List<Lead>, group: Group) {
  require leads.size > 0 and every lead in leads { lead.answers.size > 0 }
  require every answer in group.row.answers(feature.id) { has_lead(answer, leads) }
  require every lead in leads {
    if is_open_to(lead.answers, feature.id, group.row) { always_reaches(lead.next, group) }
  }

  claim always_reaches(:question(feature, leads), group)
}

// A key that's made from some of the features is a key of them all, and has none of the others.
proof fn asks_only_usable_features(branch: Branch, usable: [Feature], all: [Feature], seen: Taken) {
  require respects_parents(branch, usable, seen)
  require every feature in usable { all.has(feature) and feature.values.size <= 12 }
  claim respects_parents(branch, all, seen) and asks_among_few_values(branch)

  :question(feature, leads) = branch else return
  prove every lead in leads {
    respects_parents(lead.next, all, seen.with_entry(feature.id, lead.answers))
      and asks_among_few_values(lead.next)
  } by {
    asks_only_usable_features(lead.next, usable, all, seen.with_entry(feature.id, lead.answers))
  }
}
