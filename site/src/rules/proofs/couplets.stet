// The lemmas behind the claims about the numbered key.
part of couplets

// The lines that couplet `from` has so far spell out the first of the leads.
spec fn spells_out_leads(
  couplets: [Couplet],
  lines: [Line],
  from: Int,
  leads: [Lead],
  matrix: Matrix,
) -> Bool {
  lines.size <= leads.size and every at, line in lines {
    line.answers == leads[at].answers
      and spells_out(couplets, line.target, from, leads[at].next, matrix)
  }
}

// `after` has every couplet that `before` has past number `from`.
spec fn keeps_later_couplets(before: [Couplet], after: [Couplet], from: Int) -> Bool {
  0 <= from
    and before.size <= after.size
    and every at in from..before.size { after[at] == before[at] }
}

proof fn leads_stay_spelled_out(
  before: [Couplet],
  after: [Couplet],
  lines: [Line],
  from: Int,
  leads: [Lead],
  matrix: Matrix,
) {
  require keeps_later_couplets(before, after, from)
  require spells_out_leads(before, lines, from, leads, matrix)
  claim spells_out_leads(after, lines, from, leads, matrix)

  prove every at, line in lines {
    spells_out(after, line.target, from, leads[at].next, matrix)
  } by {
    stays_spelled_out(before, after, line.target, from, leads[at].next, matrix)
  }
}

proof fn stays_spelled_out(
  before: [Couplet],
  after: [Couplet],
  target: Target,
  from: Int,
  branch: Branch,
  matrix: Matrix,
) {
  require keeps_later_couplets(before, after, from)
  require spells_out(before, target, from, branch, matrix)
  claim spells_out(after, target, from, branch, matrix)

  (:couplet(next), :question(_, leads)) = (target, branch) else return
  lines = before[next - 1].lines
  prove every at, lead in leads {
    spells_out(after, lines[at].target, next, lead.next, matrix)
  } by {
    stays_spelled_out(before, after, lines[at].target, next, lead.next, matrix)
  }
}

proof fn numbering_keeps_a_group(
  couplets: [Couplet],
  at: Int,
  from: Int?,
  branch: Branch,
  matrix: Matrix,
  group: Group,
) {
  require spells_out(couplets, :couplet(at), from, branch, matrix)
  require matrix.groups.has(group) and always_reaches(branch, group)
  claim leads_to_group(couplets, at, group)

  :question(_, leads) = branch else return
  lines = couplets[at - 1].lines
  prove every i, lead in leads {
    if always_reaches(lead.next, group) {
      match lines[i].target {
        :groups(names, _) => names.has(group.name)
        :couplet(next) => next > at and leads_to_group(couplets, next, group)
      }
    }
  } by {
    if lines[i].target is :couplet(next) {
      numbering_keeps_a_group(couplets, next, at, lead.next, matrix, group)
    }
  }
}

proof fn numbering_keeps_parents_first(
  couplets: [Couplet],
  at: Int,
  from: Int?,
  branch: Branch,
  matrix: Matrix,
  seen: Taken,
) {
  require spells_out(couplets, :couplet(at), from, branch, matrix)
  require respects_parents(branch, matrix.features, seen)
  claim asks_parents_first(couplets, at, seen)

  :question(feature, leads) = branch else return
  lines = couplets[at - 1].lines
  prove every i, lead in leads {
    if lines[i].target is :couplet(next) {
      next > at and asks_parents_first(couplets, next, seen.with_entry(feature.id, lead.answers))
    }
  } by {
    if lines[i].target is :couplet(next) {
      numbering_keeps_parents_first(
        couplets,
        next,
        at,
        lead.next,
        matrix,
        seen.with_entry(feature.id, lead.answers),
      )
    }
  }
}
