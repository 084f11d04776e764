// The key in the numbered form in which keys are printed.
import ./branching {
  Branch, Lead, Taken, always_reaches, could_give, respects_parents, shows_parent,
}
import ./cuts
import ./features { Feature }
import ./matrix { Group, GroupId, Matrix }
import ./notation
import ./ranges { Amount }
import ./traits { Answer, FeatureId, number_fits }

part proofs/couplets

// `from` is the number of the couplet that leads to this one.
pub data Couplet { key number: Int, from: Int?, feature: Feature, lines: List<Line> }

// A line is taken for any of its answers, and gives a couplet's number or the groups' names.
pub data Line { answers: List<Answer>, target: Target }
pub type Target = couplet(Int) | groups(names: List<Text>, is_cut_short: Bool)

// A key with no questions has no couplets.
pub fn number(root: Branch, matrix: Matrix) -> List<Couplet> {
  claim result.is_empty() == (root is :ending(_, _))
  claim every at, couplet in result { couplet.number == at + 1 }
  claim if root is :question(_, _) { spells_out(result, :couplet(1), none, root, matrix) }
  claim terminates

  var couplets = List<Couplet>()
  _ = add(edit couplets, root, none, matrix)
  couplets
}

// Adds the couplets of a branch, and returns what a line that leads to it should say.
fn add(edit couplets: List<Couplet>, branch: Branch, from: Int?, matrix: Matrix) -> Target {
  proved require 0 <= (from else 0) <= couplets.size
  spec start = old couplets.size
  claim couplets.size >= start and every at in 0..start { couplets[at] == (old couplets)[at] }
  claim every at in start..couplets.size { couplets[at].number == at + 1 }
  claim if branch is :question(_, _) {
    result == :couplet(start + 1)
  } else {
    couplets.size == start
  }

  claim spells_out(couplets, result, from, branch, matrix)

  match branch {
    :ending(groups, is_cut_short) => ending(groups, is_cut_short, matrix)
    :question(feature, leads) => {
      at = couplets.size
      couplets.push(Couplet { number: at + 1, from, feature, lines: [] })

      var lines = List<Line>()
      for done, lead in leads {
        // The couplets that are added for a later lead leave the earlier lines as they were.
        invariant lines.size == done and spells_out_leads(couplets, lines, at + 1, leads, matrix)

        spec before = couplets
        target = add(edit couplets, lead.next, at + 1, matrix)
        proof leads_stay_spelled_out(before, couplets, lines, at + 1, leads, matrix)
        lines.push(Line { answers: lead.answers, target })
      }

      spec unfinished = couplets
      couplets[at].lines = lines
      proof leads_stay_spelled_out(unfinished, couplets, couplets[at].lines, at + 1, leads, matrix)
      :couplet(at + 1)
    }
  }
}

pub fn ending(groups: [GroupId], is_cut_short: Bool, matrix: Matrix) -> Target {
  :groups(matrix.names_of(groups), is_cut_short)
}

// Writes the number as "4 (2)" if couplet 2 leads to it, so that a reader can go back.
pub fn Couplet.heading(self) -> Text {
  if @from is some(from) { "{@number} ({from})" } else { "{@number}" }
}

// What to look for, as in "Wings: absent".
pub fn Couplet.condition(self, line: Line) -> Text {
  answers = line.answers.map(answer => as_one_name(notation.describe([answer])))
  "{@feature.name}: {cuts.describe(line.answers, @feature) else answers.join(" or ")}"
}

pub fn Target.text(self) -> Text {
  match self {
    :couplet(next) => "{next}"
    :groups(names, false) => names.map(as_group).join(" or ")
    :groups(names, true) => "{names.map(as_group).join(" or ")} (cut short)"
  }
}

// A bare number would send a reader to the couplet that has it.
fn as_group(name: Text) -> Text {
  if name.to_int() is none { as_one_name(name) } else { "group “{name}”" }
}

// The key puts "or" between names, so one that has that word goes in quotes.
fn as_one_name(name: Str) -> Text {
  if name.contains(" or ") { "“{name}”" } else { Text(name) }
}

pub fn as_text(title: Str, notes: [Text], couplets: [Couplet]) -> Text {
  var text = "{title}\n"
  for note in notes { text.add("\n{note}\n") }
  for couplet in couplets {
    text.add("\n{couplet.heading()}\n")
    for line in couplet.lines {
      text.add("  {couplet.condition(line)} ... {line.target.text()}\n")
    }
  }

  text
}

// A reader who goes from couplet `from` to the target finds just what's in the branch: the same
// questions, answers and groups. Each couplet says which one led to it.
spec fn spells_out(
  couplets: [Couplet],
  target: Target,
  from: Int?,
  branch: Branch,
  matrix: Matrix,
) -> Bool {
  match branch {
    :ending(ids, is_cut_short) => target is :groups(names, says_cut_short)
      and says_cut_short == is_cut_short
      and names == matrix.groups.filter(group => ids.has(group.id)).map(group => group.name)
    :question(feature, leads) => {
      :couplet(next) = target else return false
      couplet = couplets.get(next - 1) else return false
      next > (from else 0)
        and couplet.from == from
        and couplet.feature == feature
        and couplet.lines.size == leads.size
        and every at, lead in leads {
          couplet.lines[at].answers == lead.answers
            and spells_out(couplets, couplet.lines[at].target, next, lead.next, matrix)
        }
    }
  }
}

// Couplet `at` has a line for each answer or number that's recorded for the group. Each line that
// the group could take either names it, or leads on to a later couplet of which the same is true.
spec fn leads_to_group(couplets: [Couplet], at: Int, group: Group) -> Bool {
  decreases max(couplets.size + 1 - at, 0)

  couplet = couplets.get(at - 1) else return false
  couplet.lines.size > 0
    and (every answer in group.row.answers(couplet.feature.id) { has_line(answer, couplet.lines) })
    and every line in couplet.lines {
      if could_give(group.row, couplet.feature.id, line.answers) {
        match line.target {
          :groups(names, _) => names.has(group.name)
          :couplet(next) => next > at and leads_to_group(couplets, next, group)
        }
      }
    }
}

spec fn has_line(answer: Answer, lines: [Line]) -> Bool {
  :range(range) = answer else return any line in lines { line.answers.has(answer) }
  every number: Amount {
    if range.has(number) {
      any line in lines { number_fits(number, line.answers) }
    }
  }
}

// From couplet `at` on, a dependent feature is asked about only after a line whose every answer
// says that its parent is present. `seen` has the answers of the lines that led here.
spec fn asks_parents_first(couplets: [Couplet], at: Int, seen: Taken) -> Bool {
  decreases max(couplets.size + 1 - at, 0)

  couplet = couplets.get(at - 1) else return false
  shows_parent(seen, couplet.feature) and every line in couplet.lines {
    if line.target is :couplet(next) {
      next > at
        and asks_parents_first(couplets, next, seen.with_entry(couplet.feature.id, line.answers))
    }
  }
}

// The brief's rules for the key hold of the numbered form, for a reader who starts at couplet 1.
pub proof fn the_numbered_key_can_be_followed(matrix: Matrix, budget: Size, first: FeatureId?) {
  spec root = branching.build(matrix, budget, first)
  spec couplets = number(root, matrix)

  require not couplets.is_empty()

  claim every group in matrix.groups { leads_to_group(couplets, 1, group) } by {
    numbering_keeps_a_group(couplets, 1, none, root, matrix, group)
  }

  claim asks_parents_first(couplets, 1, SpecMap())

  numbering_keeps_parents_first(couplets, 1, none, root, matrix, SpecMap())
}
