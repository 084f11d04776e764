// The key in the numbered form in which keys are printed.
import ./branching { Branch }
import ./matrix { GroupId, Matrix }
import ./notation

// `from` is the number of the couplet that leads to this one.
pub data Couplet { key number: Int, from: Int?, lines: List<Line> }

// What to look for, as in "Wings: absent", and then a couplet's number or the groups' names.
pub data Line { condition: Text, target: Target }
pub type Target = couplet(Int) | groups(Text)

pub fn number(root: Branch, matrix: Matrix) -> List<Couplet> {
  var couplets = List<Couplet>()
  _ = add(edit couplets, root, none, matrix)
  couplets
}

// Adds the couplets of a branch, and returns what a line that leads to it should say.
fn add(edit couplets: List<Couplet>, branch: Branch, from: Int?, matrix: Matrix) -> Target {
  match branch {
    :ending(groups, is_cut_short) => :groups(ending_text(groups, is_cut_short, matrix))
    :question(feature, leads) => {
      at = couplets.size
      couplets.push(Couplet { number: at + 1, from, lines: [] })
      for lead in leads {
        target = add(edit couplets, lead.next, at + 1, matrix)
        condition = "{feature.name}: {notation.describe(lead.answers)}"
        couplets[at].lines.push(Line { condition, target })
      }

      :couplet(at + 1)
    }
  }
}

pub fn ending_text(groups: [GroupId], is_cut_short: Bool, matrix: Matrix) -> Text {
  names = matrix.names_of(groups).join(" or ")
  if is_cut_short { "{names} (cut short)" } else { names }
}

// Writes the number as "4 (2)" if couplet 2 leads to it, so that a reader can go back.
pub fn Couplet.heading(self) -> Text {
  if @from is some(from) { "{@number} ({from})" } else { "{@number}" }
}

pub fn Target.text(self) -> Text {
  match self {
    :couplet(next) => "{next}"
    :groups(names) => names
  }
}

pub fn as_text(title: Str, couplets: [Couplet]) -> Text {
  var text = "{title}\n"
  for couplet in couplets {
    text.add("\n{couplet.heading()}\n")
    for line in couplet.lines { text.add("  {line.condition} ... {line.target.text()}\n") }
  }

  text
}
