// The bar under the grid, which has a button for each value of the current cell.
import icons { Icon }

import ../cursor
import ../rules/coverage
import ../rules/features { Feature }
import ../rules/matrix { Group }
import ../rules/notation
import ../rules/traits { Answer }
import ../workbench
import ./marks { tint_of }

// The answers that a cell has, or would have if what's been typed were kept.
data Preview { answers: List<Answer>, problem: Text? = none }

fn preview(group: Group, feature: Feature, typed: Str?) -> Preview {
  text = typed else return Preview { answers: group.row.answers(feature.id) }
  answers = notation.read_typed(text, feature) catch refusal {
    return Preview { answers: [], problem: refusal.reason }
  }

  Preview { answers }
}

// A measurement has only one answer, so "n/a" takes the place of its range.
fn toggled(answers: [Answer], answer: Answer) -> List<Answer> {
  others = answers.filter(other => other != answer and other is not :range(_))
  if answers.has(answer) { others } else { others + [answer] }
}

pub view CellBar(group: Group, feature: Feature) {
  live shown = preview(group, feature, cursor.typing?.text)
  live new_values = @shown.answers.filter(answer => not feature.can_have([answer]))
  live standing = coverage.standing(feature, group.row, workbench.features)

  // A press here leaves the focus in the grid.
  <div
    class="cell-bar"
    role="group"
    aria-label="Current cell"
    on.mousedown={event.prevent_default()}
  >
    <div class="choices">
      <p id="cell-name"><b>{group.name}</b>" · {feature.name}"</p>
      for answer in feature.answers() key notation.label(answer) {
        <button
          class="choice tint-{tint_of(feature, answer)}"
          aria-pressed={@shown.answers.has(answer)}
          on.click={cursor.set_answers(toggled(@shown.answers, answer))}
        >
          {notation.label(answer)}
        </button>
      }
      <button
        class="choice tint-0"
        aria-pressed={@shown.answers.is_empty() and @shown.problem is none}
        on.click={cursor.set_answers([])}
      >
        "unknown"
      </button>
      <button
        class="ghost small"
        disabled={cursor.typing is not none}
        on.click={cursor.begin_typing()}
      >
        <Icon name={icons.pencil}/>"Type"
      </button>
    </div>
    <p id="cell-hint" role="status">
      if @shown.problem is some(problem) {
        <span class="danger">{problem}</span>
      } else if not @new_values.is_empty() {
        "Enter adds a new value to {feature.name}: {notation.write(@new_values)}"
      } else if @standing is :ignored(parent) {
        <span class="danger">"This is ignored, since {reason(parent, group)}."</span>
      } else if @standing is :moot(parent) {
        "This doesn't apply, since {reason(parent, group)}."
      } else {
        if feature.unit is some(unit) {
          "Type "<kbd>"4.5"</kbd>", "<kbd>"2-6"</kbd>" or "<kbd>"3+"</kbd>", in {unit}. Put "
        } else {
          "Type a value or its first letters. Put "<kbd>","</kbd>" between several, "
        }
        <kbd>"?"</kbd>" for unknown and "<kbd>"-"</kbd>" for not applicable."
      }
    </p>
  </div>
}

fn reason(parent: Feature, group: Group) -> Text {
  "{parent.name} is “{notation.describe(group.row.answers(parent.id))}”"
}
