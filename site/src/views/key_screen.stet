// The screen that shows the identification key.
import ../rules/branching
import ../rules/traits { Row }
import ../workbench
import ./key_diagram { KeyDiagram }

pub view KeyScreen() {
  var followed_name = ""

  live root = branching.build(workbench.matrix)
  live totals = branching.totals(@root)
  live followed: Row? = workbench.matrix.group_named(@followed_name)?.row

  <section class="panel" aria-label="Key">
    <header>
      <hgroup>
        <h2>"Key to {workbench.title}"</h2>
        if @totals.questions > 0 {
          <p id="key-totals">
            "{@totals.questions.with_noun("question", "questions")}, and at most {@totals.longest_route} on any route. "
            "{@totals.shared_endings} of {@totals.endings.with_noun("ending", "endings")} with more than one group."
          </p>
        }
      </hgroup>
      <select aria-label="Follow a group" value={edit @followed_name}>
        <option value="">"Follow a group…"</option>
        for group in workbench.groups { <option value={group.name}>{group.name}</option> }
      </select>
    </header>
    if @totals.is_cut_short {
      <p class="alert warning">
        "So many traits are unknown that some branches were cut short. Filling in blanks will mend that."
      </p>
    }
    if @totals.questions == 0 {
      <p class="empty">
        "There's nothing to ask yet. The key begins once two groups differ in a feature."
      </p>
    } else {
      <KeyDiagram root={@root} follow={@followed}/>
    }
  </section>
}
