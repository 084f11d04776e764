// The screen that shows the identification key.
import browser
import icons { Icon }

import ../rules/branching { Totals }
import ../rules/couplets
import ../rules/features { Feature }
import ../rules/key_messages
import ../rules/matrix { Group }
import ../workbench
import ./key_diagram { KeyDiagram }
import ./numbered_key { NumberedKey }

var is_numbered = false

pub view KeyScreen() {
  var followed_name = ""

  live title = "Key to {workbench.title}"
  live chosen: Feature? =
    workbench.features.first_where(feature => feature.id == workbench.first_question)
  live root = branching.build(workbench.matrix, first: workbench.first_question)
  live totals = branching.totals(@root)
  live numbered = couplets.number(@root, workbench.matrix)
  live omissions = key_messages.omissions(workbench.matrix)
  live followed: Group? = workbench.matrix.group_named(@followed_name)

  fn download() {
    Files.download(File([couplets.as_text(@title, @omissions, @numbered)], "{@title}.txt"))
  }

  fn start_with(name: Str) {
    id = workbench.matrix.feature_named(name)?.id
    workbench.change(it => it.start_key_with(id))
  }

  <section class="panel" aria-label="Key">
    <header>
      <hgroup>
        <h2>{@title}</h2>
        if @totals.questions > 0 { <p id="key-totals">{summary(@totals)}</p> }
      </hgroup>
      <label class="start">
        "Start with"
        <select value={Text(@chosen?.name else "")} on.change={start_with(value)}>
          <option value="">"Automatic"</option>
          for feature in workbench.features { <option value={feature.name}>{feature.name}</option> }
        </select>
      </label>
      if @totals.questions > 0 {
        <div class="row controls">
          if @is_numbered {
            <button class="ghost" on.click={download()}>
              <Icon name={icons.download}/>"Download"
            </button>
            <button class="ghost" on.click={Window.print()}>
              <Icon name={icons.printer}/>"Print"
            </button>
          } else {
            <select
              aria-label="Follow a group"
              value={Text(@followed?.name else "")}
              on.change={@followed_name = value}
            >
              <option value="">"Follow a group…"</option>
              for group in workbench.groups { <option value={group.name}>{group.name}</option> }
            </select>
          }
          <div class="segmented" role="group" aria-label="Form of the key">
            <button aria-pressed={not @is_numbered} on.click={@is_numbered = false}>
              "Diagram"
            </button>
            <button aria-pressed={@is_numbered} on.click={@is_numbered = true}>"Numbered"</button>
          </div>
        </div>
      }
    </header>
    if @chosen is some(feature)
        and key_messages.why_not_first(feature, @root, workbench.matrix) is some(message) {
      <p class="alert warning unmet-choice" role="status">{message}</p>
    }
    for sentence in @omissions { <p class="alert">{sentence}</p> }
    if @totals.is_cut_short {
      <p class="alert warning">
        "So many traits are unknown or overlap that some branches were cut short. "
        "The Identify screen still uses every feature."
      </p>
    }
    if @totals.questions == 0 {
      <p class="empty">
        "There's nothing to ask yet. The key begins once two groups differ in a feature"
        if @omissions.is_empty() { "." } else { " that isn't left out." }
      </p>
    } else if @is_numbered {
      <NumberedKey all={@numbered}/>
    } else {
      <KeyDiagram root={@root} follow={@followed?.row}/>
    }
  </section>
}

fn summary(totals: Totals) -> Text {
  questions = totals.questions.with_noun("question", "questions")
  shared = match totals.shared_endings {
    0 => "Every ending names one group."
    1 => "1 of the {totals.endings} endings names more than one group."
    else => "{totals.shared_endings} of the {totals.endings} endings name more than one group."
  }

  "{questions}, and at most {totals.longest_route} on any route. {shared}"
}
