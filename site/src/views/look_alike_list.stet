// The pairs that can't be told apart, beside the grid, each with the blanks that could settle it.
import icons { Icon }

import ../cursor
import ../rules/features { Feature }
import ../rules/look_alikes
import ../rules/matrix { Group }
import ../rules/notation
import ../workbench
import ./marks { EaseDots }

// A blank matrix of fifty groups has over a thousand pairs, so they're shown a batch at a time.
const batch_size = 12
const gaps_shown = 3

pub view LookAlikeList() {
  var limit = batch_size

  live pairs = workbench.look_alike_pairs

  <aside class="panel" aria-labelledby="look-alikes">
    <header>
      <h2 id="look-alikes">"Can't be told apart"</h2>
      <span id="pair-count" class="badge" class.warning={not @pairs.is_empty()}>
        {@pairs.size.with_noun("pair", "pairs")}
      </span>
    </header>
    <div class="body">
      if workbench.groups.size < 2 {
        <p class="muted">"Once there are two groups, any that look alike are listed here."</p>
      } else if @pairs.is_empty() {
        <p class="all-clear success">
          <Icon name={icons.circle_check}/>"Every group can be told from every other."
        </p>
      }
      <ul>
        for pair in @pairs.first_items(@limit) key (pair.first, pair.second) {
          <PairCard a={workbench.groups[pair.first]} b={workbench.groups[pair.second]}/>
        }
      </ul>
      if @pairs.size > @limit {
        <button class="small" on.click={@limit += batch_size}>"Show more pairs"</button>
      }
      <CloseCalls/>
    </div>
  </aside>
}

view PairCard(a: Group, b: Group) {
  live gaps = look_alikes.gaps(a, b, workbench.features)
  live overlaps = look_alikes.overlaps(a.row, b.row, workbench.features)

  <li class="pair">
    <h3>{a.name}<span class="alike">" ≈ "</span>{b.name}</h3>
    for feature in @overlaps {
      <p class="overlap">"{feature.name}: both can be {shared_values(a, b, feature)}."</p>
    }
    if @gaps.is_empty() {
      <p>"No one blank would separate them. Record more of both, or add a feature."</p>
    } else {
      <p>"Filling in a blank could separate them:"</p>
    }
    for gap in @gaps.first_items(gaps_shown) key (gap.group.id, gap.feature.id) {
      <button class="plain gap" on.click={cursor.go_to_trait(gap.group.id, gap.feature.id)}>
        <span>"{gap.feature.name} of {gap.group.name}"</span>
        <EaseDots ease={gap.feature.ease}/>
      </button>
    }
    if @gaps.size > gaps_shown { <p>"…and {@gaps.size - gaps_shown} more."</p> }
  </li>
}

fn shared_values(a: Group, b: Group, feature: Feature) -> Text {
  notation.describe(look_alikes.shared_answers(a.row, b.row, feature.id), feature.unit)
}

view CloseCalls() {
  var limit = batch_size

  live calls = look_alikes.close_calls(workbench.matrix)

  if @calls.is_empty() { return }
  <h2 class="subheading">"One feature apart"</h2>
  <p class="muted">"If the amber hides that feature, these look alike too."</p>
  <ul>
    for call in @calls.first_items(@limit) key (call.pair.first, call.pair.second) {
      <li class="close-call">
        <span>
          "{workbench.groups[call.pair.first].name} and {workbench.groups[call.pair.second].name}"
        </span>
        <small>"{call.feature.name} "<EaseDots ease={call.feature.ease}/></small>
      </li>
    }
  </ul>
  if @calls.size > @limit {
    <button class="small" on.click={@limit += batch_size}>"Show more close calls"</button>
  }
}
