// The key as a tree that branches from left to right.
import ../rules/branching { Branch }
import ../rules/couplets
import ../rules/cuts
import ../rules/matrix { GroupId }
import ../rules/traits { Row }
import ../workbench
import ./marks { EaseDots, TraitChips, tint_of }

// With a row to `follow`, the routes that it could take are lit.
pub view KeyDiagram(root: Branch, follow: Row?) {
  <div
    class="diagram"
    class.following={follow is not none}
    tabindex="0"
    role="group"
    aria-label="Diagram of the key"
  >
    <Limb branch={root} follow={follow}/>
  </div>
}

// `follow` is none once the routes have left this part of the tree.
view Limb(branch: Branch, follow: Row?) {
  match branch {
    :ending(groups, is_cut_short) => <Ending
      groups={groups}
      is_cut_short={is_cut_short}
      is_lit={follow is not none}
    />
    :question(feature, leads) => {
      <div class="question" class.lit={follow is not none}>
        <span>{feature.name}</span><EaseDots ease={feature.ease}/>
      </div>
      <ul>
        for at, lead in leads key at {
          is_taken = follow is some(row) and branching.is_open_to(lead.answers, feature.id, row)
          <li class.lit={is_taken}>
            <span class="lead">
              if cuts.describe(lead.answers, feature) is some(words) {
                <span class="value tint-{tint_of(feature, lead.answers[0])}">{words}</span>
              } else {
                <TraitChips feature={feature} answers={lead.answers}/>
              }
            </span>
            <Limb branch={lead.next} follow={if is_taken { follow } else { none }}/>
          </li>
        }
      </ul>
    }
  }
}

view Ending(groups: [GroupId], is_cut_short: Bool, is_lit: Bool) {
  <div class="ending" class.shared={groups.size > 1} class.lit={is_lit}>
    {couplets.ending(groups, is_cut_short, workbench.matrix).text()}
  </div>
}
