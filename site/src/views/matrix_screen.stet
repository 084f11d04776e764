// The screen on which a curator fills in the matrix.
import icons { Icon }
import extra/data_table/cells { Cell }

import ../cursor
import ../rules/coverage
import ../rules/features { Feature }
import ../rules/matrix { Group }
import ../workbench
import ./cell_bar { CellBar }
import ./feature_dialog { FeatureDialog }
import ./grid { Grid }
import ./group_dialog { GroupDialog }
import ./look_alike_list { LookAlikeList }

// A dialog keeps what it was opened for, whatever another tab then does to the matrix.
type OpenDialog = new_group | group(Group) | new_feature | feature(Feature)

pub view MatrixScreen() {
  var open: OpenDialog? = none

  live unknown = coverage.count_unknown(workbench.matrix)

  <div class="matrix-screen">
    <section class="panel sheet" aria-label="Matrix">
      <header>
        <input
          class="title"
          aria-label="Title"
          autocomplete="off"
          value={workbench.title}
          on.change={workbench.change(it => it.retitle(value))}
        />
        <p id="totals" class="muted">
          "{workbench.groups.size.with_noun("group", "groups")} · "
          "{workbench.features.size.with_noun("feature", "features")} · "
          "{@unknown.with_noun("unknown trait", "unknown traits")}"
        </p>
        <button class="small" on.click={@open = :new_group}>
          <Icon name={icons.plus}/>"Add group"
        </button>
        <button class="small" on.click={@open = :new_feature}>
          <Icon name={icons.plus}/>"Add feature"
        </button>
      </header>
      <Grid on.edit_group={@open = :group(value)} on.edit_feature={@open = :feature(value)}/>
      if cursor.group is some(group) and cursor.feature is some(feature) {
        <CellBar group={group} feature={feature}/>
      } else {
        <p class="empty">
          "Add the insect groups that you want to tell apart, and the features that you look at. "
          "Or open a CSV file that has a row for each group and a column for each feature."
        </p>
      }
    </section>
    <LookAlikeList/>
    match @open {
      none => {}
      some(:new_group) => <GroupDialog
        on.add={cursor.go_to(Cell { line: workbench.groups.size - 1, column: 0 })}
        on.close={@open = none}
      />
      some(:new_feature) => <FeatureDialog on.close={@open = none}/>
      some(:feature(feature)) => <FeatureDialog
        key={feature.id}
        feature={copy feature}
        on.close={@open = none}
      />
      some(:group(group)) => <GroupDialog
        key={group.id}
        group={copy group}
        on.close={@open = none}
      />
    }
  </div>
}
