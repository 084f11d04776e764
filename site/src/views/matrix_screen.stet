// The screen on which a curator fills in the matrix.
import ../cursor
import ../rules/coverage
import ../workbench
import ./cell_bar { CellBar }
import ./grid { Grid }
import ./look_alike_list { LookAlikeList }

pub view MatrixScreen() {
  live unknown = coverage.count_unknown(workbench.matrix)

  <div class="matrix-screen">
    <section class="panel sheet" aria-label="Matrix">
      <header>
        <p id="totals" class="muted">
          "{workbench.groups.size.with_noun("group", "groups")} · "
          "{workbench.features.size.with_noun("feature", "features")} · "
          "{@unknown.with_noun("unknown trait", "unknown traits")}"
        </p>
      </header>
      <Grid/>
      if cursor.group is some(group) and cursor.feature is some(feature) {
        <CellBar group={group} feature={feature}/>
      }
    </section>
    <LookAlikeList/>
  </div>
}
