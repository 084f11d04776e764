// The screen on which a curator fills in the matrix.
import ../rules/coverage
import ../workbench
import ./grid { Grid }

pub view MatrixScreen() {
  live unknown = coverage.count_unknown(workbench.matrix)

  <div class="matrix-screen">
    <section class="panel sheet" aria-label="Matrix">
      <header>
        <p id="totals" class="muted">
          "{workbench.groups.size.with_noun("group", "groups")} · "
          "{workbench.features.size.with_noun("feature", "features")} · "
          "{@unknown.with_noun("unknown trait", "unknown traits")}"
        </p>
      </header>
      <Grid/>
    </section>
  </div>
}
