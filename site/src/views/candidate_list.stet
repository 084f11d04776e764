// The groups that the specimen could be, and why the others have been ruled out.
import ../rules/candidates
import ../rules/features { Feature }
import ../rules/matrix { Group }
import ../rules/notation
import ../workbench

pub view CandidateList() {
  // The groups that the record bears out best come first, and so do those that were nearest misses.
  live ranked = workbench.remaining.sorted_by(group => -support_for(group).matching.size)
  live ruled_out = workbench.groups
    .filter(group => not candidates.could_be(workbench.specimen, group.row, workbench.features))
    .sorted_by(group => mismatches_of(group).size)

  <section class="panel" aria-labelledby="candidates-heading">
    <header>
      <h2 id="candidates-heading">"Candidates"</h2>
      <span id="candidate-count" class="badge" role="status">
        "{@ranked.size} of {workbench.groups.size}"
      </span>
    </header>
    if not @ranked.is_empty() {
      <ul class="gems">
        for group in @ranked { <Candidate group={group}/> }
      </ul>
    }
    if not @ruled_out.is_empty() {
      <h3>"Ruled out, nearest first"</h3>
      <ul class="ruled-out">
        for group in @ruled_out {
          <li>
            <b>{group.name}</b>
            <span>
              {mismatches_of(group).map(feature => record_of(group, feature)).join(" · ")}
            </span>
          </li>
        }
      </ul>
    }
  </section>
}

view Candidate(group: Group) {
  live support = support_for(group)

  <li class="gem">
    <b>{group.name}</b>
    <i>{group.note}</i>
    if not @support.matching.is_empty() {
      <small>"Matches {@support.matching.size.with_noun("trait", "traits")}"</small>
    }
    if not @support.unrecorded.is_empty() {
      <small>"Not recorded: {@support.unrecorded.map(feature => feature.name).join(", ")}"</small>
    }
  </li>
}

fn support_for(group: Group) -> candidates.Support {
  candidates.support(workbench.specimen, group.row, workbench.features)
}

fn mismatches_of(group: Group) -> List<Feature> {
  candidates.mismatches(workbench.specimen, group.row, workbench.features)
}

fn record_of(group: Group, feature: Feature) -> Text {
  "{feature.name}: {notation.describe(group.row.answers(feature.id), feature.unit)}"
}
