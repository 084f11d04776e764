// The screen on which a new specimen is compared with the groups.
import ../workbench
import ./candidate_list { CandidateList }
import ./next_look { NextLook }
import ./specimen_form { SpecimenForm }

pub view IdentifyScreen() {
  if workbench.groups.is_empty() or workbench.features.is_empty() {
    <p class="empty">
      "Add some groups and features to the matrix first, and then bring a specimen here."
    </p>
    return
  }

  <div class="identify">
    <NextLook/>
    <div class="specimen"><SpecimenForm/></div>
    <CandidateList/>
  </div>
}
