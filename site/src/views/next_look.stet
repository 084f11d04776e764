// What to look for next on the specimen, or the verdict once there's nothing more to look for.
import icons { Icon }

import ../rules/advice
import ../rules/candidates
import ../rules/features { Feature, Unit }
import ../rules/notation
import ../rules/traits { Answer }
import ../workbench
import ./marks { EaseDots }

const runners_up = 3

pub view NextLook() {
  live suggested = advice.suggest(
    workbench.features, workbench.remaining, workbench.specimen, workbench.hidden,
  ).map(suggestion => suggestion.feature)
  live long_shots =
    advice.long_shots(workbench.features, workbench.remaining, workbench.specimen, workbench.hidden)

  <section class="next-look dark" aria-label="Advice" aria-live="polite" tabindex="-1">
    if workbench.remaining.is_empty() {
      <Verdict lead_in="No match" title="No group fits this specimen">
        "Check the traits that rule out the nearest groups. If those hold, it may be new to this matrix."
      </Verdict>
    } else if workbench.remaining is [only] {
      <Verdict lead_in="Only one group fits" title={only.name}>
        "Enter more traits to confirm it, since the specimen could be of a group that isn't listed."
      </Verdict>
    } else if @suggested.first() is some(best) {
      <Question feature={best} lead_in="Look next at"/>
      if @suggested.size > 1 {
        <p id="runners-up">
          "Also worth a look: {@suggested[1..].first_items(runners_up).map(feature => feature.name).join(", ")}"
        </p>
      }
    } else if @long_shots.first() is some(feature) {
      <Question feature={feature} lead_in="A long shot"/>
      <p>
        "These groups aren't known to differ in this, but it could still rule some of them out, "
        "by itself or through a feature that depends on it."
      </p>
    } else {
      <Verdict lead_in="As far as it goes" title="{workbench.remaining.size} groups still fit">
        "None of the features that are left to look at would separate them."
      </Verdict>
    }
  </section>
}

view Verdict(lead_in: Str, title: Str, children: view()) {
  <p class="lead-in">{lead_in}</p>
  <h2>{title}</h2>
  <p>children()</p>
}

view Question(feature: Feature, lead_in: Str) {
  live answers = feature.answers().filter(answer => {
    answer is :value(_)
      or workbench.remaining.any(group => group.row.answers(feature.id).has(answer))
  })

  <p class="lead-in">{lead_in}</p>
  <div class="subject">
    <h2>{feature.name}</h2>
    <span><EaseDots ease={feature.ease}/>" {feature.ease.label} to see"</span>
  </div>
  if feature.unit is some(unit) {
    <MeasurementForm key={feature.id} feature={feature} unit={unit}/>
  }
  <div class="answers">
    for answer in @answers key (feature.id, notation.label(answer)) {
      <button
        class="plain answer"
        on.click={workbench.change(it => it.observe(feature.id, [answer]))}
      >
        <b>{notation.label(answer)}</b>
        <small>"leaves {count_left(feature, answer)}"</small>
      </button>
    }
    <button
      class="plain answer skip"
      key={feature.id}
      on.click={workbench.change(it => it.hide(feature.id))}
    >
      <Icon name={icons.eye_off}/>"Can't see it"
    </button>
  </div>
}

view MeasurementForm(feature: Feature, unit: Unit) {
  var typed = ""
  var problem = ""

  fn submit() {
    workbench.observe_typed(@typed, feature) catch refusal {
      @problem = refusal.reason
      return
    }

    @typed = ""
  }

  <form on.submit={submit()} on.input={@problem = ""}>
    <input
      aria-label="{feature.name} in {unit}"
      autocomplete="off"
      autocapitalize="off"
      placeholder="4.5, 2-6 or 3+ {unit}"
      value={edit @typed}
    />
    <button class="plain answer"><b>"Record"</b></button>
  </form>
  if not @problem.is_empty() { <p class="problem" role="alert">{@problem}</p> }
}

fn count_left(feature: Feature, answer: Answer) -> Int {
  candidates.remaining(workbench.matrix, workbench.specimen.recording(feature.id, [answer])).size
}
