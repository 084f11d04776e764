// The specimen's row, with a field for each feature.
import icons { Icon }
import widgets/toasts

import ../rules/features { Feature, Unit }
import ../rules/notation
import ../rules/specimen_entry
import ../workbench
import ./answer_picker { AnswerPicker }
import ./group_dialog { GroupDialog }
import ./marks { EaseDots }

pub view SpecimenForm() {
  var is_adding = false

  live is_blank = workbench.specimen.traits.is_empty() and workbench.hidden.is_empty()

  <section class="panel" aria-labelledby="specimen-heading">
    <header>
      <h2 id="specimen-heading">"What you can see"</h2>
      <button
        class="ghost small"
        disabled={@is_blank}
        on.click={workbench.change(it => it.clear_specimen())}
      >
        <Icon name={icons.rotate_ccw}/>"New specimen"
      </button>
    </header>
    <p class="muted">
      "Leave out whatever the amber hides. If it could be either of two values, give both."
    </p>
    for feature in workbench.features { <SpecimenField feature={feature}/> }
    <footer>
      <button
        class="small"
        disabled={workbench.observed.traits.is_empty()}
        on.click={@is_adding = true}
      >
        <Icon name={icons.plus}/>"Add as a new group"
      </button>
    </footer>
    if @is_adding {
      <GroupDialog
        traits={workbench.observed}
        on.add={toasts.show("It's in the matrix.", kind: :success)}
        on.close={@is_adding = false}
      />
    }
  </section>
}

view SpecimenField(feature: Feature) {
  live is_hidden = workbench.hidden.has(feature.id)

  <div class="trait" class.dependent={feature.need is not none}>
    <label for="seen-{feature.id}">{feature.name}</label>
    <EaseDots ease={feature.ease}/>
    if feature.applies_to(workbench.specimen, workbench.features) {
      if feature.unit is some(unit) {
        <MeasurementField feature={feature} unit={unit} is_hidden={@is_hidden}/>
      } else {
        <AnswerField feature={feature} is_hidden={@is_hidden}/>
      }
      <button
        class="ghost icon small"
        aria-label="{feature.name} can't be seen"
        data-tip="Can't be seen"
        aria-pressed={@is_hidden}
        on.click={workbench.change(it => if @is_hidden {
          it.observe(feature.id, [])
        } else {
          it.hide(feature.id)
        })}
      >
        <Icon name={icons.eye_off}/>
      </button>
    } else {
      <p class="locked">{why_locked(feature)}</p>
    }
  </div>
}

fn why_locked(feature: Feature) -> Text {
  if feature.absent_parent(workbench.observed, workbench.features) is not none {
    return "Doesn't apply"
  }

  need = feature.need else return ""
  "Only if {workbench.matrix.feature(need.parent)?.name else ""} is {need.values.join(" or ")}"
}

// Returns false if the text is refused. It then stays to be corrected, until its field is left.
fn record(typed: Str, feature: Feature) -> Bool {
  workbench.observe_typed(typed, feature) catch refusal {
    toasts.show(refusal.reason, kind: :warning)
    return false
  }

  true
}

// The field shows the recorded trait, except while another is being `typed`.
view MeasurementField(feature: Feature, unit: Unit, is_hidden: Bool) {
  var typed: Text? = none

  live answers = workbench.specimen.answers(feature.id).list()
  live recorded = if @answers.is_empty() { "" } else { notation.write(@answers, unit) }

  fn submit() {
    if @typed is some(text) and record(text, feature) { @typed = none }
  }

  <input
    id="seen-{feature.id}"
    aria-label={feature.name}
    autocomplete="off"
    autocapitalize="off"
    placeholder={if is_hidden { "can't be seen" } else { "? {unit}" }}
    value={@typed else @recorded}
    on.input={@typed = value}
    on.keydown.enter={submit()}
    on.blur={
      submit()
      @typed = none
    }
  />
}

view AnswerField(feature: Feature, is_hidden: Bool) {
  var search = ""

  fn submit() {
    if not @search.is_blank() and record(@search, feature) { @search = "" }
  }

  <AnswerPicker
    id="seen-{feature.id}"
    label={feature.name}
    placeholder={
      if is_hidden {
        "can't be seen"
      } else if workbench.specimen.knows(feature.id) {
        ""
      } else {
        "?"
      }
    }
    text={edit @search}
    chosen={workbench.specimen.answers(feature.id)}
    options={specimen_entry.offered(@search, feature)}
    no_options={preview(@search, feature)}
    on.change={workbench.change(it => it.observe(feature.id, value))}
    on.enter={submit()}
    on.leave={
      submit()
      @search = ""
    }
  />
}

// What the list says when it has nothing to offer.
fn preview(typed: Str, feature: Feature) -> Text {
  answers = specimen_entry.read_seen(typed, feature) catch _ { return "No matches" }
  "Enter records {if answers.is_empty() { "unknown" } else { notation.describe(answers) }}"
}
