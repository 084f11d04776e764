// The dialog that adds a feature, or changes or deletes one.
import icons { Icon }
import extra/sortable { Sortable }

import ../rules/feature_deletion
import ../rules/feature_draft { Draft, ValueDraft }
import ../rules/feature_saving
import ../rules/features { Ease, Feature }
import ../workbench
import ./edit_dialog { EditDialog }
import ./marks { EaseDots }

// Without a `feature` it adds one.
pub view FeatureDialog(feature: Feature? = none, on.close) {
  var draft = if feature is some(known) { Draft.of(known) } else { Draft.blank() }

  // Values that are about to become ranges stay, so that one such as "none" can be renamed.
  live shows_values =
    feature?.unit is none and (not @draft.has_unit() or (feature?.values.size else 0) > 0)

  <EditDialog
    noun="feature"
    name={feature?.name}
    save={it => feature_saving.save(edit it, @draft)}
    delete={it => if feature is some(known) { feature_deletion.remove(edit it, known) }}
    on.close={on.close()}
  >
    <label>"Name" <input autofocus autocomplete="off" value={edit @draft.name}/></label>
    <UnitField draft={edit @draft}/>
    if @shows_values { <ValueFields draft={edit @draft}/> }
    <fieldset>
      <legend>"How easily is it seen in amber?"</legend>
      <div class="segmented">
        for ease in Ease.all {
          <button
            type="button"
            aria-label={ease.label}
            aria-pressed={@draft.ease == ease}
            on.click={@draft.ease = ease}
          >
            <EaseDots ease={ease}/>{ease.label}
          </button>
        }
      </div>
    </fieldset>
    <ParentFields draft={edit @draft}/>
  </EditDialog>
}

view UnitField(edit draft: Draft) {
  <label>
    "Unit"
    <input
      autocomplete="off"
      autocapitalize="off"
      placeholder="Such as mm, to measure it in place of values"
      value={edit @draft.unit}
    />
  </label>
  if @draft.original?.unit is not none {
    <p class="hint">"Changing the unit converts none of the numbers."</p>
  } else if @draft.original is not none and @draft.has_unit() {
    <p class="hint">
      "Each trait will become the smallest range that covers its values. Only Undo turns it back."
    </p>
  }
}

view ValueFields(edit draft: Draft) {
  fn add_value() { Window.focus("value-{@draft.add_value()}") }

  fn rename(id: Int, name: Str) {
    if edit @draft.values.first_where(other => other.id == id) is some(found) { found.name = name }
  }

  <fieldset>
    <legend>"Values"</legend>
    <Sortable
      class="values"
      items={@draft.values}
      id={item => item.id}
      name={item => item.name}
      label="Values"
      by_handle_only
      on.move={value.apply(edit @draft.values, item => item.id)}
    >
      view row(item) {
        <div class="value-row">
          <input
            id="value-{item.id}"
            aria-label="Value {item.id + 1}"
            autocomplete="off"
            value={item.name}
            on.input={rename(item.id, value)}
          />
          <small>{uses_of(item, @draft.original)}</small>
          <button
            type="button"
            class="ghost icon small"
            aria-label="Remove value {item.id + 1}"
            on.click={@draft.values.retain(other => other.id != item.id)}
          >
            <Icon name={icons.x}/>
          </button>
        </div>
      }
    </Sortable>
    <div>
      <button type="button" class="ghost small" on.click={add_value()}>
        <Icon name={icons.plus}/>"Add a value"
      </button>
    </div>
  </fieldset>
}

// Says how many groups would lose the value if it were removed.
fn uses_of(item: ValueDraft, original: Feature?) -> Text {
  (some(was), some(feature)) = (item.was, original) else return ""
  workbench.groups
    .count(group => group.row.answers(feature.id).has(:value(was)))
    .with_noun("group", "groups")
}

view ParentFields(edit draft: Draft) {
  live parents = @draft.possible_parents(workbench.features)
  live parent: Feature? = @parents.first_where(feature => feature.id == @draft.parent)

  fn tick(name: Str, is_ticked: Bool) {
    @draft.present.retain(other => other != name)
    if is_ticked { @draft.present.push(name) }
  }

  <label>
    "Depends on"
    <select
      value={Text(@parent?.name else "")}
      on.change={@draft.depend_on(workbench.matrix.feature_named(value))}
    >
      <option value="">"Nothing: every insect has it"</option>
      for feature in @parents { <option value={feature.name}>{feature.name}</option> }
    </select>
  </label>
  if @parent is some(feature) {
    <fieldset>
      <legend>"Ask about it only when {feature.name} is"</legend>
      <div class="row">
        for name in feature.values {
          <label>
            <input
              type="checkbox"
              checked={@draft.present.has(name)}
              on.change={tick(name, checked)}
            />
            {name}
          </label>
        }
      </div>
    </fieldset>
  }
}
