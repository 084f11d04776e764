// The grid of groups against features.
import extra/data_table/cells { Cell }
import widgets/menus

import ../cursor
import ../rules/coverage
import ../rules/features { Ease, Feature }
import ../rules/matrix { Group }
import ../workbench
import ./marks { EaseDots, TraitChips }

pub view Grid(on.edit_group: Group, on.edit_feature: Feature) {
  <div class="scroller">
    <table
      id="grid"
      role="grid"
      tabindex="0"
      aria-label="Traits of each group"
      aria-multiselectable="true"
      aria-activedescendant={cursor.cell.map(at => cursor.id_of(at))}
      on.keydown={if event.target_is_self { cursor.press(event) }}
      on.paste={if not event.in_text_field { cursor.paste(event.text) }}
    >
      <thead>
        <tr>
          <th scope="col" class="corner">
            "Group"
            <small>"More dots: easier to see"</small>
          </th>
          for feature in workbench.features {
            <FeatureHeading feature={feature} on.edit={on.edit_feature(feature)}/>
          }
        </tr>
      </thead>
      <tbody>
        for line, group in workbench.groups {
          <tr>
            <GroupHeading group={group} on.edit={on.edit_group(group)}/>
            for column, feature in workbench.features {
              <TraitCell group={group} feature={feature} at={Cell { line, column }}/>
            }
          </tr>
        }
      </tbody>
    </table>
  </div>
}

view FeatureHeading(feature: Feature, on.edit) {
  <th scope="col">
    if feature.need is some(need) and workbench.matrix.feature(need.parent) is some(parent) {
      <small class="parent">"↳ {parent.name}"</small>
    }
    <button class="plain name" aria-label="Edit {feature.name}" on.click={on.edit()}>
      {feature.name}
    </button>
    <EaseMenu feature={feature}/>
  </th>
}

view EaseMenu(feature: Feature) {
  <menus.Menu
    class="plain rating"
    aria-label="Rate {feature.name}"
    data-tip="{feature.ease.label} to see"
  >
    view label() { <EaseDots ease={feature.ease}/> }
    for ease in Ease.all {
      <menus.RadioItem
        aria-label="{ease.label} to see"
        checked={feature.ease == ease}
        on.click={workbench.change(it => it.rate(feature.id, ease))}
      >
        <EaseDots ease={ease}/>"{ease.label} to see"
      </menus.RadioItem>
    }
  </menus.Menu>
}

view GroupHeading(group: Group, on.edit) {
  <th scope="row">
    <button class="plain name" aria-label="Edit {group.name}" on.click={on.edit()}>
      {group.name}
    </button>
    <small>{group.note}</small>
  </th>
}

view TraitCell(group: Group, feature: Feature, at: Cell) {
  live standing = coverage.standing(feature, group.row, workbench.features)
  live is_current = cursor.cell == at
  live is_selected = cursor.block is some(block) and block.has(at)
  live is_typed_in =
    cursor.typing is some(typed) and typed.group == group.id and typed.feature == feature.id

  <td
    id={cursor.id_of(at)}
    aria-selected={@is_selected}
    class.current={@is_current}
    class.ignored={@standing is :ignored(_)}
    on.mousedown={cursor.point_at(at, extend: event.shift)}
    on.dblclick={if not @is_typed_in { cursor.begin_typing() }}
  >
    match @standing {
      :unknown => <span class="unknown">"?"</span>
      :moot(_) => <span class="moot" role="img" aria-label="Doesn't apply">"–"</span>
      :recorded | :ignored(_) => <TraitChips
        feature={feature}
        answers={group.row.answers(feature.id)}
      />
    }
    if @is_typed_in {
      <input
        id="cell-field"
        aria-label="{feature.name} of {group.name}"
        aria-describedby="cell-hint"
        autofocus
        autocomplete="off"
        autocapitalize="off"
        value={cursor.typing?.text else ""}
        on.input={cursor.set_text(value)}
        on.keydown={cursor.press_in_cell(event)}
        on.blur={cursor.leave_cell()}
      />
    }
  </td>
}
