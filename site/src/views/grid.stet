// The grid of groups against features.
import ../rules/coverage
import ../rules/features { Feature }
import ../rules/matrix { Group }
import ../workbench
import ./marks { EaseDots, TraitChips }

pub view Grid() {
  <div class="scroller">
    <table id="grid" aria-label="Traits of each group">
      <thead>
        <tr>
          <th scope="col" class="corner">"Group"</th>
          for feature in workbench.features { <FeatureHeading feature={feature}/> }
        </tr>
      </thead>
      <tbody>
        for group in workbench.groups {
          <tr>
            <GroupHeading group={group}/>
            for feature in workbench.features { <TraitCell group={group} feature={feature}/> }
          </tr>
        }
      </tbody>
    </table>
  </div>
}

view FeatureHeading(feature: Feature) {
  <th scope="col">
    if feature.need is some(need) and workbench.matrix.feature(need.parent) is some(parent) {
      <small class="parent">"↳ {parent.name}"</small>
    }
    <span class="name">{feature.name}</span>
    <EaseDots ease={feature.ease}/>
  </th>
}

view GroupHeading(group: Group) {
  <th scope="row">
    <span class="name">{group.name}</span>
    <small>{group.note}</small>
  </th>
}

view TraitCell(group: Group, feature: Feature) {
  live standing = coverage.standing(feature, group.row, workbench.features)

  <td class.ignored={@standing is :ignored(_)}>
    match @standing {
      :unknown => <span class="unknown">"?"</span>
      :moot(_) => <span class="moot" role="img" aria-label="Doesn't apply">"–"</span>
      :recorded | :ignored(_) => <TraitChips
        feature={feature}
        answers={group.row.answers(feature.id)}
      />
    }
  </td>
}
