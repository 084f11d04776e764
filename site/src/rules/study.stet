// All that a curator works on, and the changes that they make to its cells and groups.
import json { Json }

import ./features { Ease, Feature }
import ./matrix {
  Group, GroupId, Matrix, has_only_listed_values, have_distinct_ids, have_earlier_parents,
  is_listed, is_of_kind, list_values, only_gains_values, max_groups,
}
import ./naming
import ./notation
import ./refusal { Refusal }
import ./traits { Answer, FeatureId, Row }

// Any change that's written here has to be proved to keep the conditions of a matrix and a study.
must only panic explicitly

const blank_matrix = Matrix {}

// `hidden` has the features that can't be seen on the specimen. `first_question` is the feature
// that the curator wants the key to begin with, or none for Automatic. It goes when that feature
// does, since a later one may be given the same id.
pub data Study is Json {
  title: Text = "Untitled matrix",
  matrix: Matrix = blank_matrix,
  specimen: Row = Row {},
  hidden: List<FeatureId> = [],
  first_question: FeatureId? = none,
}
  where has_only_listed_values(specimen, matrix.features)
    and (first_question is none or matrix.features.any(feature => feature.id == first_question))

pub fn changed_elsewhere(noun: Str) -> Refusal {
  Refusal { reason: "This {noun} has been changed in another tab. Cancel, and open it again." }
}

// What's to be written in one cell.
pub data Entry { group: GroupId, feature: FeatureId, content: Content }

// Pasted text is read only when its turn comes, so that a new value is spelled as the first cell
// that has it spells it.
pub type Content = answers(List<Answer>) | pasted(Text)

pub fn next_id(ids: [Int]) -> Int {
  claim not ids.has(result)

  (ids.max() else -1).checked_add(1) else panic("ids count up from 0")
}

// A blank title leaves the old one.
pub fn Study.retitle(edit self, title: Str) {
  tidied = naming.tidy(title)
  if not tidied.is_empty() { @title = tidied }
}

// A feature that the matrix doesn't have means Automatic.
pub fn Study.start_key_with(edit self, id: FeatureId?) {
  claim identical(self, Study { ..old self, first_question: @first_question })
  claim @first_question
    == if any feature in @matrix.features { feature.id == id } { id } else { none }

  @first_question = @matrix.features.first_where(feature => feature.id == id)?.id
}

// Any word that's new is added to its feature's values. If one entry is refused, they all are.
pub fn Study.write_cells(edit self, entries: [Entry]) fails Refusal {
  claim never panics
  claim if fails { identical(self, old self) }
  claim identical(self, Study { ..old self, matrix: @matrix })
  claim only_gain_values(old @matrix.features, @matrix.features)
  claim keeps_unwritten_cells(old @matrix.groups, @matrix.groups, entries)

  var features = @matrix.features, groups = @matrix.groups
  for entry in entries {
    invariant every group in groups { is_listed(group.row, features) }

    line = groups.find_where(group => group.id == entry.group) else continue
    column = features.find_where(feature => feature.id == entry.feature) else continue
    earlier_values = @matrix.features[column].values
    answers = entry.content.as_trait(features[column], earlier_values) catch refusal {
      fail refusal.in_cell(groups[line].name, features[column].name)
    }

    spec narrower = features
    list_values(edit features[column], answers)
    prove every group in groups { is_listed(group.row, features) } by {
      more_values_keep_a_row_listed(group.row, narrower, features)
    }

    groups[line].row.record(entry.feature, answers)
  }

  proof more_values_keep_the_conditions(@matrix.features, features)
  @matrix = Matrix { features, groups }
}

fn Content.as_trait(self, feature: Feature, earlier_values: [Text]) -> List<Answer> fails Refusal {
  claim if succeeds { is_of_kind(feature, result) }

  match self {
    :pasted(text) => notation.read_imported(text, feature, earlier_values)
    :answers(answers) => {
      if not feature.can_be_given(answers) {
        fail Refusal { reason: "It can't be “{notation.write(answers)}”." }
      }

      feature.in_order(answers)
    }
  }
}

pub fn Study.rate(edit self, id: FeatureId, ease: Ease) {
  claim never panics
  claim identical(self, Study { ..old self, matrix: @matrix })
    and identical(@matrix.groups, old @matrix.groups)
  claim @matrix.features.size == old @matrix.features.size
    and every at, was in old @matrix.features {
      @matrix.features[at] == Feature { ..was, ease: if was.id == id { ease } else { was.ease } }
    }

  features = @matrix.features.map(feature => if feature.id == id {
    Feature { ..feature, ease }
  } else {
    feature
  })

  @matrix = Matrix { ..@matrix, features }
}

pub fn Study.add_group(edit self, name: Str, note: Str, row: Row = Row {}) fails Refusal {
  require has_only_listed_values(row, @matrix.features)
  spec count = old @matrix.groups.size
  claim if fails { identical(self, old self) }
  claim changes_only_groups(old self, self)
  claim if succeeds {
    @matrix.groups.size == count + 1
      and identical(@matrix.groups[..count], old @matrix.groups)
      and identical(@matrix.groups[count].row, row)
  }

  if @matrix.groups.size >= max_groups {
    fail Refusal { reason: "A matrix can have up to {max_groups} groups." }
  }

  id = next_id(@matrix.groups.map(group => group.id))
  group = Group { id, name: @free_group_name(name, id), note: naming.tidy(note), row }
  @matrix = Matrix { ..@matrix, groups: @matrix.groups + [group] }
}

// `opened` is the group as it was when the curator began to edit it.
pub fn Study.rename_group(edit self, opened: Group, name: Str, note: Str) fails Refusal {
  claim if fails { identical(self, old self) } else { still_has(old @matrix.groups, opened) }
  claim changes_only_groups(old self, self)
  claim @matrix.groups.size == old @matrix.groups.size and every at, was in old @matrix.groups {
    group = @matrix.groups[at]
    identical(
      group,
      if was.id == opened.id { Group { ..was, name: group.name, note: group.note } } else { was },
    )
  }

  @check_unchanged(opened)
  free_name = @free_group_name(name, opened.id)
  groups = @matrix.groups.map(group => {
    if group.id == opened.id {
      Group { ..group, name: free_name, note: naming.tidy(note) }
    } else {
      group
    }
  })

  @matrix = Matrix { ..@matrix, groups }
}

pub fn Study.remove_group(edit self, opened: Group) fails Refusal {
  claim succeeds == still_has(old @matrix.groups, opened)
  claim if fails { identical(self, old self) }
  claim changes_only_groups(old self, self)
  claim if succeeds {
    identical(@matrix.groups, (old @matrix.groups).filter(group => group.id != opened.id))
  }

  @check_unchanged(opened)
  @matrix = Matrix { ..@matrix, groups: @matrix.groups.filter(group => group.id != opened.id) }
}

// An id alone won't do, since another tab may have given it to a different group.
fn Study.check_unchanged(self, opened: Group) fails Refusal {
  now = @matrix.group(opened.id)
  if now?.name != opened.name or now?.note != opened.note { fail changed_elsewhere("group") }
}

fn Study.free_group_name(self, typed: Str, id: GroupId) -> Text fails Refusal {
  name = naming.tidy(typed)
  if name.is_empty() { fail Refusal { reason: "Give the group a name." } }
  if @matrix.group_named(name) is some(other) and other.id != id {
    fail Refusal { reason: "There's already a group called “{other.name}”." }
  }

  name
}

// Answers that the feature doesn't have are left out.
pub fn Study.observe(edit self, id: FeatureId, answers: [Answer]) {
  feature = @matrix.feature(id) else return
  kept = if answers is [:range(_)] and feature.can_have(answers) {
    answers.list()
  } else {
    feature.answers().filter(answer => answers.has(answer))
  }

  @specimen = @specimen.recording(id, kept)
  @hidden.retain(other => other != id)
}

pub fn Study.hide(edit self, id: FeatureId) {
  @observe(id, [])
  @hidden.push(id)
}

pub fn Study.clear_specimen(edit self) {
  @specimen = Row {}
  @hidden.clear()
}

// The specimen's traits, without any that were entered under a parent that has changed since.
pub fn Study.observed(self) -> Row {
  var row = Row {}
  for feature in @matrix.features {
    if feature.applies_to(@specimen, @matrix.features) {
      row.record(feature.id, @specimen.answers(feature.id))
    }
  }

  row
}

// The title and the groups are as they were, and so is every trait outside one feature's column.
pub spec fn keeps_other_cells(before: Study, after: Study, id: FeatureId) -> Bool {
  after.title == before.title
    and agree_outside(before.specimen, after.specimen, id)
    and after.matrix.groups.size == before.matrix.groups.size
    and every at, group in after.matrix.groups {
      was = before.matrix.groups[at]
      (group.id, group.name, group.note) == (was.id, was.name, was.note)
        and agree_outside(was.row, group.row, id)
    }
}

pub spec fn agree_outside(before: Row, after: Row, id: FeatureId) -> Bool {
  every other: FeatureId { other == id or after.answers(other) == before.answers(other) }
}

spec fn changes_only_groups(before: Study, after: Study) -> Bool {
  (after.title, after.hidden, after.first_question, after.matrix.features)
      == (before.title, before.hidden, before.first_question, before.matrix.features)
    and identical(after.specimen, before.specimen)
}

spec fn still_has(groups: [Group], opened: Group) -> Bool {
  any group in groups {
    (group.id, group.name, group.note) == (opened.id, opened.name, opened.note)
  }
}

spec fn only_gain_values(before: [Feature], after: [Feature]) -> Bool {
  after.size == before.size and every at, was in before { only_gains_values(was, after[at]) }
}

// The groups are as they were, and so is each cell that no entry names.
spec fn keeps_unwritten_cells(before: [Group], after: [Group], entries: [Entry]) -> Bool {
  after.size == before.size and every at, was in before {
    (after[at].id, after[at].name, after[at].note) == (was.id, was.name, was.note)
      and every id: FeatureId {
        after[at].row.answers(id) == was.row.answers(id)
          or any entry in entries { entry.group == was.id and entry.feature == id }
      }
  }
}

proof fn more_values_keep_a_row_listed(row: Row, before: [Feature], after: [Feature]) {
  require only_gain_values(before, after) and is_listed(row, before)
  claim is_listed(row, after)
}

proof fn more_values_keep_the_conditions(before: [Feature], after: [Feature]) {
  require only_gain_values(before, after)
    and have_distinct_ids(before)
    and have_earlier_parents(before)
  claim have_distinct_ids(after) and have_earlier_parents(after)
}
