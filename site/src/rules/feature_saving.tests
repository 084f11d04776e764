import ./feature_deletion
import ./helpers {
  column, matrix_of, random_matrix, random_relatives, random_row, random_survey, row_of,
  veined_study,
}
import ./notation
import ./spreadsheet

// Returns the study after one of its features has been edited.
fn edited(at: Int, change: fn(edit Draft)) -> Study {
  var study = veined_study()
  var draft = Draft.of(study.matrix.features[at])
  change(edit draft)
  save(edit study, draft)
  study
}

fn refusal(at: Int, change: fn(edit Draft)) -> Text {
  _ = edited(at, change) catch Refusal(problem) { return problem.reason }
  "accepted"
}

// Values and parents.

expect edited(each(0..4), _ => {}) == veined_study()

test "cells, the specimen and dependents follow values that swap names" {
  study = edited(0, draft => {
    draft.values[1].name = "none"
    draft.values[2].name = "one"
  })

  expect column(study.matrix, "Wings") == ["two, one", "none"]
  expect study.specimen.answers(0) == [Answer.value("none")]
  expect study.matrix.features[1].need == Need { parent: 0, values: ["two", "none"] }
}

test "a trait whose only value is removed becomes unknown" {
  study = edited(0, draft => _ = draft.values.remove(1))
  expect column(study.matrix, "Wings") == ["two, none", "?"] and not study.specimen.knows(0)
}

test "a feature moves to follow its new parent, and brings its dependents" {
  study = edited(1, draft => draft.depend_on(veined_study().matrix.features[3]))
  expect study.matrix.features.map(feature => feature.name) == ["Wings", "Tail", "Veins", "Tips"]
}

// What is refused, and what has to be accepted.

test "a draft that would spoil the matrix is refused" {
  expect refusal(0, draft => draft.name = " ") == "Give the feature a name."
  expect refusal(0, draft => draft.name = "TAIL") == "There's already a feature called “Tail”."
  expect refusal(0, draft => draft.values[0].name = "")
    == "Give the value “two” a name, or remove it."
  expect refusal(0, draft => draft.values[0].name = "One") == "“one” is listed twice."
  expect refusal(0, draft => draft.values[0].name = "a/b").starts_with("“a/b” can't be a value")
  expect refusal(0, draft => draft.parent = 2) == "Choose another feature to depend on."
  expect refusal(1, draft => draft.present.clear())
    == "Tick the values of Wings that mean it's present."
  expect refusal(1, draft => _ = draft.values.remove(0))
    == "Tips depends on “net”. Change that feature first."
  expect refusal(0, draft => draft.original = Feature { id: 0, name: "Old" })
    .contains("another tab")
}

test "no feature is added that would stop the matrix from being opened again" {
  var study = Study { matrix: matrix_of([List.filled_by(100, n => "F{n}").join(",")]) }
  save(edit study, Draft { name: "The 100th" })
  save(edit study, Draft.of(study.matrix.features[0]))
  expect save(edit study, Draft { name: "Another" }) fails Refusal {
    reason: "A matrix can have up to 100 features.",
  }
}

// Returns the feature as it's saved, or none if the draft is refused.
fn saved(matrix: Matrix, draft: Draft) -> Feature? {
  var study = Study { matrix }
  save(edit study, draft) catch _ { return none }
  study.matrix.feature_named(draft.name)
}

fn is_at_or_below(feature: Feature, head: Feature, matrix: Matrix) -> Bool {
  if feature.id == head.id { return true }
  need = feature.need else return false
  is_at_or_below(matrix.feature(need.parent) else panic("it has its parent"), head, matrix)
}

// A `save` that refused everything would keep all its claims, so these say what it has to accept.
test "a feature can be given any parent outside its own family" (seed: u64) {
  matrix = random_relatives(seed)
  for feature in matrix.features {
    for parent in matrix.features {
      var draft = Draft.of(feature)
      draft.depend_on(parent)
      moved = Feature { ..feature, need: Need { parent: parent.id, values: parent.values } }
      expect saved(matrix, draft)
        == if is_at_or_below(parent, feature, matrix) { none } else { some(moved) }
    }
  }
}

test "a value can be removed unless it's all that a dependent needs" (seed: u64) {
  set_time_limit(120s)
  matrix = random_survey(seed, group_count: 5)
  for feature in matrix.features {
    for at, value in feature.values {
      var draft = Draft.of(feature)
      draft.values.remove(at)
      is_needed =
        matrix.features.any(other => other.need == Need { parent: feature.id, values: [value] })
      trimmed = Feature { ..feature, values: feature.values.filter(other => other != value) }
      expect saved(matrix, draft) == if is_needed { none } else { some(trimmed) }
    }
  }
}

// Giving a feature a unit.

fn leave_alone(edit draft: Draft) {}

// Gives Toes a unit, and returns what the group and the specimen then have, or the refusal.
fn toes_after(recorded: Str, seen: Str = "?", change: fn(edit Draft) = leave_alone) -> Text {
  matrix =
    matrix_of(["Group,Toes", "#values,3/10/4.5/2-6/7+/8 mm/9 cm/5?/short", "Ants,{recorded}"])
  var study = Study { matrix, specimen: row_of(matrix, [("Toes", seen)]) }
  var draft = Draft { ..Draft.of(matrix.features[0]), unit: "mm" }
  change(edit draft)
  save(edit study, draft) catch problem { return problem.reason }
  expect study.matrix.features == [Feature { id: 0, name: "Toes", unit: "mm" }]
  (column(study.matrix, "Toes") + [notation.write(study.specimen.answers(0))]).join(" and ")
}

test "each trait becomes the smallest range that covers its values" {
  expect toes_after("3", seen: "10/4.5") == "3 and 4.5-10"
  expect toes_after("3/2-6", seen: "2-6/8 mm") == "2-6 and 2-8"
  expect toes_after("10/7+", seen: "7+/3") == "7+ and 3+"
  expect toes_after("n/a") == "n/a and ?"
}

test "a trait that no range can stand for stops the feature from becoming a measurement" {
  (cell, shown) = each(("short", "short"), ("3/n/a", "3, n/a"), ("3/9 cm", "3, 9 cm"), ("5?", "5?"))
  opening = "Toes can't be a measurement in mm, since it's “{shown}” for"
  expect toes_after(cell) == "{opening} Ants."
  expect toes_after("3", seen: cell) == "{opening} the specimen."
}

test "values are renamed and removed before they become ranges" {
  expect toes_after("3/short", change: draft => draft.values[8].name = "0") == "0-3 and ?"
  expect toes_after("3/short", change: draft => _ = draft.values.remove(8)) == "3 and ?"
}

expect refusal(1, draft => draft.unit = "mm")
  == "Veins can't be a measurement, since Tips depends on it."

test "a dependent that would lose its values is named before the unit is refused" {
  expect refusal(1, draft => {
    draft.unit = "mm"
    draft.values.remove(0)
  }) == "Tips depends on “net”. Change that feature first."
}

// The key's first question.

test "the key's first question follows its feature to a new name and a new place" {
  var study = Study { ..veined_study(), first_question: 1 }
  var draft = Draft.of(study.matrix.features[1])
  draft.name = "Venation"
  draft.depend_on(study.matrix.features[3])
  save(edit study, draft)
  expect study.matrix.features[2].name == "Venation"
  expect study.first_question == study.matrix.features[2].id
}

test "the key's first question follows a feature that becomes a measurement" {
  var study = Study { matrix: matrix_of(["Group,Length", "Ants,2-6"]), first_question: 0 }
  save(edit study, Draft { ..Draft.of(study.matrix.features[0]), unit: "mm" })
  expect study.matrix.features[0].unit is not none and study.first_question == 0
}

// Runs of edits.

type Few = Int where 0 <= it <= 5

type Step =
  | add
  | delete(Few)
  | drop_value(Few, Few)
  | rename_value(Few, Few, Text)
  | depend(Few, Few)
  | measure(Few)

fn take_step(edit study: Study, step: Step) fails Refusal {
  features = copy study.matrix.features
  var draft = match step {
    :add => Draft { name: "New {features.size}" }
    :delete(id) => return feature_deletion.remove(
      edit study,
      features.first_where(feature => feature.id == id) else return,
    )
    :drop_value(at, _) | :rename_value(at, _, _) | :depend(at, _) | :measure(at) =>
      Draft.of(features.get(at) else return)
  }

  match step {
    :drop_value(_, id) => draft.values.retain(value => value.id != id)
    :rename_value(_, at, name) => if edit draft.values.get(at) is some(value) { value.name = name }
    :depend(_, at) => draft.depend_on(features.get(at))
    :measure(_) => {
      draft.unit = "mm"
      for edit value in draft.values { value.name = "{value.id}" }
    }
    else => {}
  }

  save(edit study, draft)
}

// Making a Matrix or a Study that breaks its conditions panics, which would fail this test.
test "no run of edits spoils a study, or stops it from being saved as CSV" (
  seed: u64,
  steps: List<Step>,
) {
  matrix = random_matrix(seed)
  var study = Study { matrix, specimen: random_row(matrix.features, seed) }
  for step in steps {
    count = study.matrix.features.size
    take_step(edit study, step) catch _ { continue }
    if step is not :delete(_) { expect study.matrix.features.size >= count }
    expect spreadsheet.read(spreadsheet.write(study.matrix)).groups.size == matrix.groups.size
  }
}
