import random

import ./candidates
import ./helpers {
  is_too_fine, matrix_of, random_matrix, random_relatives, random_survey, winged_spans,
  with_long_lists, with_measurements,
}
import ./key_messages
import ./matrix { family_of, list_values, max_features, max_groups }
import ./notation
import ./sample

// Writes a key as in "Wings(yes: A | no: B C)".
fn outline(branch: Branch, matrix: Matrix) -> Text {
  match branch {
    :ending(ids, is_cut_short) => {
      names = ids.map(id => Text(matrix.group(id)?.name else "nobody")).join(" ")
      if is_cut_short { "{names}…" } else { names }
    }
    :question(feature, leads) => {
      parts = leads.map(lead => {
        words = cuts.describe(lead.answers, feature) else notation.write(lead.answers)
        "{words}: {outline(lead.next, matrix)}"
      })

      "{feature.name}({parts.join(" | ")})"
    }
  }
}

fn key_of(lines: [Text], budget: Size = 100) -> Text {
  matrix = matrix_of(lines)
  outline(build(matrix, budget), matrix)
}

// Checks each ending against the answers that lead to it. It says that it was cut short just if
// there's still something to ask.
fn check_endings(branch: Branch, matrix: Matrix, seen: Row) {
  match branch {
    :ending(ids, is_cut_short) => {
      remaining = candidates.remaining(matrix, seen)
      expect not ids.is_empty() and ids == remaining.map(group => group.id)
      expect is_cut_short == not advice.suggest(matrix.features, remaining, seen).is_empty()
    }
    :question(feature, leads) => {
      answers = leads.flat_map(lead => lead.answers)
      expect not seen.knows(feature.id) and Set.of(answers).size == answers.size
      for lead in leads {
        check_endings(lead.next, matrix, seen.recording(feature.id, lead.answers))
      }
    }
  }
}

// Questions and endings.

expect key_of(["Group,Wings"]) == ""
expect key_of(["Group,Wings", "A,yes"]) == "A"
expect key_of(["Group,Wings", "A,yes", "B,?"]) == "A B"

test "the easy feature comes first, though the hard one would do alone" {
  expect key_of(["Group,Toes,Tail", "#ease,hard,easy", "A,1,x", "B,2,x", "C,3,y"])
    == "Tail(x: Toes(1: A | 2: B) | y: C)"
}

test "a group whose trait is unknown goes down every branch, even one that no other takes" {
  expect key_of(["Group,Tail", "#values,x/y/z/w", "A,x", "B,y", "C,?"])
    == "Tail(x: A C | y: B C | z, w: C)"
}

test "a group with several values goes down each, and not applicable has its own lead" {
  expect key_of(["Group,Tail", "A,x/y", "B,y", "C,-"]) == "Tail(x: A | y: A B | n/a: C)"
}

test "veins are asked about only under wings, even if every group has wings" {
  head: List<Text> = ["Group,Wings,Veins", "#parent,,Wings", "#present,,yes"]
  expect key_of(head + ["A,yes,few", "B,yes,many"]) == "Wings(yes: Veins(few: A | many: B))"
  expect key_of(head + ["A,yes/no,few", "B,yes/no,many"])
    == "Wings(yes: Veins(few: A | many: B) | no: A B)"
}

test "an ending has just the groups that a specimen with its answers could be" (seed: u64) {
  matrix = random_matrix(seed)
  expect not totals(build(matrix)).is_cut_short
  if not matrix.groups.is_empty() { check_endings(build(matrix), matrix, Row {}) }
}

test "the sample's key is whole and sound" {
  expect not totals(build(sample.amber_insects)).is_cut_short
  check_endings(build(sample.amber_insects), sample.amber_insects, Row {})
}

test "the key to a survey is sound, whether or not it's cut short" (seed: u64) {
  set_time_limit(120s)
  matrix = random_survey(seed)
  check_endings(build(matrix), matrix, Row {})
}

// Measurements.

test "a measurement under a parent is cut there, and a group with none goes down both leads" {
  expect key_of(winged_spans)
    == "Wings(present: Span(under 7.5 mm: Flies Caddisflies | at least 7.5 mm: Moths Caddisflies)"
      + " | absent: Fleas)"
}

test "a measurement with no gap and no n/a isn't asked about" {
  expect key_of(["Group,Length", "#unit,mm", "Ants,2-6", "Bees,{each("5-12", "6+", "?")}"])
    == "Ants Bees"
}

test "ranges that miss by a thousandth are cut between" {
  expect key_of(["Group,Length", "#unit,mm", "A,0", "B,0.001-999999.998", "C,999999.999+"])
    == "Length(under 0.0005 mm: A | at least 0.0005 mm: "
      + "Length(under 999999.9985 mm: B | at least 999999.9985 mm: C))"
}

test "a measurement is cut again and again, however many numbers it has" {
  matrix = matrix_of(["Group,Length", "#unit,mm"] + List.filled_by(13, at => "G{at + 1},{at + 1}"))
  root = build(matrix)
  expect totals(root) == Totals { questions: 12, endings: 13, longest_route: 4 }
  expect outline(root, matrix).starts_with("Length(under 6.5 mm: ")
  expect key_messages.omissions(matrix).is_empty()
}

// Running out of room.

test "a key that runs out of room says where it stopped" {
  expect key_of(["Group,F,G", "A,x,x", "B,x,y", "C,y,y"], budget: 1) == "F(x: A B… | y: C)"
  expect totals(build(matrix_of(["Group,F,G", "A,x,x", "B,x,y", "C,y,y"]), 1)).is_cut_short
}

test "a key never has more questions than its budget" (seed: u64) {
  budget = each(0, 1, 2, 5)
  expect totals(build(random_matrix(seed), budget)).questions <= budget
}

// Whether `short` is `whole` with some of its questions replaced by endings that say so.
fn is_cut_from(short: Branch, whole: Branch) -> Bool {
  match (short, whole) {
    (:ending(_, true), :question(_, _)) => true
    (:question(feature, leads), :question(same, all)) => feature == same
      and leads.map(lead => lead.answers) == all.map(lead => lead.answers)
      and List.filled_by(leads.size, at => at).all(at => is_cut_from(leads[at].next, all[at].next))
    else => short == whole
  }
}

// These really do run out of room, and the last would need more than twice what there is.
test "a key that runs out of its real room is the start of the whole key" {
  set_time_limit(120s)
  (seed, group_count, asked, needed) =
    each((4, 60, 572, 1030), (1, 70, 615, 1176), (0, 100, 630, 2049))
  matrix = random_survey(u64(seed), Size(group_count))
  (short, whole) = (build(matrix), build(matrix, budget: 1_000_000))
  expect totals(short).is_cut_short and not totals(whole).is_cut_short
  expect (totals(short).questions, totals(whole).questions) == (asked, needed)
  expect is_cut_from(short, whole)
  check_endings(short, matrix, Row {})
}

test "the key to the largest matrix fits its room, and is sound" {
  set_time_limit(120s)
  matrix = random_survey(0, max_groups, max_features)
  root = build(matrix)
  expect totals(root).is_cut_short and 500 <= totals(root).questions <= 1000
  check_endings(root, matrix, Row {})
}

test "500 groups whose traits are all known have room for an ending each" {
  rows = List.filled_by(500, n => "G{n}," + List.filled_by(9, bit => "{(n >> bit) & 1}").join(","))
  matrix = matrix_of(["Group,A,B,C,D,E,F,G,H,I"] + rows)
  expect totals(build(matrix)) == Totals { questions: 499, endings: 500, longest_route: 9 }
}

test "a key isn't cut short while the whole of it would fit" {
  (seed, group_count, needed) = each((1, 30, 259), (0, 60, 782))
  found = totals(build(random_survey(u64(seed), Size(group_count))))
  expect (found.questions, found.is_cut_short) == (needed, false)
}

test "a key is whole just if its room is enough, to the last question" (seed: u64) {
  for matrix in [random_matrix(seed), random_relatives(seed), random_survey(seed, 12, 10)] {
    whole = build(matrix, budget: 1_000_000)
    needed = totals(whole).questions
    expect not totals(whole).is_cut_short and build(matrix, needed) == whole
    if needed > 0 {
      short = build(matrix, needed - 1)
      expect totals(short).is_cut_short and is_cut_from(short, whole)
    }
  }
}

// Features that are left out.

// Adds columns of lengths such as 4.27 that have no unit, in which three traits in ten are unknown.
fn with_lengths(matrix: Matrix, count: Size) -> Matrix {
  var rng = random.new(0), features = matrix.features, groups = matrix.groups
  for column in 0..count {
    var feature = Feature { id: 1000 + column, name: "Length {column}" }
    for edit group in groups {
      if rng.below(10) < 3 { continue }
      answers = [Answer.value("{rng.below(10)}.{rng.below(100).zero_pad(2)}")]
      list_values(edit feature, answers)
      group.row.record(feature.id, answers)
    }

    features.push(feature)
  }

  Matrix { features, groups }
}

test "columns of lengths that have no unit don't change a survey's key" {
  set_time_limit(120s)
  (group_count, feature_count, lengths) = each((60, 22, 3), (200, 10, 40))
  survey = random_survey(0, Size(group_count), Size(feature_count))
  expect totals(build(with_lengths(survey, Size(lengths)))) == totals(build(survey))
}

// The matrix as it would be if the features that are too fine had never been in it.
fn without_fine_features(matrix: Matrix) -> Matrix {
  with_only(matrix.features.filter(feature => not is_too_fine(feature, matrix)), matrix)
}

fn with_only(features: List<Feature>, matrix: Matrix) -> Matrix {
  groups = matrix.groups.map(group => {
    var row = Row {}
    for feature in features { row.record(feature.id, group.row.answers(feature.id)) }
    Group { ..group, row }
  })

  Matrix { features, groups }
}

test "the key is just the one that the matrix would have without its finest features" (seed: u64) {
  for drawn in [random_matrix(seed), random_relatives(seed), random_survey(seed, 10, 8)] {
    matrix = with_long_lists(drawn, seed)
    plain = without_fine_features(matrix)
    for budget in [Size(3), max_questions] {
      root = build(matrix, budget)
      expect root == build(plain, budget)
      if not matrix.groups.is_empty() { check_endings(root, plain, Row {}) }
    }
  }
}

// A chosen first question.

fn key_from(name: Str, lines: [Text]) -> Text {
  matrix = matrix_of(lines)
  outline(build(matrix, first: matrix.feature_named(name)?.id), matrix)
}

test "the chosen feature comes first, though another is worth more" {
  expect key_from("Toes", ["Group,Toes,Tail", "#ease,hard,easy", "A,1,x", "B,2,x", "C,2,y"])
    == "Toes(1: A | 2: Tail(x: B | y: C))"
}

test "a chosen measurement comes first just once, and is then cut again only on its merits" {
  lines: List<Text> = [
    "Group,Length,Tail", "#unit,mm", "#ease,hard,easy", "A,1,x", "B,2,y", "C,3,x", "D,4,x",
  ]
  expect key_from("Length", lines)
    == "Length(under 2.5 mm: Tail(x: A | y: B) | at least 2.5 mm: "
      + "Length(under 3.5 mm: C | at least 3.5 mm: D))"
}

test "a parent that every group has can come first, but its dependent can't" {
  lines: List<Text> = [
    "Group,Tail,Wings,Veins", "#parent,,,Wings", "#present,,,yes", "A,x,yes,few", "B,y,yes,many",
  ]
  expect key_from("Wings", lines) == "Wings(yes: Tail(x: A | y: B))"
  expect key_from("Veins", lines) == "Tail(x: A | y: B)"
}

// A feature is worth something just if the key would ask about it when it had no rival.
fn can_start(feature: Feature, matrix: Matrix) -> Bool {
  feature.need is none
    and build(with_only(family_of(feature, matrix.features), matrix)) is :question(_, _)
}

// Each question in the branch is about the feature that's then worth most.
fn check_asks_the_best(branch: Branch, features: [Feature], groups: [Group], seen: Row) {
  best = advice.suggest(features, groups, seen).first()?.feature
  match branch {
    :ending(_, is_cut_short) => expect is_cut_short == (best is not none)
    :question(feature, leads) => {
      expect best == feature
      for lead in leads {
        check_lead_asks_the_best(feature, lead, features, groups, seen)
      }
    }
  }
}

fn check_lead_asks_the_best(
  asked: Feature,
  lead: Lead,
  features: [Feature],
  groups: [Group],
  seen: Row,
) {
  left = groups.filter(group => is_open_to(lead.answers, asked.id, group.row))
  known = if asked.unit is none { seen.recording(asked.id, lead.answers) } else { seen }
  check_asks_the_best(lead.next, features, left, known)
}

test "a choice changes only the first question, or else leaves the Automatic key" (seed: u64) {
  set_time_limit(120s)
  for drawn in [random_matrix(seed), random_relatives(seed), random_survey(seed, 8, 5)] {
    for matrix in [drawn, with_long_lists(drawn, seed), with_measurements(drawn, seed)] {
      for budget in [Size(2), max_questions] { check_each_choice(matrix, budget) }
    }
  }
}

fn is_true_of(message: Str, feature: Feature, matrix: Matrix) -> Bool {
  if message.contains("more than 12 values") { return feature.values.size > 12 }
  if message.contains("depends on") { return feature.need is not none }
  message.contains("tells no two groups apart")
    and matrix.groups.all(a => matrix.groups.all(b => not a.row.clashes_with(b.row, feature.id)))
}

fn check_each_choice(matrix: Matrix, budget: Size) {
  (automatic, usable) = (build(matrix, budget), key_features.usable(matrix))
  check_asks_the_best(automatic, usable, matrix.groups, Row {})
  for chosen in matrix.features {
    root = build(matrix, budget, first: chosen.id)
    message = key_messages.why_not_first(chosen, root, matrix)
    expect (message is none) == can_start(chosen, matrix)
    if message is some(text) {
      expect root == automatic and is_true_of(text, chosen, matrix)
      continue
    }

    :question(feature, leads) = root else panic("the key asks about the chosen feature")
    expect feature == chosen
    if automatic is :question(usual, _) and usual == chosen { expect root == automatic }
    for lead in leads {
      check_lead_asks_the_best(feature, lead, usable, matrix.groups, Row {})
    }
  }
}

test "a key that runs out of its real room still starts with the chosen feature" {
  set_time_limit(120s)
  matrix = random_survey(0, 100)
  least = advice.suggest(matrix.features, matrix.groups, Row {}).last() else panic("there's one")
  root = build(matrix, first: least.feature.id)
  expect root is :question(feature, _) and feature == least.feature
  expect totals(root).is_cut_short
  check_endings(root, matrix, Row {})
}
