import ./branching { Branch }
import ./helpers {
  has_single, matrix_of, random_matrix, random_relatives, random_survey, single_answers,
  wings_veins_tail, with_measurements,
}
import ./matrix { GroupId, family_of }
import ./sample

fn names(pair: Pair, matrix: Matrix) -> Text {
  "{matrix.groups[pair.first].name}={matrix.groups[pair.second].name}"
}

const wings: List<Text> = ["Group,Wings,Veins", "#parent,,Wings", "#present,,yes"]

// Every insect that there could be. It has an answer for just the features that apply to it.
fn every_insect(features: [Feature]) -> List<Row> {
  var insects: List<Row> = [Row {}]
  for feature in features {
    insects = insects.flat_map(insect => {
      if not feature.applies_to(insect, features) { return [insect] }
      single_answers(feature).map(answer => insect.recording(feature.id, [answer]))
    })
  }

  insects
}

fn matches(insect: Row, group: Group) -> Bool {
  insect.traits.all((id, seen) => has_single(group.row.answers(id), seen[0]))
}

// Look-alikes.

fn pairs_of(lines: [Text]) -> Text {
  matrix = matrix_of(lines)
  find(matrix).map(pair => names(pair, matrix)).join(" ")
}

expect pairs_of(["Group,Tail", "A,x", "B,y", "C,?", "D,y/z"]) == "A=C B=C B=D C=D"
expect pairs_of(wings + ["A,yes/no,few", "B,yes,many"]) == ""
expect pairs_of(wings + ["A,yes/no,few", "B,yes/no,many"]) == "A=B"
expect pairs_of(wings + ["A,no,few", "B,no,many", "C,yes,few"]) == "A=B"

test "the sample has two pairs of look-alikes" {
  matrix = sample.amber_insects
  expect find(matrix).map(pair => names(pair, matrix))
    == ["Cockroaches=Alienopterids", "Biting midges=Lake midges"]
}

// If each of a parent's two present values had its own search, this would take 2^99 steps.
test "a chain of 100 dependents is followed to its end" {
  cells = ",x/y".repeat(99)
  expect pairs_of([
    "Group," + List.filled_by(100, n => "F{n}").join(","),
    "#parent,," + List.filled_by(99, n => "F{n}").join(","),
    "#present,{cells}",
    "A{cells},x",
    "B{cells},y",
    "C{cells},x",
  ]) == "A=C"
}

fn check_pairs(matrix: Matrix) {
  insects = every_insect(matrix.features)
  expect find(matrix) == every_pair(matrix.groups.size).filter(pair => {
    insects.any(
      insect => matches(insect, matrix.groups[pair.first])
        and matches(insect, matrix.groups[pair.second])
    )
  })
}

test "a pair is listed just if some insect fits both groups" (seed: u64) {
  check_pairs(random_matrix(seed))
}

// The key separates all the other pairs.

fn share_an_ending(branch: Branch, a: Group, b: Group) -> Bool {
  match branch {
    :ending(ids, _) => ids.has(a.id) and ids.has(b.id)
    :question(_, leads) => leads.any(lead => share_an_ending(lead.next, a, b))
  }
}

fn check_key_separates(matrix: Matrix) {
  (root, listed) = (branching.build(matrix), find(matrix))
  for pair in every_pair(matrix.groups.size) {
    if share_an_ending(root, matrix.groups[pair.first], matrix.groups[pair.second]) {
      expect listed.has(pair)
    }
  }
}

test "the key separates every pair that isn't listed" (seed: u64) {
  check_key_separates(random_matrix(seed))
}

test "the key's cuts in measurements separate every pair that isn't listed" (seed: u64) {
  for matrix in [random_matrix(seed), random_relatives(seed), random_survey(seed, 12, 3)] {
    check_key_separates(with_measurements(matrix, seed))
  }
}

// The groups at each ending that doesn't say that it was cut short.
fn finished_endings(branch: Branch) -> List<List<GroupId>> {
  match branch {
    :ending(ids, is_cut_short) => if is_cut_short { [] } else { [ids] }
    :question(_, leads) => leads.flat_map(lead => finished_endings(lead.next))
  }
}

test "in the key to a survey, only look-alikes share an ending that isn't cut short" (seed: u64) {
  set_time_limit(120s)
  matrix = random_survey(seed)
  (endings, listed) = (finished_endings(branching.build(matrix)), find(matrix))
  for pair in every_pair(matrix.groups.size) {
    (a, b) = (matrix.groups[pair.first], matrix.groups[pair.second])
    if endings.any(ids => ids.has(a.id) and ids.has(b.id)) { expect listed.has(pair) }
  }
}

// A card's gaps and overlaps.

test "a gap is a blank that could settle the matter" {
  matrix = matrix_of([
    "Group,Toes,Wings,Veins,Tail,Eyes,Legs",
    "#values,,yes/no",
    "#ease,hard",
    "#parent,,,Wings",
    "#present,,,yes",
    "A,?,no,?,x,?,x/y",
    "B,4,no,few,?,?,y",
  ])
  (a, b) = (matrix.groups[0], matrix.groups[1])
  expect gaps(a, b, matrix.features).map(gap => "{gap.group.name} {gap.feature.name}")
    == ["B Tail", "A Toes"]
  expect overlaps(a.row, b.row, matrix.features).map(feature => feature.name) == ["Legs"]
}

test "a blank measurement is a gap just if some number, or n/a, would settle the matter" (
  seed: u64,
) {
  matrix = with_measurements(random_matrix(seed), seed)
  for pair in find(matrix) {
    (a, b) = (matrix.groups[pair.first], matrix.groups[pair.second])
    listed = gaps_of(a, b, matrix.features).map(gap => gap.feature)
    expect listed == matrix.features.filter(feature => {
      not a.row.knows(feature.id) and single_answers(feature).any(answer => {
        can_tell_apart(a.row.recording(feature.id, [answer]), b.row, matrix.features)
      })
    })
  }
}

fn overlaps_of(first: Str, second: Str) -> List<Text> {
  matrix = matrix_of([
    "Group,Wings,Veins,Tips",
    "#values,yes/no,net/few,forked/plain",
    "#parent,,Wings,Veins",
    "#present,,yes,net",
    "A,{first}",
    "B,{second}",
  ])
  overlaps(matrix.groups[0].row, matrix.groups[1].row, matrix.features).map(feature => feature.name)
}

// An overlap is left out if either group lacks a feature above it, and not if it only might.
test overlaps_of {
  "yes/no,net,forked/plain", "yes/no,net,forked" => ["Tips"]
  "?,?,forked/plain", "yes,net,forked"           => ["Tips"]
  "no,net,forked/plain", "yes/no,net,forked"     => ["Wings"]
  "yes/no,net,forked/plain", "no,net,forked"     => ["Wings"]
  "yes,net/few,forked/plain", "yes,few,forked"   => ["Veins"]
  "-,net/few,forked", "?,net,forked"             => []
}

// Close calls.

fn calls_of(matrix: Matrix) -> List<Text> {
  close_calls(matrix).map(call => "{names(call.pair, matrix)} {call.feature.name}")
}

fn calls_among(groups: [Text]) -> List<Text> { calls_of(matrix_of(wings_veins_tail + groups)) }

test "a close call hangs on one feature" {
  expect calls_of(matrix_of(["Group,F,G", "A,x,x", "B,x,y", "C,y,y", "D,y,y"]))
    == ["A=B G", "B=C F", "B=D F"]
  expect close_calls(matrix_of(wings + ["A,yes/no,few", "B,yes/no,many"])).is_empty()
}

test "the sample has eight close calls" {
  expect calls_of(sample.amber_insects) == [
    "Cockroaches=Mantises Legs",
    "Alienopterids=Mantises Legs",
    "Alienopterids=Earwigs Tail",
    "Click beetles=Lacewings Wings",
    "Click beetles=Biting midges Wings",
    "Lacewings=Biting midges Wings",
    "Caddisflies=Biting midges Wings",
    "Caddisflies=Lake midges Wings",
  ]
}

test "what's recorded under an absent parent doesn't keep a pair off the list" {
  veins = each("?", "-", "many")
  expect calls_among(["Flies,present,few,short", "Fleas,absent,{veins},short"])
    == ["Flies=Fleas Wings"]
}

test "a difference under an absent parent doesn't count as a second feature" {
  expect calls_among(["Fleas,absent,few,short", "Lice,absent,many,long"]) == ["Fleas=Lice Tail"]
}

test "veins are no help with groups that both have wingless forms" {
  expect calls_among(["Ants,present/absent,few,short", "Termites,present/absent,many,long"])
    == ["Ants=Termites Tail"]
}

test "a dependent is named rather than its parent" {
  expect calls_among(["Flies,present,few,short", "Moths,present,many,short"])
    == ["Flies=Moths Veins"]
  expect calls_among(["Flies,present,few,short", "Moths,present,many,long"]).is_empty()
}

test "if several dependents would do, the first is named" {
  matrix = matrix_of([
    "Group,Wings,Veins,Color",
    "#values,two/one/absent,few/many,clear/dark",
    "#parent,,Wings,Wings",
    "#present,,two,one",
    "A,two/one,few,clear",
    "B,two/one,many,dark",
  ])
  expect calls_of(matrix) == ["A=B Veins"]
}

// Whether one insect could fit both groups, going by these features alone.
fn look_alike(a: Group, b: Group, features: [Feature]) -> Bool {
  every_insect(features).any(insect => matches(insect, a) and matches(insect, b))
}

// Hides each feature in turn, with its dependents.
fn calls_by_trial(matrix: Matrix) -> List<Text> {
  features = matrix.features
  every_pair(matrix.groups.size).filter_map(pair => {
    (a, b) = (matrix.groups[pair.first], matrix.groups[pair.second])
    if look_alike(a, b, features) { return none }

    needed = features.filter(feature => {
      hidden = family_of(feature, features)
      look_alike(a, b, features.filter(other => not hidden.has(other)))
    })

    named = try needed.first_where(
      feature => not family_of(feature, features)[1..].any(below => needed.has(below))
    )
    "{names(pair, matrix)} {named.name}"
  })
}

test "the close calls are those that hiding each feature in turn finds" (seed: u64) {
  for matrix in [random_matrix(seed), random_relatives(seed)] {
    expect calls_of(matrix) == calls_by_trial(matrix)
  }
}

test "with measurements, the pairs and close calls are those that trying every insect finds" (
  seed: u64,
) {
  set_time_limit(120s)
  matrix = with_measurements(random_survey(seed, group_count: 5, feature_count: 3), seed)
  check_pairs(matrix)
  expect calls_of(matrix) == calls_by_trial(matrix)
}
