import ./helpers {
  matrix_of, random_matrix, random_relatives, random_survey, with_long_lists, with_measurements,
}
import ./matrix { Group }
import ./ranges { Range }
import ./sample
import ./spreadsheet

// A couplet as it's read off the paper, where "Tail: x or y ... 4" is a line.
data PrintedCouplet { heading: Text, lines: List<PrintedLine> }
data PrintedLine { feature: Text, answers: List<Text>, target: Text }

fn printed_key(matrix: Matrix, first: FeatureId? = none) -> Text {
  as_text("Key", [], number(branching.build(matrix, first: first), matrix))
}

fn read_key(text: Str) -> List<PrintedCouplet> {
  var key = List<PrintedCouplet>()
  for line in text.lines()[1..] {
    if line.strip_prefix("  ") is some(indented) {
      (feature, some(rest)) = indented.cut_text(": ") else panic("a line has a feature")
      (answers, some(target)) = rest.cut_text(" ... ") else panic("a line has a target")
      key[key.size - 1].lines.push(PrintedLine { feature, answers: alternatives(answers), target })
    } else if not line.is_empty() {
      key.push(PrintedCouplet { heading: line, lines: [] })
    }
  }

  key
}

// The words between each "or". What's in quotes is one name, whatever it says.
fn alternatives(text: Str) -> List<Text> {
  (first, rest) = if (text.strip_prefix("“") else text.strip_prefix("group “")) is some(quoted) {
    (name, after) = quoted.cut_text("”")
    (name, after?.strip_prefix(" or "))
  } else {
    text.cut_text(" or ")
  }

  [Text(first)] + (rest.map(others => alternatives(others)) else [])
}

// Reads a question about a measurement, in which every number has to fit just one line, and returns
// what the lines say that the range reaches.
fn leads_reached(range: Range, lines: [PrintedLine]) -> List<Text> {
  worded = lines.flat_map(line => line.answers).filter(words => words != "not applicable")
  if worded == ["any"] { return worded }

  number = worded[0].strip_prefix("under ")?.strip_suffix(" mm") else panic("it's a cut")
  expect worded == ["under {number} mm", "at least {number} mm"]
  (whole, decimals) = number.cut('.')
  cut = "{whole}{(decimals else "").pad_end(4, '0')}".to_int() else panic("it's a number")

  var reached = List<Text>()
  if range.low < cut { reached.push(worded[0]) }
  if (range.high else cut) >= cut { reached.push(worded[1]) }
  reached
}

// Follows every route that's open to the group from couplet `at`, and returns their endings.
// `taken` has the lines that led here.
fn follow(
  key: [PrintedCouplet],
  at: Int,
  taken: [PrintedLine],
  group: Group,
  matrix: Matrix,
) -> List<Text> {
  lines = key[at - 1].lines
  feature = matrix.feature_named(lines[0].feature) else panic("the matrix has this feature")
  expect lines.all(line => line.feature == feature.name)
  if feature.need is some(need) {
    parent = matrix.feature(need.parent) else panic("the matrix has this parent")
    expect taken.any(
      line => line.feature == parent.name and line.answers.all(value => need.values.has(value))
    )
  }

  recorded: List<Text> = group.row.answers(feature.id).flat_map(answer => match answer {
    :value(value) => [value].list()
    :range(range) => leads_reached(range, lines)
    :not_applicable => [Text("not applicable")].list()
  })

  expect recorded.all(answer => lines.count(line => line.answers.has(answer)) == 1)
  lines
    .filter(line => recorded.is_empty() or line.answers.any(answer => recorded.has(answer)))
    .flat_map(line => {
      next = line.target.to_int() else return [line.target]
      expect next > at and key[next - 1].heading == "{next} ({at})"
      follow(key, next, taken + [line], group, matrix)
    })
}

// Each group's routes all end at its name, and it's named nowhere that it can't reach.
fn check_printed_key(matrix: Matrix, first: FeatureId? = none) {
  key = read_key(printed_key(matrix, first: first))
  totals = branching.totals(branching.build(matrix, first: first))
  expect key.size == totals.questions
  if key.is_empty() { return }

  expect key[0].heading == "1"
  targets = key.flat_map(couplet => couplet.lines).map(line => line.target)
  expect targets.any(target => target.ends_with(" (cut short)")) == totals.is_cut_short
  named = targets
    .filter(target => target.to_int() is none)
    .map(target => alternatives(target.strip_suffix(" (cut short)") else target))
  for group in matrix.groups {
    reached = follow(key, 1, [], group, matrix)
    expect not reached.is_empty() and reached.size == named.count(names => names.has(group.name))
    for ending in reached {
      expect alternatives(ending.strip_suffix(" (cut short)") else ending).has(group.name)
    }
  }
}

test "following the printed key with a group's traits always ends at its name" (seed: u64) {
  for matrix in [random_matrix(seed), random_relatives(seed)] { check_printed_key(matrix) }
}

// Gives the groups and the values names that are made of the key's own numbers and words.
fn with_awkward_names(matrix: Matrix) -> Matrix {
  names: List<Text> = ["2", "1", "2 or 1", "03", "group 2", "4"]
  awkward =
    spreadsheet.read(spreadsheet.write(matrix).replace(" z", " x or y").replace(",z", ",x or y"))
  Matrix {
    ..awkward,
    groups: awkward.groups.map(group => Group { ..group, name: names[group.id] }),
  }
}

test "the printed key leads to each group whatever its names and values are" (seed: u64) {
  for matrix in [random_matrix(seed), random_relatives(seed)] {
    check_printed_key(with_awkward_names(matrix))
  }
}

test "the printed key leads to each group when some features are left out" (seed: u64) {
  for matrix in [random_matrix(seed), random_relatives(seed)] {
    check_printed_key(with_long_lists(matrix, seed))
  }
}

test "the printed key leads to each group by any number in its ranges" (seed: u64) {
  for matrix in [random_matrix(seed), random_relatives(seed), random_survey(seed, 14, 6)] {
    check_printed_key(with_measurements(matrix, seed))
  }
}

test "the printed key leads to each group whichever feature it starts with" (seed: u64) {
  for drawn in [random_matrix(seed), random_relatives(seed)] {
    for matrix in [with_long_lists(drawn, seed), with_measurements(drawn, seed)] {
      for feature in matrix.features { check_printed_key(matrix, first: feature.id) }
    }
  }
}

test "the printed key leads to each group of a survey" (seed: u64) {
  set_time_limit(120s)
  check_printed_key(random_survey(seed))
}

test "the printed key leads to each group when it's cut short" {
  set_time_limit(120s)
  matrix = random_survey(1, each(70, 100))
  expect printed_key(matrix).contains(" (cut short)")
  check_printed_key(matrix)
}

test "the printed key leads to each group when its measurements run out of room" {
  set_time_limit(120s)
  matrix = with_measurements(random_survey(1, 100), 1)
  expect printed_key(matrix).contains(" (cut short)") and printed_key(matrix).contains(" mm ...")
  check_printed_key(matrix)
}

test "the printed key leads to each group of the sample" { check_printed_key(sample.amber_insects) }

test "the printed key leads to each group of the sample, whatever it starts with" {
  check_printed_key(sample.amber_insects, first: sample.amber_insects.features[each(0..11)].id)
}

test "a key with nothing to ask has no couplets" {
  expect printed_key(matrix_of(["Group,Tail", "Ants,short", "Flies,?"])) == "Key\n"
}

test "a name can't be taken for a couplet's number, or for two names" {
  matrix = matrix_of([
    "Group,Eyes,Tail",
    "#values,,long/long or short",
    "1,red,long",
    "Ant or wasp,red,long or short",
    "2,black,long",
  ])
  expect printed_key(matrix) == """
    Key

    1
      Eyes: red ... 2
      Eyes: black ... group “2”

    2 (1)
      Tail: long ... group “1”
      Tail: “long or short” ... “Ant or wasp”

    """
}
