import random

import ./feature_draft { Draft, ValueDraft }
import ./feature_saving
import ./helpers { column, four_lengths, matrix_of, random_matrix, with_measurements }
import ./look_alikes
import ./sample
import ./study { Content, Entry, Study }

// A file's rows and columns.

test "a plain spreadsheet needs no rows of details" {
  matrix = matrix_of(["Taxon;Wings;Legs;", "Ants;two/none;?", "Flies; One ;-", "Bees;TWO"])
  expect matrix.features.map(feature => feature.values.join("+")) == ["two+none+One", ""]
  expect column(matrix, "Wings") == ["two, none", "One", "two"]
  expect column(matrix, "Legs") == ["?", "n/a", "?"]
}

test "a dependent column is moved to follow its parent" {
  matrix =
    matrix_of(["Group,Veins,Wings", "#parent,Wings", "#present,yes", "#ease,Hard", "Ants,few,yes"])
  expect matrix.features.map(feature => (feature.name, feature.ease.name[..]))
    == [("Wings", "easy"), ("Veins", "hard")]
  expect matrix.features[1].need == Need { parent: 1, values: ["yes"] }
}

test "a measurement's #values cell is ignored, and its #unit row can stand anywhere" {
  var lines: List<Text> = [
    "Group,Wings,Span", "#values,yes/no,short/4", "#parent,,Wings", "#present,,yes", "Flies,yes,4",
  ]
  lines.insert(each(1..=5), "#unit,,mm")
  matrix = matrix_of(lines)
  need = Need { parent: 0, values: ["yes"] }
  expect matrix.features[1] == Feature { id: 1, name: "Span", need, unit: "mm" }
  expect matrix.groups.map(group => notation.write(group.row.answers(1), "mm")) == ["4 mm"]
}

fn in_any_case(name: Str, edit rng: random.Rng) -> Text {
  name.char_list()
    .map(letter => if rng.below(2) == 0 { "{letter}".upper_ascii() } else { "{letter}" })
    .join("")
}

test "a file means the same wherever its notes stand, and in any case of its own words" (
  seed: u64,
) {
  var rng = random.new(seed)
  drawn = with_measurements(random_matrix(seed), seed)
  groups = drawn.groups.map(group => Group { ..group, note: "seen {group.id} times" })
  download = write(Matrix { ..drawn, groups })

  var rows = csv.rows(download, ','), out = csv.Writer.for_programs(',')
  rows[0][1] = in_any_case(if rng.below(2) == 0 { "note" } else { "notes" }, edit rng)
  place = 1 + rng.below(drawn.features.size + 1)
  for edit row in rows {
    if row[0].starts_with("#") { row[0] = in_any_case(row[0], edit rng) }
    note = row.remove(1)
    row.insert(place, note)
    out.write_row(row)
  }

  expect read(out.take_text()) == read(download)
}

test "only the first column of notes after the groups' holds the notes" {
  matrix = matrix_of(["Notes,Tail,NOTES,Note", "Ants,short,common,high"])
  expect matrix.features.map(feature => feature.name) == ["Tail", "Note"]
  expect matrix.groups.map(group => "{group.name} {group.note}") == ["Ants common"]
}

// Its cells.

fn look_alike_names(matrix: Matrix) -> List<Text> {
  look_alikes.find(matrix)
    .map(pair => "{matrix.groups[pair.first].name} {matrix.groups[pair.second].name}")
    .sorted()
}

test "a cell with “or” or a question mark makes no value of its own" {
  matrix =
    matrix_of(["Group,Tail", "Flies,short or long", "Moths,long", "Fleas,short?", "Lice,short"])
  expect matrix.features[0].values == ["short", "long"]
  expect look_alike_names(matrix)
    == ["Fleas Lice", "Flies Fleas", "Flies Lice", "Flies Moths", "Moths Fleas"]
}

test "the row of values can list one with “or” or a question mark, which then means itself" {
  matrix = matrix_of([
    "Group,Color",
    `#values,"black or brown, red, red?, orange"`,
    "Ants,black or brown",
    "Bees,red?",
    `Wasps,"red, orange"`,
  ])
  expect matrix.features[0].values == ["black or brown", "red", "red?", "orange"]
  expect matrix.groups.map(
    group => group.row.answers(0).map(answer => notation.label(answer)).join("+")
  ) == ["black or brown", "red?", "red+orange"]
  expect look_alike_names(matrix).is_empty()
  expect read(write(matrix)) == matrix
}

test "a feature that lists the value NaN keeps it" {
  matrix = matrix_of(["Group,Code", `#values,"NaN, x"`, "Ants,NaN", "Wasps,x", "Bees,NA"])
  expect column(matrix, "Code") == ["NaN", "x", "?"]
  expect read(write(matrix)) == matrix
}

test "a file means the same however its program marks the unknown traits" (seed: u64) {
  var rng = random.new(seed)
  marks: List<Text> = ["NA", "#N/A", "NaN", " NA ", ""]
  plain = write(with_measurements(random_matrix(seed), seed))
  var marked = ""
  for letter in plain.chars {
    marked.add(if letter == '?' { marks[rng.below(marks.size)] } else { "{letter}" })
  }

  expect read(marked) == read(plain)
}

test "only a group's whole trait is a mark of missing data, and only in those capitals" {
  matrix = matrix_of([
    "Group,Note,Code", "NA,NA,nan", "NaN,#N/A,NaN", "C,,Na", "D,,N/A", "E,,NA or x", "F,,NaN x",
  ])
  expect column(matrix, "Code") == ["nan", "?", "n/a", "n/a", "x, n/a", "NaN x"]
  expect matrix.groups[..2].map(group => "{group.name} {group.note}") == ["NA NA", "NaN #N/A"]
}

test "a value that another group's cell adds doesn't make NaN a trait" {
  var lines: List<Text> = ["Group,Code", "Ants,NaN or x"]
  at = each(0, 1)
  lines.insert(1 + at, "Wasps,NaN")
  expect column(matrix_of(lines), "Code")[at] == "?"
}

// Files that are refused.

fn refusal(lines: [Text]) -> Text {
  _ = read(lines.join("\n")) catch problem { return problem.reason }
  "accepted"
}

test "a file that makes no sense is refused with a reason" {
  expect refusal([" ", ",,"]) == "It's empty."
  expect refusal(["Group,A,a"]) == "It has the feature “a” twice."
  expect refusal(["Group,,A"]) == "A feature has no name."
  expect refusal(["Group,A", "Ants,x", "ants,y"]) == "It has the group “ants” twice."
  expect refusal(["Group,A", "Ants,x,y"])
    == "The row “Ants” has more cells than there are headings."
  expect refusal(["Group,A", "#ease,simple"]) == "The ease of “A” has to be easy, tricky or hard."
  expect refusal(["Group,A", "#parent,B"]) == "“A” depends on “B”, which has no column."
  expect refusal(["Group,A,B", "#parent,,A", "#present,,y", "Ants,x,x"])
    == "The #present cell of “B” has to list values of “A”."
  expect refusal(["Group,A,B", "#parent,B,A", "#present,x,x", "Ants,x,x"])
    == "Its features depend on each other in a circle."
  expect refusal(["Group,\"A"]).starts_with("It isn't CSV")
}

test "a file with a bad unit, a bad measurement or a measurement as a parent is refused" {
  expect refusal(["Group,A", "#unit,{each("sq mm", "mm2", "%", "mm.", "?", "-", "\u{301}")}"])
    == "The unit of “A” has to be one word of letters."
  expect refusal(four_lengths + ["Fleas,small"])
    .starts_with("Length of Fleas: “small” isn't a measurement in mm.")
  expect refusal(["Group,A,B", "#values,1/2", "#unit,mm", "#parent,,A", "#present,,1"])
    == "“B” can't depend on “A”, which is a measurement."
}

test "a file may have 500 groups and 100 features, and no more" {
  expect refusal(List.filled_by(501, n => "G{n}")) == "accepted"
  expect refusal(List.filled_by(502, n => "G{n}")) == "It has more than 500 groups."
  expect refusal([List.filled_by(101, n => "F{n}").join(",")]) == "accepted"
  expect refusal([List.filled_by(102, n => "F{n}").join(",")]) == "It has more than 100 features."
}

test "no text makes the reader panic" (text: Text) { _ = refusal([text]) }

// The trip out to a download and back.

test "the sample reads back as it was written" {
  expect (sample.amber_insects.groups.size, sample.amber_insects.features.size) == (14, 11)
  expect read(write(sample.amber_insects)) == sample.amber_insects
}

test "any matrix reads back as it was written" (seed: u64) {
  matrix = random_matrix(seed)
  again = read(write(matrix))
  expect write(again) == write(Matrix { ..matrix, features: in_family_order(matrix.features) })
}

test "a measurement is downloaded with its unit, and opens as the same matrix" {
  matrix = matrix_of(four_lengths)
  expect write(matrix).replace("\"", "").lines()[1..] == [
    "#values,,", "#unit,,mm", "#ease,,easy", "#parent,,", "#present,,", "Midges,,1-2.5 mm",
    "Ants,,2-6 mm", "Bees,,5-12 mm", "Mantises,,15+ mm",
  ]
  expect read(write(matrix)) == matrix
}

expect not write(sample.amber_insects).contains("#unit")

test "measurements survive the trip, whatever their unit means in a cell" (seed: u64) {
  drawn = with_measurements(random_matrix(seed), seed)
  for word in ["mm", "µm", "मिमी", "to", "or", "na", "unknown", "e"] {
    unit = Unit.of(word) else panic("it's one word")
    features = in_family_order(drawn.features)
      .map(feature => Feature { ..feature, unit: feature.unit.map(_ => copy unit) })
    again = read(write(Matrix { ..drawn, features }))
    expect again.features.map(feature => (feature.name, feature.unit, feature.values))
      == features.map(feature => (feature.name, feature.unit, feature.values))
    expect again.groups.map(
      group => again.features.map(feature => group.row.answers(feature.id).list())
    ) == drawn.groups.map(group => features.map(feature => group.row.answers(feature.id).list()))
    expect read(write(again)) == again
  }
}

test "names that look like formulas or details survive the trip" {
  features: List<Feature> = [Feature { id: 0, name: "Note", values: ["=1+1", "-3", "'"] }]
  row = Row {}.recording(0, [:value("-3")])
  matrix = Matrix { features, groups: [Group { id: 0, name: "#ease", note: "a; b; c", row }] }
  expect read(write(matrix)) == matrix
}

// Each of these means something to CSV, to a spreadsheet, in a cell or when names are compared.
const awkward_pieces: List<Text> = [
  "'", "=", "-", "+", "@", ";", "|", ",", "\"", " ", "/", "?", "n", "a", "1", "#ease", "Note", "ß",
  "SS", "é", "\u{feff}", " or ", "OR",
]

test "a cell holds what was written in it, and all that's typed survives the trip" (seed: u64) {
  var rng = random.new(seed), study = Study {}
  texts = List.filled_by(10, _ => {
    List.filled_by(1 + rng.below(4), _ => awkward_pieces[rng.below(awkward_pieces.size)]).join("")
  })

  // The endings keep the names from being blank or alike.
  for n in 0..2 {
    feature_saving.save(edit study, Draft { name: "{texts[n]}x{n}" })
    study.add_group("{texts[2 + n]}x{n}", texts[4 + n])
  }

  for at, text in texts[6..] {
    (group, feature) = (at % 2, at / 2)
    meant = value_text.in_full(text, study.matrix.features[feature].values)
    for content in [Content.pasted(notation.write(meant)), :answers(meant)] {
      study.write_cells([Entry { group, feature, content }])
      expect study.matrix.groups[group].row.answers(feature) == meant
    }
  }

  expect read(write(study.matrix)) == study.matrix
}

test "any values that the dialog accepts survive the trip, in cells and as a parent's" (seed: u64) {
  var rng = random.new(seed), study = Study {}
  words: List<Text> = ["or", "OR", "?", "red", "red?", "n", "a", "-", "unknown"]
  feature_saving.save(edit study, Draft { name: "Color" })
  for _ in 0..6 {
    var draft = Draft.of(study.matrix.features[0])
    name = List.filled_by(1 + rng.below(3), _ => words[rng.below(words.size)]).join(" ")
    draft.values.push(ValueDraft { id: draft.values.size, was: none, name })
    feature_saving.save(edit study, draft) catch _ { continue }
  }

  color = copy study.matrix.features[0]
  for id in 0..4 {
    answers = color.answers().filter(_ => rng.below(2) == 0)
    study.add_group("G{id}", "")
    for content in [Content.pasted(notation.write(answers)), :answers(answers.reversed())] {
      study.write_cells([Entry { group: id, feature: color.id, content }])
      expect study.matrix.groups[id].row.answers(color.id) == answers
    }
  }

  present = color.values.filter(_ => rng.below(2) == 0)
  if not present.is_empty() {
    feature_saving.save(edit study, Draft { name: "Sheen", parent: color.id, present })
  }

  expect read(write(study.matrix)) == study.matrix
}

test "a group called #unit survives the trip, with measurements or without" (seed: u64) {
  for drawn in [random_matrix(seed), with_measurements(random_matrix(seed), seed)] {
    plain = read(write(Matrix { ..drawn, features: in_family_order(drawn.features) }))
    var groups = plain.groups
    if edit groups.first() is some(group) { group.name = "#unit" }
    matrix = Matrix { ..plain, groups }
    expect read(write(matrix)) == matrix
  }
}

// The words that mean something in a file, and that a feature could also list as values.
const file_words: List<Text> = [
  "Group", "note", "notes", "#values", "#unit", "#ease", "#parent", "#present", "NaN", "#N", "A",
]

fn shuffled_names(words: [Text], edit rng: random.Rng) -> List<Text> {
  var names = words.map(word => if rng.below(2) == 0 { word } else { in_any_case(word, edit rng) })
  rng.shuffle(edit names)
  names
}

test "a matrix survives the trip when all in it is named by a file's own words" (seed: u64) {
  var rng = random.new(seed)
  for drawn in [random_matrix(seed), with_measurements(random_matrix(seed), seed)] {
    var study = Study { matrix: read(write(drawn)) }
    feature_names = shuffled_names(file_words + ["NA", "#N/A"], edit rng)
    for id in 0..drawn.features.size {
      var draft = Draft.of(study.matrix.feature(id) else panic("ids are columns"))
      draft.name = feature_names[id]
      values = shuffled_names(file_words, edit rng)
      for at, edit value in draft.values { value.name = values[at] }
      feature_saving.save(edit study, draft)
    }

    group_names = shuffled_names(file_words + ["NA", "#N/A"], edit rng)
    for at, group in copy study.matrix.groups {
      study.rename_group(group, group_names[at], note: feature_names[at])
    }

    expect without_ids(read(write(study.matrix))) == without_ids(study.matrix)
  }
}

// A file's features take their ids from its columns, so ids needn't survive the trip.
fn without_ids(matrix: Matrix) -> List<Text> {
  features = matrix.features.map(feature => {
    parent = matrix.features.find_where(other => other.id == feature.need?.parent) else -1
    "{feature.name}|{feature.values.join(",")}|{feature.unit else ""}|{feature.ease.name}|"
      + "{parent}|{(feature.need?.values else []).join(",")}"
  })

  features + matrix.groups.map(group => {
    cells = matrix.features.map(feature => notation.write(group.row.answers(feature.id)))
    "{group.name}|{group.note}|{cells.join("|")}"
  })
}
