// A matrix as a CSV file. It has a row of headings, five optional rows that describe the features,
// and a row for each group:
//
//     Group,    Note,       Wings,             Wing veins,  Length
//     #values,  ,           "present, absent", "few, many",
//     #unit,    ,           ,                  ,            mm
//     #ease,    ,           easy,              tricky,      easy
//     #parent,  ,           ,                  Wings,
//     #present, ,           ,                  present,
//     Ants,     Formicidae, "present, absent", few,         2-6 mm
import csv
import unicode

import ./features { Ease, Feature, Need, Unit }
import ./matrix { Group, Matrix, in_family_order, list_values, max_features, max_groups }
import ./naming
import ./notation
import ./refusal { Refusal }
import ./traits { Row }
import ./value_text

type Detail = values | unit | ease | parent | present

// A file's cells, with the columns of names and notes set apart from those of features.
data Line { name: Text, note: Text, cells: List<Text> }

fn Line.is_for(self, detail: Detail) -> Bool { naming.is_same_name(@name, "#{detail.name}") }

pub fn write(matrix: Matrix) -> Text {
  var out = csv.Writer.for_people(',')
  out.write_row(["Group", "Note"] + matrix.features.map(feature => feature.name))
  for detail in Detail.all {
    if detail is :unit and matrix.features.all(feature => feature.unit is none) { continue }
    cells = matrix.features.map(feature => detail_text(detail, feature, matrix))
    out.write_row(["#{detail.name}", ""] + cells)
  }

  for group in matrix.groups {
    cells =
      matrix.features.map(feature => notation.write(group.row.answers(feature.id), feature.unit))
    out.write_row([group.name, group.note] + cells)
  }

  // Excel needs this mark to read the file as UTF-8.
  "\u{feff}{out.take_text()}"
}

fn detail_text(detail: Detail, feature: Feature, matrix: Matrix) -> Text {
  match detail {
    :values => feature.values.join(", ")
    :unit => feature.unit else ""
    :ease => feature.ease.name
    :parent => if feature.need is some(need) {
      matrix.feature(need.parent)?.name else ""
    } else {
      ""
    }
    :present => if feature.need is some(need) { need.values.join(", ") } else { "" }
  }
}

pub fn read(text: Str) -> Matrix fails Refusal {
  var lines = lines_of(text)
  names = lines.remove(0).cells
  check_names(names, "feature", max_features)

  listed = take_detail(edit lines, :values, names.size)
  units = take_units(edit lines, listed)
  eases = take_detail(edit lines, :ease, names.size)
  parents = take_detail(edit lines, :parent, names.size)
  present = take_detail(edit lines, :present, names.size)
  check_names(lines.map(line => line.name), "group", max_groups)

  var features =
    List.filled_by(names.size, at => read_feature(at, names[at], listed[at], units[at], eases[at]))

  declared = features.map(feature => feature.values)
  var groups = List<Group>()
  for id, line in lines {
    invariant features.size == names.size and every at, feature in features { feature.id == at }

    row = read_row(line, edit features, declared)
    groups.push(Group { id, name: line.name, note: line.note, row })
  }

  for at in 0..names.size {
    features[at].need = read_need(names[at], parents[at], present[at], features)
  }

  ordered = in_family_order(features)
  if ordered.size < features.size {
    fail Refusal { reason: "Its features depend on each other in a circle." }
  }

  Matrix { features: ordered, groups }
}

// Returns the headings and then the other rows, all of one length.
fn lines_of(text: Str) -> List<Line> fails Refusal {
  parsed = csv.rows(text, csv.guess_separator(text)) catch error {
    fail Refusal { reason: "It isn't CSV: {error}." }
  }

  rows = parsed
    .map(row => row.map(cell => naming.tidy(csv.unescape_formula(cell))))
    .filter(row => row.any(cell => not cell.is_empty()))
  headings = rows.first() else fail Refusal { reason: "It's empty." }
  notes_at = headings[1..].find_where(heading => {
    naming.is_same_name(heading, "Note") or naming.is_same_name(heading, "Notes")
  })

  width = filled_width(headings)

  rows.map(row => {
    if filled_width(row) > width {
      fail Refusal { reason: "The row “{row[0]}” has more cells than there are headings." }
    }

    var cells = List.filled_by(width, at => Text(row.get(at) else ""))
    name = cells.remove(0)
    note = if notes_at is some(at) { cells.remove(at) } else { "" }
    Line { name, note, cells }
  })
}

// Spreadsheets often leave empty cells at the ends of rows.
fn filled_width(row: [Text]) -> Int {
  (row.find_last_where(cell => not cell.is_empty()) else -1) + 1
}

fn take_detail(edit lines: List<Line>, detail: Detail, count: Int) -> List<Text> {
  at = lines.find_where(line => line.is_for(detail)) else return List.filled(count, "")
  lines.remove(at).cells
}

// A matrix with no measurements can have a group called "#unit". A download has that below the
// #present row, with a trait of the `listed` values in every cell.
fn take_units(edit lines: List<Line>, listed: [Text]) -> List<Text> {
  no_units: List<Text> = List.filled(listed.size, "")
  at = lines.find_where(line => line.is_for(:unit)) else return no_units
  is_group = lines[..at].any(line => line.is_for(:present)) and are_traits(lines[at].cells, listed)
  if is_group { no_units } else { lines.remove(at).cells }
}

fn are_traits(cells: [Text], listed: [Text]) -> Bool {
  for at, cell in cells {
    var feature = Feature { id: at, name: "" }
    list_values(edit feature, value_text.declared(listed[at]))
    if cell.is_empty() or not feature.can_have(value_text.in_full(cell, feature.values)) {
      return false
    }
  }

  true
}

fn check_names(names: [Text], noun: Str, limit: Int) fails Refusal {
  if names.size > limit { fail Refusal { reason: "It has more than {limit} {noun}s." } }

  var seen = Set<Text>()
  for name in names {
    if name.is_empty() { fail Refusal { reason: "A {noun} has no name." } }
    if not seen.add(unicode.name_key(name)) {
      fail Refusal { reason: "It has the {noun} “{name}” twice." }
    }
  }
}

fn read_feature(id: Int, name: Str, values: Str, unit_name: Str, ease_name: Str) -> Feature
    fails Refusal {
  claim if succeeds { result.id == id }

  ease = Ease.from_name(if ease_name.is_empty() { "easy" } else { ease_name.lower_ascii() })
    else fail Refusal { reason: "The ease of “{name}” has to be easy, tricky or hard." }

  if not unit_name.is_empty() {
    unit = Unit.of(unit_name)
      else fail Refusal { reason: "The unit of “{name}” has to be one word of letters." }
    return Feature { id, name, ease, unit }
  }

  var feature = Feature { id, name, ease }
  list_values(edit feature, value_text.declared(values))
  feature
}

// A feature gains any new values of the row. `declared` has those that the #values row gave each.
fn read_row(line: Line, edit features: List<Feature>, declared: [List<Text>]) -> Row fails Refusal {
  claim features.size == old features.size
    and every at, feature in features { feature.id == (old features)[at].id }

  var row = Row {}
  for at, edit feature in features {
    answers = notation.read_imported(line.cells[at], feature, declared[at]) catch refusal {
      fail refusal.in_cell(line.name, feature.name)
    }

    list_values(edit feature, answers)
    row.record(feature.id, answers)
  }

  row
}

fn read_need(name: Str, parent_name: Str, present: Str, features: [Feature]) -> Need?
    fails Refusal {
  if parent_name.is_empty() { return none }
  parent = features.first_where(feature => naming.is_same_name(feature.name, parent_name))
    else fail Refusal { reason: "“{name}” depends on “{parent_name}”, which has no column." }

  if parent.unit is not none {
    fail Refusal { reason: "“{name}” can't depend on “{parent.name}”, which is a measurement." }
  }

  answers = value_text.in_full(present, parent.values)
  values = parent.values.filter(value => answers.has(:value(value)))
  if values.is_empty() or values.size < answers.size {
    fail Refusal { reason: "The #present cell of “{name}” has to list values of “{parent.name}”." }
  }

  Need { parent: parent.id, values }
}
