import ./candidates
import ./helpers { matrix_of, random_matrix, random_row }
import ./notation
import ./sample

// Writes a key as in "Wings(yes: A | no: B C)".
fn outline(branch: Branch, matrix: Matrix) -> Text {
  match branch {
    :ending(ids, is_cut_short) => {
      names = ids.map(id => Text(matrix.group(id)?.name else "nobody")).join(" ")
      if is_cut_short { "{names}…" } else { names }
    }
    :question(feature, leads) => {
      parts = leads.map(lead => "{notation.write(lead.answers)}: {outline(lead.next, matrix)}")
      "{feature.name}({parts.join(" | ")})"
    }
  }
}

fn key_of(lines: [Text], budget: Size = 100) -> Text {
  matrix = matrix_of(lines)
  outline(build(matrix, budget), matrix)
}

expect key_of(["Group,Wings"]) == ""
expect key_of(["Group,Wings", "A,yes"]) == "A"
expect key_of(["Group,Wings", "A,yes", "B,?"]) == "A B"

test "the easy feature comes first, though the hard one would do alone" {
  expect key_of(["Group,Toes,Tail", "#ease,hard,easy", "A,1,x", "B,2,x", "C,3,y"])
    == "Tail(x: Toes(1: A | 2: B) | y: C)"
}

test "a group whose trait is unknown goes down every branch, even one that no other takes" {
  expect key_of(["Group,Tail", "#values,x/y/z/w", "A,x", "B,y", "C,?"])
    == "Tail(x: A C | y: B C | z, w: C)"
}

test "a group with several values goes down each, and not applicable has its own lead" {
  expect key_of(["Group,Tail", "A,x/y", "B,y", "C,-"]) == "Tail(x: A | y: A B | n/a: C)"
}

test "veins are asked about only under wings, even if every group has wings" {
  head: List<Text> = ["Group,Wings,Veins", "#parent,,Wings", "#present,,yes"]
  expect key_of(head + ["A,yes,few", "B,yes,many"]) == "Wings(yes: Veins(few: A | many: B))"
  expect key_of(head + ["A,yes/no,few", "B,yes/no,many"])
    == "Wings(yes: Veins(few: A | many: B) | no: A B)"
}

test "a key that runs out of room says where it stopped" {
  expect key_of(["Group,F,G", "A,x,x", "B,x,y", "C,y,y"], budget: 1) == "F(x: A B… | y: C)"
  expect totals(build(matrix_of(["Group,F,G", "A,x,x", "B,x,y", "C,y,y"]), 1)).is_cut_short
}

test "a key never has more questions than its budget" (seed: u64) {
  budget = each(0, 1, 2, 5)
  expect totals(build(random_matrix(seed), budget)).questions <= budget
}

// Checks each ending against the answers that lead to it.
fn check_endings(branch: Branch, matrix: Matrix, seen: Row) {
  match branch {
    :ending(ids, is_cut_short) => {
      expect not ids.is_empty() and not is_cut_short
      expect ids == candidates.remaining(matrix, seen).map(group => group.id)
    }
    :question(feature, leads) => {
      answers = leads.flat_map(lead => lead.answers)
      expect not seen.knows(feature.id) and Set.of(answers).size == answers.size
      for lead in leads {
        check_endings(lead.next, matrix, seen.recording(feature.id, lead.answers))
      }
    }
  }
}

test "an ending has just the groups that a specimen with its answers could be" (seed: u64) {
  matrix = random_matrix(seed)
  if not matrix.groups.is_empty() { check_endings(build(matrix), matrix, Row {}) }
}

test "the sample's key is sound too" {
  check_endings(build(sample.amber_insects), sample.amber_insects, Row {})
}
