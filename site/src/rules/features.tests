const wings = Feature { id: 1, name: "Wings", values: ["two", "one", "none"] }
const veins = Feature { id: 2, name: "Veins", need: Need { parent: 1, values: ["two", "one"] } }
const forks = Feature { id: 3, name: "Forks", need: Need { parent: 2, values: ["net"] } }
const all: List<Feature> = [wings, veins, forks]

fn insect(wing_values: [Str], vein_values: [Str] = []) -> Row {
  Row {}
    .recording(1, wing_values.map(value => Answer.value(value)))
    .recording(2, vein_values.map(value => Answer.value(value)))
}

test "a dependent feature applies only if its parent is certainly present" {
  expect wings.applies_to(Row {}, all)
  expect veins.applies_to(insect(["two", "one"]), all)
  expect not veins.applies_to(insect(["two", "none"]), all)
  expect not veins.applies_to(insect(["none"]), all)
  expect not veins.applies_to(insect([]), all)
  expect not veins.applies_to(Row {}.recording(1, [:not_applicable]), all)
}

test "the whole chain of parents has to be present" {
  expect forks.applies_to(insect(["one"], ["net"]), all)
  expect not forks.applies_to(insect(["none"], ["net"]), all)
}

test "the highest absent parent is named, and an unknown one isn't absent" {
  expect forks.absent_parent(insect(["none"], ["few"]), all) == wings
  expect forks.absent_parent(insect(["two"], ["few"]), all) == veins
  expect forks.absent_parent(insect(["two", "none"], ["net"]), all) is none
  expect forks.absent_parent(insect([]), all) is none
}
