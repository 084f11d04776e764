fn wings(values: [Str]) -> Row {
  Row {}.recording(1, values.map(value => Answer.value(value)))
}

test "traits clash only if they have no value in common" {
  expect wings(["two"]).clashes_with(wings(["one"]), 1)
  expect not wings(["two", "none"]).clashes_with(wings(["one", "none"]), 1)
}

test "an unknown trait clashes with nothing" {
  expect not wings([]).clashes_with(wings(["one"]), 1)
  expect not wings(["one"]).clashes_with(wings([]), 1)
  expect not wings([]).clashes_with(wings([]), 1)
}

test "not applicable is an answer, and unknown isn't" {
  wingless = Row {}.recording(1, [:not_applicable])
  expect wingless.clashes_with(wings(["one"]), 1)
  expect not wingless.clashes_with(wingless, 1)
  expect not wingless.clashes_with(Row {}, 1)
}

expect wings(["one"]).recording(1, []) == Row {}
