import ./helpers { is_too_fine, matrix_of, random_relatives, with_long_lists }
import ./key_messages { omissions }

fn numbers(count: Size) -> Text { List.filled_by(count, n => "{n}").join("/") }

test "12 values and not applicable aren't too many" {
  matrix = matrix_of(["Group,Length", "Ants,{numbers(12)}/-"])
  expect usable(matrix) == matrix.features and omissions(matrix).is_empty()
}

test "each feature that's left out is named once, with its reason" {
  matrix = matrix_of([
    "Group,Length,Tail,Tip,Width,Wings,Span,Veins",
    "#values,{numbers(13)},x,x,{numbers(40)},x,{numbers(13)},x",
    "#parent,,Length,Tail,Tail,,Wings,Wings",
    "#present,,1,x,x,,x,x",
  ])
  expect usable(matrix).map(feature => feature.name) == ["Wings", "Veins"]
  expect omissions(matrix) == [
    "Left out for having more than 12 values: “Length”, “Width”, “Span”.",
    "Left out for depending on a feature that's left out: “Tail” (on “Length”), “Tip” (on “Tail”).",
  ]
}

test "a feature is named just if it or one above it has too many values" (seed: u64) {
  matrix = with_long_lists(random_relatives(seed), seed)
  text = omissions(matrix).join(" ")
  for feature in matrix.features {
    expect text.contains("“{feature.name}”") == is_too_fine(feature, matrix)
  }
}
