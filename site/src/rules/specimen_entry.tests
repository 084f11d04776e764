import ./helpers { matrix_of, row_of }

const matrix = matrix_of(["Group,Tail,Length", "#values,short/long/very long/spiny", "#unit,,mm"])

// What a specimen with a spiny tail and a length of 4 has once the text is entered, or the refusal.
fn entered(feature_name: Str, typed: Str) -> Text {
  feature = matrix.feature_named(feature_name) else panic("there's no such feature")
  specimen = row_of(matrix, [("Tail", "spiny"), ("Length", "4")])
  answers = trait_after(typed, feature, specimen) catch refusal { return refusal.reason }
  notation.write(answers)
}

test entered {
  "Tail", "sh or lo" => "spiny, short, long"
  "Tail", "-"        => "spiny, n/a"
  "Tail", "long?"    => "?"
  "Tail", "curly"    => "Tail has no value “curly”."
  "Length", "2 to 6" => "2-6"
  "Length", "-"      => "n/a"
  "Length", ""       => "?"
}

fn offered_tails(typed: Str) -> List<Text> {
  offered(typed, matrix.features[0]).map(answer => notation.label(answer))
}

test offered_tails {
  ""            => ["short", "long", "very long", "spiny", "n/a"]
  "long"        => ["long", "very long"]
  "n"           => ["n/a", "long", "very long", "spiny"]
  "-"           => ["n/a"]
  "?"           => []
  "short, long" => []
}
