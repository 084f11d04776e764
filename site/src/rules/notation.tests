fn measured(text: Str, unit: Unit = "mm") -> Text {
  answers = read_typed(text, Feature { id: 0, name: "Length", unit }) catch _ { return "refused" }

  write(answers, unit)
}

test "a measurement is a range, with or without its unit" {
  expect measured(each("2-6", "2 to 6", "2–6 mm", "2.0 - 6mm", "2\u{a0}to 6\u{a0}MM ")) == "2-6 mm"
  expect measured("4.50-4.5") == "4.5 mm"
  expect measured(each("3+", "3+mm", "3+ mm")) == "3+ mm"
  expect measured("40 μm", unit: "µm") == "40 µm"
}

test "a measurement is unknown or not applicable as any trait is" {
  expect measured(each("", " ", "?", "5.5?", "2-6? mm", "Unknown", "4, unknown")) == "?"
  expect measured(each("-", "–", "n/a", "NA", "not applicable")) == "n/a"
}

test "a measurement is nothing else" {
  text = each(
    "4,5",
    "6-2",
    "2 cm",
    "1.2345",
    "2 or 6",
    "small",
    "4, n/a",
    "4,",
    "2/3",
    "mm",
    "2 m",
    "2 mmm",
    "2 mm-6 mm",
    "3 mm+",
    "2 to",
    "- mm",
  )
  expect measured(text) == "refused"
}
