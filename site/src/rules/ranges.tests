fn rewritten(text: Str) -> Text { read(text)?.text() else "refused" }

test rewritten {
  "4.5"          => "4.5"
  "2-6"          => "2-6"
  "2–6"          => "2-6"
  "2 to 6"       => "2-6"
  " 2.0 TO 06 "  => "2-6"
  "4.50-4.5"     => "4.5"
  "3+"           => "3+"
  "3.100 +"      => "3.1+"
  "0"            => "0"
  ".5"           => "0.5"
  "100-100.010"  => "100-100.01"
  "0.001"        => "0.001"
  "0-999999.999" => "0-999999.999"
}

test "anything else is refused" {
  text = each(
    "",
    ".",
    "5.",
    "+",
    "-",
    "-3",
    "+3",
    "3-",
    "3++",
    "2-3+",
    "6-2",
    "1-2-3",
    "2 to",
    "2—6",
    "4,5",
    "1 000",
    "1. 5",
    "1.2.3",
    "1.2345",
    "1.2340",
    "1000000",
    "0000001",
    "1e3",
    "1_0",
    "٣",
    "2 or 6",
  )
  expect read(text) is none
}

expect write_number(60_005) == "6.0005"

test "a trait's range reads back as it's written" (a: Amount, b: Amount, is_open: Bool) {
  (low, high) = (min(a, b) / 10 * 10, max(a, b) / 10 * 10)
  range = if is_open { Range { low } } else { Range { low, high } }
  expect read(range.text()) == range
}

fn shared(a: Str, b: Str) -> Text {
  (some(first), some(second)) = (read(a), read(b)) else panic("both are ranges")
  expect first.overlap(second) == second.overlap(first)
  first.overlap(second)?.text() else "nothing"
}

test shared {
  "1-2.5", "2-6"    => "2-2.5"
  "2-6", "6-12"     => "6"
  "2-6", "6.001-12" => "nothing"
  "10+", "5-12"     => "10-12"
  "10+", "15+"      => "15+"
  "13", "15+"       => "nothing"
}
