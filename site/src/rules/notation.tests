const antennae: List<Text> = ["thread", "beaded", "bristle", "thread with hairs"]

fn typed(text: Str) -> Text { write(read_typed(text, antennae)) }

test "several values can be separated in any of the usual ways" {
  text = each("beaded, thread", "Thread/BEADED", " thread ; beaded ;", "thread|beaded|thread")
  expect read(text, antennae) == [Answer.value("thread"), Answer.value("beaded")]
}

test "a blank or a question mark is unknown, even beside a value" {
  expect read(each("", "  ", "?", "Unknown", "thread, ?", ","), antennae).is_empty()
}

test "a dash or n/a is not applicable" {
  expect read(each("-", "—", "n/a", "N/A", "NA"), antennae) == [Answer.not_applicable]
  expect typed("n/a/be") == "beaded, n/a"
}

test "first letters stand for a value when they're typed, but not when they're pasted" {
  expect typed("br/be") == "beaded, bristle"
  expect typed("thread") == "thread"
  expect typed("b") fails Ambiguous { word: "b", values: ["beaded", "bristle"] }
  expect read("br", antennae) == [Answer.value("br")]
}

expect write(read_typed("1", ["12"])) == "1"
expect write(read_typed("na", ["narrow"])) == "n/a"
expect typed("comb   like, Comb like") == "comb like"
expect can_be_value("two pairs")
expect not can_be_value(each("", "?", "n/a", "a/b", "a,b", " a"))

test "whatever is read can be written and read again" (text: Text) {
  answers = read(text, antennae)
  expect read(write(answers), antennae) == answers
}
