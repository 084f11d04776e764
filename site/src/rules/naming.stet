// How the names of groups, features and values are tidied and compared.
import unicode

// Trims a name, and makes each run of spaces in it one space.
pub fn tidy(name: Str) -> Text { unicode.words(name).map(word => Text(word)).join(" ") }

pub fn is_same_name(a: Str, b: Str) -> Bool { unicode.name_key(a) == unicode.name_key(b) }
