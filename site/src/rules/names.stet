// When two names that people typed are the same.
import unicode

pub fn tidy(name: Str) -> Text { unicode.trim(name).words().list().join(" ") }

pub fn is_same_name(a: Str, b: Str) -> Bool { name_key(a) == name_key(b) }

// Case, full stops, apostrophes and extra spaces don't count.
pub fn name_key(name: Str) -> Text {
  unicode.name_key(tidy(name.replace(".", " ").replace("'", "").replace("’", "")))
}
