// When two names that people typed are the same.
import unicode

pub fn tidy(name: Str) -> Text { unicode.words(name).join(" ") }

pub fn is_same_name(a: Str, b: Str) -> Bool { name_key(a) == name_key(b) }

// Case, full stops, apostrophes, extra spaces and characters that can't be seen don't count.
pub fn name_key(name: Str) -> Text {
  var seen = ""
  for character in name.chars {
    if not unicode.is_default_ignorable(character) { seen.push_char(character) }
  }

  unicode.name_key(tidy(seen.replace(".", " ").replace("'", "").replace("’", "")))
}
