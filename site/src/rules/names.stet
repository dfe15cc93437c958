// When two names that people typed are the same. Two spellings of one county would hide a clash.
import unicode

pub fn tidy(name: Str) -> Text { unicode.trim(name).words().list().join(" ") }

// Case, full stops, apostrophes and extra spaces don't count.
pub fn is_same_name(a: Str, b: Str) -> Bool { name_key(a) == name_key(b) }

fn name_key(name: Str) -> Text {
  unicode.name_key(tidy(name.replace(".", " ").replace("'", "").replace("’", "")))
}

// The page adds the word "County" wherever it's wanted, so a name is kept without it.
pub fn county_name(typed: Str) -> Text {
  name = tidy(typed)
  (start, last_word) = name.cut_last(' ')
  if last_word is some(word) and is_same_name(word, "county") { start } else { name }
}

pub fn is_same_county(a: Str, b: Str) -> Bool { is_same_name(county_name(a), county_name(b)) }

expect is_same_county("St. Mary’s", " st marys  COUNTY")
expect not is_same_county("Lake", "Red Lake")
expect county_name("County") == "County"
