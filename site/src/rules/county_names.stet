// Reads counties' names as people write them. Two spellings of one county would hide a clash, and
// one name for two counties would make one up.
import text_search
import unicode
import ./names { is_same_name, name_key, tidy }

const state_codes = """
  AK AL AR AZ CA CO CT DC DE FL GA HI IA ID IL IN KS KY LA MA MD ME MI MN MO MS
  MT NC ND NE NH NJ NM NV NY OH OK OR PA RI SC SD TN TX UT VA VT WA WI WV WY
  """

// These end an entry in a list.
const separators = [",", ";", "\t", "\r", "\n"]

// "Lake County, IL" has the base "Lake" and the state "IL". A code by itself has an empty base.
pub data CountyName { base: Text, state: Text? }

// A state's code that has no county just before it.
pub data StrayCode { code: Text }

StrayCode is Shown {
  fn text(self) -> LogLine {
    "“{@code}” is a state’s code, so it has to come just after a county’s name, as in “Cook, IL”."
  }
}

// This accepts any name, since a saved book may have a county called "IL" or "Lake County, IL".
pub fn CountyName.new(written: Str) -> CountyName {
  var words = entries(written).flat_map(words_of)
  drop_county(edit words)
  state = if words.last() is some(word) { state_code(word) } else { none }
  if state is not none { _ = words.pop() }
  drop_county(edit words)
  CountyName { base: words.join(" "), state }
}

// The words of one entry in a list. Straight after a name, "Co." stands for County. At the start of
// an entry or after that word, it's left to be read as Colorado.
fn words_of(entry: Str) -> List<Text> {
  var words = List<Text>()
  for word in unicode.words(entry.replace("\"", " ")) {
    if name_key(word).is_empty() { continue }
    is_county = word.has('.')
      and is_same_name(word, "co")
      and words.last() is some(before)
      and not is_same_name(before, "county")
    words.push(if is_county { "County" } else { "{word}" })
  }

  words
}

// The page adds the word "County" wherever it's wanted, so a name is kept without it.
fn drop_county(edit words: List<Text>) {
  while words is [_, .., last] and is_same_name(last, "county") { _ = words.pop() }
}

fn state_code(word: Str) -> Text? {
  code = name_key(word).replace(" ", "").upper_ascii()
  if code.size == 2 and state_codes.words().list().has(code) { code } else { none }
}

// The name as the book keeps it, such as "Lake IL".
pub fn CountyName.text(self) -> Text { tidy("{@base} {@state else ""}") }

pub fn kept_name(written: Str) -> Text { CountyName(written).text() }

// Two names are one county if their keys are equal. The state is kept apart from the letters, or
// "Mart IN" would be "Martin".
pub data CountyKey { letters: Text, state: Text? }

pub fn county_key(written: Str) -> CountyKey {
  name = name_key(kept_name(written))
  if name.cut_last(' ') is (base, some(last)) and state_code(last) is some(state) {
    return CountyKey { letters: letters_of(base), state }
  }

  CountyKey { letters: letters_of(name), state: none }
}

// Spaces, hyphens and accents don't count. Words are looked for once those have gone, so that
// "SaintClair" is "Saint Clair" and "Tri-County" is "Tri County". Sainte shortens along with Saint.
fn letters_of(name: Str) -> Text {
  var letters = ""
  for character in text_search.fold(name).chars {
    if character != ' ' and unicode.category(character) != :dash_punctuation {
      letters.push_char(character)
    }
  }

  if letters != "county" and letters.strip_suffix("county") is some(rest) { letters = "{rest}" }
  letters.replace("saint", "st")
}

// Those of `known` that have the name of one of these counties, whatever the state.
pub fn namesakes(counties: [Text], known: [Text]) -> List<Text> {
  wanted = Set.of(counties.map(name => county_key(name).letters))
  known.filter(name => wanted.has(county_key(name).letters))
}

pub fn has_separator(text: Str) -> Bool { separators.any(mark => text.contains(mark)) }

// The counties in a list, as the book would name them. A code belongs to the county just before it.
pub fn read_counties(list: Str) -> List<Text> {
  var counties = List<CountyName>()
  for entry in entries(list) {
    name = CountyName(entry)
    if name.base.is_empty() {
      code = name.state else continue
      before = counties.pop() else fail StrayCode { code }
      if before.state is not none { fail StrayCode { code } }
      counties.push(CountyName { ..before, state: code })
    } else {
      // In "Lake IL IN", what's before the last code is another code.
      if name.state is some(code) and CountyName(name.base).state is not none {
        fail StrayCode { code }
      }

      counties.push(name)
    }
  }

  counties.map(name => name.text())
}

pub fn entries(list: Str) -> List<Text> {
  var text = "{list}"
  for mark in separators { text = text.replace(mark, ",") }
  text.split(',').list().map(entry => "{entry}")
}
