// Reads a date from the start of some lower-case words. A date without a year isn't read.
import time { Date }
import ./rules/calendar { full_year }

// One day, or all of a month that was named without a day.
pub data Days { first: Date, last: Date, word_count: Size }

pub fn read_days(words: [Text]) -> Days? {
  if words is [word, ..] and (Date.parse(word) else slashed_date(word)) is some(date) {
    return Days { first: date, last: date, word_count: 1 }
  }

  if words is [a, b, c, ..] and (named_date(a, b, c) else named_date(b, a, c)) is some(date) {
    return Days { first: date, last: date, word_count: 3 }
  }

  [month, year, ..] = words else return none
  first = try named_date(month, "1", year)
  Days { first, last: first.year_month().last_day(), word_count: 2 }
}

// The month comes first, as it does in the United States: 3/1/27 is in March.
fn slashed_date(word: Str) -> Date? {
  [month, day, year] = word.split('/').list() else return none
  Date.of(
    try read_year(if year.size == 2 { "'{year}" } else { year }),
    try month.to_int(),
    try day.to_int(),
  )
}

fn named_date(month: Str, day: Str, year: Str) -> Date? {
  if month.size < 3 { return none }
  index = try time.month_names.find_where(name => name.lower_ascii().starts_with(month))
  Date.of(try read_year(year), index + 1, try day.to_int())
}

// Two digits need an apostrophe, since "Mar 27" could be a day.
fn read_year(word: Str) -> Int? {
  if (word.strip_prefix("'") else word.strip_prefix("’")) is some(digits) and digits.size == 2 {
    return full_year(Int(try digits.parse_digits(10)))
  }

  if word.size == 4 { word.to_int() } else { none }
}
