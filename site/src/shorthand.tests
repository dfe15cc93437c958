import ./rules/helpers { day, exclusive, shared }
import ./wording { short_span_text, terms_text }

fn read(typed: Str) -> Terms {
  read_terms(typed, Offer {
    start: day("2027-04-01"),
    months: 6,
    media: :online,
    is_exclusive: true,
  })
}

test "the same year can be typed in many ways" {
  for typed in [
    "2027-03-01 to 2028-02-29 print exclusive",
    "3/1/27-2/29/28, Print, EXCL.",
    "exclusive print from March 1, 2027 for 1 year",
    "1 mar 2027 12m print only excl",
    "Mar ’27–Feb ’28 print exclusive",
    "until feb 2028 starting 3/1/2027 exclusive print",
  ] {
    expect read(typed) == exclusive("2027-03-01", "2028-02-29")
  }
}

test "what's left out comes from the offer, except for being exclusive" {
  expect read("print") == shared("2027-04-01", "2027-09-30")
  expect read("2y") == shared("2027-04-01", "2029-03-31", media: :online)
  expect read("Sept 2027 excl") == exclusive("2027-09-01", "2028-02-29", media: :online)
  expect read("print+web tf non-exclusive") == shared("2027-04-01", "", media: :both)
}

test "anything doubtful is refused, with the reason" {
  for (typed, why) in [
    (" ", "Type the dates, the use and whether it’s exclusive."),
    ("not exclusive", "“not” isn’t a known word, a length or a whole date."),
    ("non exclusive", "“non” isn’t a known word, a length or a whole date."),
    ("2027-02-30", "“2027-02-30” isn’t a known word, a length or a whole date."),
    ("Mar 27", "“mar” isn’t a known word, a length or a whole date."),
    ("0 months", "“0” isn’t a known word, a length or a whole date."),
    ("1.5 years", "“1.5” isn’t a known word, a length or a whole date."),
    ("3/1/27 to", "“to” needs a real date after it, with its year."),
    ("3/1/27 to 2/1/27", "The last day is before the first."),
    ("3/1/27 to 2/1/28 for 2 years", "It says twice when it ends."),
    ("from 3/1/27 from 4/1/27", "It has two first days."),
    ("3/1/0027", "Check the year: it has to be from 1900 to 2199."),
    ("exclusive shared", "It can’t be both exclusive and non-exclusive."),
  ] {
    expect read(typed) fails Unreadable { why }
  }
}

test "terms read back as the page writes them" (
  from: u16,
  days: u8,
  is_open: Bool,
  media: Media,
  is_exclusive: Bool,
) {
  first = Date.from_day_number(from)
  last = if is_open { end_of_time } else { Date.from_day_number(Int(from) + Int(days) * 9 + 1) }
  written = Terms { first, last, media, is_exclusive }
  expect read(terms_text(written)) == written
}

test "any text is read or refused, without a panic" (words: [Text]) {
  _ = read(words.join(" ")) catch _ { return }
}

test "a two-digit year may be in the last century" {
  expect terms_text(read("1/1/99 to 12/31/27 print"))
    == "Non-exclusive print, Jan 1, 1999 – Dec 31, 2027"
  expect read("Sep '95 onward").first == day("1995-09-01")
  expect read("1/1/49 1y").last == day("2049-12-31")
  expect read("1/1/50 1y").last == day("1950-12-31")
}

test "each year from 1950 to 2049 can be typed with two digits, wherever a date can go" {
  for year in 1950..=2049 {
    (digits, date) = ((year % 100).zero_pad(2), day("{year}-09-01"))
    for typed in ["9/1/{digits}", "Sep 1, '{digits}", "1 sep ’{digits}", "Sep ’{digits}"] {
      expect read(typed).first == date and read("from {typed} onward").first == date
      expect read("1/1/1900 to {typed}").last.year == year
      expect read("1/1/1900 {typed}").last.year == year
    }
  }
}

test "a cell's dates read back as it shows them, in every year that a deal can have" {
  for year in 1900..2199 {
    for last in ["{year + 1}-08-31", ""] {
      written = shared("{year}-09-01", last, media: :online)
      expect read(short_span_text(written)) == written
    }

    is_shortened = short_span_text(shared("{year}-09-01", "")).contains("’")
    expect is_shortened == (1950 <= year <= 2049)
  }
}
