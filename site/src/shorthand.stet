// Reads contract terms as a person types them, such as "3/1/27 for 2 years, print, exclusive". A
// word that isn't understood is refused and never skipped, since it might be "not".
import time { Date }
import unicode
import ./rules/calendar { Months, end_of_time, is_plausible }
import ./rules/terms { Media, Offer, Terms }
import ./typed_dates { Days, read_days }
import ./wording { year_advice }

pub data Unreadable { why: Text }

type Ending = on(Date) | after(Months)

// What has been said so far.
data Said {
  first: Date? = none,
  ending: Ending? = none,
  media: Media? = none,
  is_exclusive: Bool? = none,
}

type Word = filler | from | to | open_ended | medium(Media) | exclusivity(Bool) | other

table meaning(word: Str) -> Word {
  "for" or "and" or "only"               => :filler
  "from" or "starting"                   => :from
  "to" or "until" or "till" or "through" => :to
  "onward" or "ongoing" or "open-ended" or "tf" => :open_ended
  "print"                                => :medium(:print)
  "online" or "web" or "digital"         => :medium(:online)
  "both"                                 => :medium(:both)
  "exclusive" or "excl"                  => :exclusivity(true)
  "non-exclusive" or "nonexclusive"      => :exclusivity(false)
  "non-excl" or "shared"                 => :exclusivity(false)
  else                                   => :other
}

// The start, the length and the media come from the offer if they're left out. A deal is exclusive
// only if it says so.
pub fn read_terms(typed: Str, offer: Offer, may_be_empty: Bool = false) -> Terms {
  words = split_words(typed)
  if words.is_empty() and not may_be_empty {
    fail Unreadable { why: "Type the dates, the use and whether it’s exclusive." }
  }

  var said = Said {}, at = 0
  while at < words.size { at += said.hear(words[at..]) }
  said.terms(offer)
}

fn split_words(typed: Str) -> List<Text> {
  var text = "{unicode.lower(typed)} "
  for mark in [",", ";", ". ", "+", "&"] { text = text.replace(mark, " ") }
  for dash in ["–", "—"] { text = text.replace(dash, " to ") }

  // A hyphen means "to", unless it's part of a word or a date.
  text.words().list().flat_map(word => {
    is_whole = meaning(word) != :other or word.split('-').list().size == 3
    spaced = if is_whole { "{word}" } else { word.replace("-", " to ") }
    spaced.words().list().map(part => "{part}")
  })
}

// Takes in the phrase that these words begin with, and returns how many words it has.
fn Said.hear(edit self, words: [Text]) -> Size {
  match meaning(words[0]) {
    :filler => {}
    :open_ended => @end(:on(end_of_time))
    :medium(media) => @media = if @media is none or @media == media { media } else { :both }
    :exclusivity(is_exclusive) => @set_exclusivity(is_exclusive)
    :from => {
      days = days_after(words)
      @start(days.first)
      return 1 + days.word_count
    }
    :to => {
      days = days_after(words)
      @end(:on(days.last))
      return 1 + days.word_count
    }
    :other => return @hear_time(words)
  }

  1
}

fn days_after(words: [Text]) -> Days {
  read_days(words[1..])
    else fail Unreadable { why: "“{words[0]}” needs a real date after it, with its year." }
}

fn Said.hear_time(edit self, words: [Text]) -> Size {
  if read_length(words) is some((months, word_count)) {
    @end(:after(months))
    return word_count
  }

  days = read_days(words)
    else fail Unreadable { why: "“{words[0]}” isn’t a known word, a length or a whole date." }
  if @first is none { @start(days.first) } else { @end(:on(days.last)) }
  days.word_count
}

table months_in(unit: Str) -> Int? {
  "m" or "mo" or "mos" or "month" or "months" => 1
  "y" or "yr" or "yrs" or "year" or "years"   => 12
  else                                        => none
}

// Reads "18 months" or "2y", and says how many words that was.
fn read_length(words: [Text]) -> (Months, Size)? {
  word = words[0]
  digits = word.first_bytes(word.bytes.find_where(byte => not byte.is_digit()) else word.size)
  count = try Months.of(try digits.to_int())
  suffix = try word.strip_prefix(digits)
  (unit, word_count) = if suffix.is_empty() { ((try words.get(1))[..], 2) } else { (suffix, 1) }
  (try Months.of(count * try months_in(unit)), word_count)
}

fn Said.start(edit self, first: Date) {
  if @first is not none { fail Unreadable { why: "It has two first days." } }
  @first = first
}

fn Said.end(edit self, ending: Ending) {
  if @ending is not none { fail Unreadable { why: "It says twice when it ends." } }
  @ending = ending
}

fn Said.set_exclusivity(edit self, is_exclusive: Bool) {
  if @is_exclusive == (not is_exclusive) {
    fail Unreadable { why: "It can’t be both exclusive and non-exclusive." }
  }

  @is_exclusive = is_exclusive
}

fn Said.terms(self, offer: Offer) -> Terms {
  first = @first else offer.start
  last = match @ending {
    some(:on(date)) => date
    some(:after(months)) => calendar.last_day(first, months)
    none => offer.terms_from(first).last
  }

  if not is_plausible(first, last) { fail Unreadable { why: year_advice } }

  if last < first { fail Unreadable { why: "The last day is before the first." } }
  Terms { first, last, media: @media else offer.media, is_exclusive: @is_exclusive else false }
}
