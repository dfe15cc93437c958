// How dates, terms and verdicts are put into words.
import locale
import text_search
import time { Date }
import ./rules/book { Book }
import ./rules/calendar { end_of_time, full_year }
import ./rules/cell { Cell, Place }
import ./rules/clash { Overlap, Promise }
import ./rules/county_names { CountyName }
import ./rules/ids { CountyId }
import ./rules/opening { Verdict }
import ./rules/start_day { StartDay }
import ./rules/terms { Terms }

pub const year_advice = "Check the year: it has to be from 1900 to 2199."

pub table unsaved_text(is_out_of_date: Bool) -> Str {
  false => "Your latest changes aren’t saved, since this browser’s storage is full or blocked. Download a backup, or they’ll be lost when you leave."
  true  => "This tab’s book is out of date, since another tab has saved. It may miss a clash, and can’t be changed. Its own changes aren’t saved, so download a backup."
}

pub fn contents_text(book: Book) -> Text {
  features = book.features.size.with_noun("feature", "features")
  papers = book.papers.size.with_noun("paper", "papers")
  "{features}, {papers} and {book.deals.size.with_noun("deal", "deals")}"
}

fn month_text(date: Date) -> Str { time.month_names[date.month - 1].first_bytes(3) }

pub fn date_text(date: Date) -> Text { "{month_text(date)} {date.day}, {date.year}" }

pub fn span_text(first: Date, last: Date) -> Text {
  if last == end_of_time { return "{date_text(first)} onward" }
  if last == first { return date_text(first) }
  "{date_text(first)} – {date_text(last)}"
}

// A cell only has room for the months.
pub fn short_span_text(terms: Terms) -> Text {
  if terms.is_open_ended() { return "{short_month_text(terms.first)} onward" }
  "{short_month_text(terms.first)}–{short_month_text(terms.last)}"
}

// A year is shortened only if its two digits would be read as that year.
fn short_month_text(date: Date) -> Text {
  digits = date.year % 100
  year = if full_year(digits) == date.year { "’{digits.zero_pad(2)}" } else { "{date.year}" }
  "{month_text(date)} {year}"
}

pub fn exclusivity_text(is_exclusive: Bool) -> Str {
  if is_exclusive { "Exclusive" } else { "Non-exclusive" }
}

pub fn rights_text(terms: Terms) -> Text {
  "{exclusivity_text(terms.is_exclusive)} {terms.media.label.lower_ascii()}"
}

pub fn terms_text(terms: Terms) -> Text {
  "{rights_text(terms)}, {span_text(terms.first, terms.last)}"
}

pub fn verdict_text(verdict: Verdict) -> Text {
  match verdict {
    :available => "Available"
    :opens(start) => "Opens {date_text(start)}"
    :blocked => "Blocked"
  }
}

// An offer that's blocked on Mondays may be clear from a Tuesday, so this says which days were
// tried.
pub fn no_start_text(starts_on: StartDay) -> Text {
  if starts_on == :any_day { "No start date" } else { "No {starts_on.label}" }
}

pub fn counties_text(book: Book, counties: [CountyId]) -> Text {
  if counties.is_empty() { return "no counties" }
  names = counties.map(id => book.counties[id].name).sorted()
  if names is [name] { county_text(name) } else { "{locale.list(names)} counties" }
}

pub fn county_count_text(counties: [CountyId]) -> Text {
  counties.size.with_noun("county", "counties")
}

// Case and accents don't count, so Decatur comes before DeKalb.
pub fn alphabetical(book: Book, counties: [CountyId]) -> List<CountyId> {
  counties.sorted_by(id => text_search.fold(book.counties[id].name))
}

// This names any counties of its own, since two deals in a cell may differ in nothing else.
pub fn deal_text(book: Book, deal: Promise) -> Text {
  own = deal.own_counties() else return terms_text(deal.right.terms)
  "{terms_text(deal.right.terms)}, only in {counties_text(book, own)}"
}

// This only counts them, as its cell does. It's for the cell's label, which has all its deals.
fn counted_deal_text(deal: Promise) -> Text {
  own = deal.own_counties() else return terms_text(deal.right.terms)
  "{terms_text(deal.right.terms)}, {county_count_text(own)}"
}

fn county_text(name: Str) -> Text {
  parts = CountyName(name)
  if parts.base.is_empty() { return "{name} County" }
  if parts.state is some(code) { "{parts.base} County, {code}" } else { "{parts.base} County" }
}

pub fn overlap_text(book: Book, overlap: Overlap) -> Text {
  where_it_is = counties_text(book, overlap.counties)
  "{overlap.media.label} in {where_it_is}, {span_text(overlap.first, overlap.last)}"
}

pub fn place_text(book: Book, place: Place) -> Text {
  "{book.features[place.feature].name}, {book.papers[place.paper].name}"
}

// All that a cell's color and icons say, for someone who can't see them.
pub fn cell_text(cell: Cell) -> Text {
  if cell.shade is not (:sold | :clash) {
    if not cell.is_partly_clear() { return verdict_text(cell.verdict) }
    return "{verdict_text(cell.verdict)}. Clear in {cell.clear.size} of {cell.served} counties"
  }

  "{cell.shade.label}. {cell.deals.map(deal => counted_deal_text(deal)).join(". ")}"
}
