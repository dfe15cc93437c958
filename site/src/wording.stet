// How dates, terms and verdicts are put into words.
import time { Date }
import ./rules/calendar { end_of_time }
import ./rules/opening { Verdict }
import ./rules/terms { Terms }

fn month_text(date: Date) -> Str { time.month_names[date.month - 1].first_bytes(3) }

pub fn date_text(date: Date) -> Text { "{month_text(date)} {date.day}, {date.year}" }

pub fn span_text(first: Date, last: Date) -> Text {
  if last == end_of_time { return "{date_text(first)} onward" }
  if last == first { return date_text(first) }
  "{date_text(first)} – {date_text(last)}"
}

// A cell only has room for the months.
pub fn short_span_text(terms: Terms) -> Text {
  if terms.is_open_ended() { return "{short_month_text(terms.first)} onward" }
  "{short_month_text(terms.first)}–{short_month_text(terms.last)}"
}

fn short_month_text(date: Date) -> Text { "{month_text(date)} ’{(date.year % 100).zero_pad(2)}" }

pub fn exclusivity_text(is_exclusive: Bool) -> Str {
  if is_exclusive { "Exclusive" } else { "Non-exclusive" }
}

pub fn rights_text(terms: Terms) -> Text {
  "{exclusivity_text(terms.is_exclusive)} {terms.media.label.lower_ascii()}"
}

pub fn terms_text(terms: Terms) -> Text {
  "{rights_text(terms)}, {span_text(terms.first, terms.last)}"
}

pub fn verdict_text(verdict: Verdict) -> Text {
  match verdict {
    :available => "Available"
    :opens(start) => "Opens {date_text(start)}"
    :blocked => "Blocked"
  }
}
