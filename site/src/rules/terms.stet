// What a contract grants, apart from the feature and the paper that it's between.
import time { Date }
import ./calendar { Months, end_of_time, is_last_day }
import ./start_day { StartDay }

pub type Medium = print | online

// A deal has at least one medium, so there's no case for neither.
pub table Media | label: Str {
  print         | "Print"
  online        | "Online"
  both          | "Print + online"
}

pub table includes(media: Media, medium: Medium) -> Bool {
  :both   | _       => true
  :print  | :print  => true
  :online | :online => true
  _       | _       => false
}

// The rules and their claims both ask `includes`, so a slip in it would otherwise suit them both.
claim every medium: Medium {
  includes(:both, medium)
    and includes(:print, medium) == (medium == :print)
    and includes(:online, medium) == (medium == :online)
}

pub fn shared_media(a: Media, b: Media) -> Media? {
  claim every medium: Medium {
    (result is some(media) and includes(media, medium))
      == (includes(a, medium) and includes(b, medium))
  }

  if a == :both { return b }
  if b == :both or a == b { return a }
  none
}

pub data Terms { first: Date, last: Date, media: Media, is_exclusive: Bool } where first <= last

pub fn Terms.is_open_ended(self) -> Bool { @last == end_of_time }

// What the manager hopes to sell. It has a length and no last day, so that it can be moved to a
// later start. With no `months`, it's open-ended.
pub data Offer {
  start: Date,
  starts_on: StartDay = :any_day,
  months: Months?,
  media: Media,
  is_exclusive: Bool,
} where starts_on.allows(start)

pub fn Offer.terms_from(self, first: Date) -> Terms {
  claim result.first == first and result.media == @media and result.is_exclusive == @is_exclusive
  claim match @months {
    some(months) => is_last_day(result.last, first, months)
    none => every day: Date { day <= result.last }
  }

  last = if @months is some(months) { calendar.last_day(first, months) } else { end_of_time }
  Terms { first, last, media: @media, is_exclusive: @is_exclusive }
}

pub fn Offer.terms(self) -> Terms { @terms_from(@start) }
