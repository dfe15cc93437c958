// The offer that the grid is shaded for, and the cells that follow from it.
import time { Date }
import ../rules/calendar { Months }
import ../rules/cell { Cell, Place, rivals_of, row_of }
import ../rules/clash { Promise }
import ../rules/start_day { StartDay }
import ../rules/terms { Media, Offer, Terms }
import ./clock
import ./territory

// The offer as it stands in its fields, where the start may be blank, in the past or on another
// kind of day.
pub data Asked {
  start: Date?,
  starts_on: StartDay,
  months: Months?,
  media: Media,
  is_exclusive: Bool,
}

pub var asked = Asked {
  start: clock.today.with_day(1).plus_months(1),
  starts_on: :any_day,
  months: 12,
  media: :print,
  is_exclusive: true,
}

pub live offer = Offer {
  start: @asked.starts_on.start_for(@asked.start, clock.today),
  starts_on: @asked.starts_on,
  months: @asked.months,
  media: @asked.media,
  is_exclusive: @asked.is_exclusive,
}

pub live rows = Map.of(
  territory.book.features.keys(),
  feature => (feature, row_of(territory.book, feature, @offer, territory.promises)),
)

pub fn ask(next: Asked) { @asked = next }

pub fn cell_at(place: Place) -> Cell? { @rows.get(place.feature)?.get(place.paper) }

// What a new deal here begins with. A cell that's blocked has no clear term, so it gets the
// offer's.
pub fn first_clear_terms(place: Place) -> Terms {
  @offer.terms_from(cell_at(place)?.verdict.start(@offer) else @offer.start)
}

pub fn is_current(deal: Promise) -> Bool { deal.right.terms.last >= @offer.start }

// A deal that will have ended by the offer's start is left out of its cell, unless it clashes.
pub fn is_shown(deal: Promise, promises: [Promise]) -> Bool {
  is_current(deal) or not rivals_of(deal, promises).is_empty()
}
