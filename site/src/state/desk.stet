// The offer that the grid is shaded for, and the cells that follow from it.
import time { Date }
import ../rules/calendar { Months }
import ../rules/cell { Cell, Place, row_of }
import ../rules/terms { Media, Offer }
import ./store
import ./territory

// The offer as it stands in its fields, where the start may be blank or in the past.
pub data Asked { start: Date?, months: Months?, media: Media, is_exclusive: Bool }

pub var asked = Asked {
  start: store.today.with_day(1).plus_months(1),
  months: 12,
  media: :print,
  is_exclusive: true,
}

// Nothing can be sold for the past, so an offer starts today at the earliest.
pub live offer = Offer {
  start: max(@asked.start else store.today, store.today),
  months: @asked.months,
  media: @asked.media,
  is_exclusive: @asked.is_exclusive,
}

pub live rows = Map.of(
  territory.book.features.keys(),
  feature => (feature, row_of(territory.book, feature, @offer, territory.promises)),
)

pub fn ask(next: Asked) { @asked = next }

pub fn cell_at(place: Place) -> Cell? { @rows.get(place.feature)?.get(place.paper) }
