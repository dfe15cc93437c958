// The offer that the grid is shaded for, and the cells that follow from it.
import time { Date }
import ../rules/calendar { Months }
import ../rules/cell { Cell, Place, row_of }
import ../rules/start_day { StartDay }
import ../rules/terms { Media, Offer }
import ./clock
import ./territory

// The offer as it stands in its fields, where the start may be blank, in the past or on another
// kind of day.
pub data Asked {
  start: Date?,
  starts_on: StartDay,
  months: Months?,
  media: Media,
  is_exclusive: Bool,
}

pub var asked = Asked {
  start: clock.today.with_day(1).plus_months(1),
  starts_on: :any_day,
  months: 12,
  media: :print,
  is_exclusive: true,
}

pub live offer = Offer {
  start: @asked.starts_on.start_for(@asked.start, clock.today),
  starts_on: @asked.starts_on,
  months: @asked.months,
  media: @asked.media,
  is_exclusive: @asked.is_exclusive,
}

pub live rows = Map.of(
  territory.book.features.keys(),
  feature => (feature, row_of(territory.book, feature, @offer, territory.promises)),
)

pub fn ask(next: Asked) { @asked = next }

pub fn cell_at(place: Place) -> Cell? { @rows.get(place.feature)?.get(place.paper) }
