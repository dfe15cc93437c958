// Short ways to write the values that the rules' tests use.
import time { Date }
import ./book { Book }
import ./calendar { end_of_time }
import ./clash { Promise, Right }
import ./county_index { CountyIndex }
import ./ids { CountyId, DealId, FeatureId, PaperId }
import ./terms { Media, Terms }
import ./tiles { Plot, Tile }

pub fn day(text: Str) -> Date { Date.parse(text) else panic("that isn't a date") }

// With "" for its last day, a term is open-ended.
pub fn exclusive(first: Str, last: Str, media: Media = :print) -> Terms {
  Terms {
    first: day(first),
    last: if last.is_empty() { end_of_time } else { day(last) },
    media,
    is_exclusive: true,
  }
}

pub fn shared(first: Str, last: Str, media: Media = :print) -> Terms {
  Terms { ..exclusive(first, last, media: media), is_exclusive: false }
}

pub fn right(counties: [Int], terms: Terms, feature: Int = 1) -> Right {
  Right { feature: FeatureId(feature), counties: counties.map(id => CountyId(id)), terms }
}

// A promise to a paper that has the same number as the deal.
pub fn promise(id: Int, granted: Right) -> Promise {
  Promise { deal: DealId(id), paper: PaperId(id), right: granted, has_own_counties: false }
}

// Adds a county that no paper serves.
pub fn add_county_on(edit book: Book, name: Str, tile: Tile) -> ignorable CountyId {
  var index = CountyIndex(book.counties), plot = Plot.at(tile)
  book.add_county(name, edit index, edit plot)
}
