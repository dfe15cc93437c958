// Saved books that today's forms wouldn't make, as an earlier version or an editor may have.
import json { Json }
import ./book { Book, County, Deal, Feature, Paper }
import ./helpers { exclusive, shared }
import ./ids { CountyId, DealId, FeatureId, PaperId }
import ./own_counties { OwnCounties }
import ./terms { Terms }
import ./tiles { Tile }

// A book's fields, with none of its rules.
pub data Saved {
  counties: Map<CountyId, County> = Map(),
  features: Map<FeatureId, Feature> = Map(),
  papers: Map<PaperId, Paper> = Map(),
  deals: Map<DealId, Deal> = Map(),
  next_id: Int,
}

pub Saved is Json

// Each paper has a name, the positions of its counties, and perhaps a deal for the one feature.
pub fn saved_book(counties: [Text], papers: [(Text, List<Int>, Terms?)]) -> Saved {
  var made = Saved { next_id: counties.size + 2 * papers.size + 2 }
  feature = FeatureId(1)
  made.features[feature] = Feature { name: "Moth", kind: :comic }
  for column, name in counties {
    made.counties[CountyId(2 + column)] = County { name, tile: Tile { column, row: 0 } }
  }

  for at, (name, served, signed) in papers {
    paper = PaperId(2 + counties.size + 2 * at)
    made.papers[paper] = Paper { name, counties: served.map(place => CountyId(2 + place)) }
    if signed is some(terms) {
      made.deals[DealId(Int(paper) + 1)] = Deal { feature, paper, terms }
    }
  }

  made
}

pub fn Saved.text(self) -> Text { json.encode(self) }

pub fn Saved.book(self) -> Book {
  json.try_decode<Book>(@text()) else panic("nothing in it is missing")
}

// Names that the page has saved at one time or another, and the county that each one means.
pub table OldName | text: Str                | meant: Str {
  lake            | "Lake"                   | "Lake"
  lake_lower      | "lake"                   | "Lake"
  lake_worded     | "Lake County"            | "Lake"
  lake_short      | "Lake Co."               | "Lake"
  lake_il         | "Lake IL"                | "Lake IL"
  lake_il_worded  | "Lake County IL"         | "Lake IL"
  lake_il_unseen  | "Lake\u{2009}IL\u{200b}" | "Lake IL"
  dekalb          | "DeKalb"                 | "DeKalb"
  de_kalb         | "De Kalb"                | "DeKalb"
  code            | "IL"                     | "IL"
}

type Names = List<OldName> where it.size <= 5
type Places = List<u8> where it.size <= 3
type Papers = List<(Places, Bool, Places)> where it.size <= 3

// A paper has any of the counties, even none or one twice, and a deal that may be exclusive. That
// may have any of them as its own.
pub data Sketch { counties: Names, papers: Papers }

pub fn Sketch.saved(self) -> Saved {
  var papers = List<(Text, List<Int>, Terms?)>()
  for at, (places, is_exclusive, _) in @papers {
    terms = if is_exclusive { exclusive("2027-01-01", "") } else { shared("2027-06-01", "") }
    papers.push(("Paper {at}", @positions(places), terms))
  }

  var made = saved_book(@counties.map(name => "{name.text}"), papers)
  ids = made.counties.keys()
  for at, deal in made.deals.keys() {
    made.deals[deal].counties = OwnCounties.of(@positions(@papers[at].2).map(place => ids[place]))
  }

  made
}

fn Sketch.positions(self, places: [u8]) -> List<Int> {
  places.filter(_ => not @counties.is_empty()).map(it => Int(it) % @counties.size)
}

// All that a book says, without its ids or tiles. A county goes by position, as names may repeat.
pub data Contents {
  counties: List<Text>,
  papers: List<(Text, List<Int?>)>,
  deals: List<(Text, Text, Terms, List<Int?>?)>,
}

pub fn contents(book: Book) -> Contents {
  ids = book.counties.keys()
  Contents {
    counties: book.counties.map((_, it) => copy it.name),
    papers: book.papers.map((_, it) => (copy it.name, it.counties.map(id => ids.find(id)))),
    deals: book.deals.map((_, it) => {
      own = it.counties.map(counties => counties.map(id => ids.find(id)))
      (copy book.features[it.feature].name, copy book.papers[it.paper].name, it.terms, own)
    }),
  }
}
