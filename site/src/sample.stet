// A made-up syndicate for the first visit. Its dates count from this month, so it never goes stale.
import time { Date }
import ./rules/book { Book, Deal, Feature, Kind }
import ./rules/calendar { Months }
import ./rules/county_index { CountyIndex }
import ./rules/terms { Media, Offer }
import ./rules/tiles { Plot, Tile }

// Each row of the map, with the column that it begins in.
const map_rows: List<(Int, Text)> = [
  (1, "Alder Boone Cedar Dunn Elk"),
  (0, "Finch Grant Holt Iron Jasper Knox"),
  (-1, "Lake Marsh Noble Otter Pike Quarry Rush"),
  (-1, "Sauk Teller Union Vale Wayne York"),
  (0, "Amity Bluff Cove"),
]

table Client | title: Str        | counties: Str {
  beacon     | "Alder Beacon"    | "Alder Boone Finch Grant"
  ledger     | "Lakeside Ledger" | "Finch Lake Marsh Sauk"
  courier    | "Capital Courier" | "Grant Holt Iron Noble Otter Pike Union"
  post       | "Cedar Post"      | "Boone Cedar Dunn Holt"
  eagle      | "Elk Eagle"       | "Dunn Elk Jasper Knox"
  times      | "Quarry Times"    | "Knox Pike Quarry Rush York"
  dispatch   | "Union Dispatch"  | "Sauk Teller Union Vale Amity"
  herald     | "Harbor Herald"   | "Vale Wayne Bluff Cove"
}

table Title | title: Str         | kind: Kind {
  turnip    | "Captain Turnip"   | :comic
  moth      | "Moth & Lantern"   | :comic
  overdue   | "Overdue"          | :comic
  pickle    | "Pickle Street"    | :comic
  gulls     | "The Lesser Gulls" | :comic
  vera      | "Ask Aunt Vera"    | :column
  change    | "Small Change"     | :column
  stargazer | "Stargazer"        | :column
  fork      | "The Frugal Fork"  | :column
}

// The feature, the paper, how many months from now it starts, how many it lasts, its media, and
// whether it's exclusive.
const deals: List<(Title, Client, Int, Months?, Media, Bool)> = [
  (:turnip, :courier, -8, 18, :print, true),
  (:turnip, :times, 4, 12, :both, false),
  (:turnip, :herald, -2, 24, :print, true),
  (:moth, :beacon, -14, none, :both, true),
  (:moth, :eagle, -3, 12, :print, false),
  (:moth, :times, -1, 12, :print, false),
  (:overdue, :ledger, -9, 12, :print, true),
  (:overdue, :post, -5, 12, :online, true),
  (:overdue, :herald, -20, none, :print, false),
  (:pickle, :courier, -6, 12, :print, true),
  (:pickle, :eagle, 10, 12, :print, true),
  (:gulls, :herald, -4, 12, :both, true),
  (:gulls, :ledger, -11, 12, :print, true),
  (:vera, :beacon, -10, 24, :online, true),
  (:vera, :post, -2, 12, :both, false),
  (:vera, :times, -30, none, :print, true),
  (:change, :courier, -3, 12, :print, false),
  (:change, :courier, -3, 24, :online, true),
  (:change, :dispatch, -1, 6, :print, false),
  (:stargazer, :post, -7, 12, :both, true),
  (:stargazer, :dispatch, -24, none, :both, false),
  (:fork, :eagle, -1, 24, :print, true),
]

pub fn sample_book(today: Date) -> Book {
  build(today.with_day(1)) catch _ { panic("the sample only names what it has added") }
}

fn build(this_month: Date) -> Book {
  var made = Book(), index = CountyIndex(Map())
  for row, (first_column, names) in map_rows {
    for at, name in names.words().list() {
      var plot = Plot.at(Tile { column: first_column + at, row })
      made.add_county(name, edit index, edit plot)
    }
  }

  features = Title.all.map(it => made.add_feature(Feature { name: it.title, kind: it.kind }))
  papers = Client.all.map(it => {
    made.save_paper(none, it.title, it.counties.words().list().map(name => "{name}"))
  })

  for (title, client, months_away, months, media, is_exclusive) in deals {
    start = this_month.plus_months(months_away) else this_month
    terms = Offer { start, months, media, is_exclusive }.terms()
    made.sign(Deal { feature: features[Int(title)], paper: papers[Int(client)], terms })
  }

  made
}
