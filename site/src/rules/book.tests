import ./helpers { add_county_on, exclusive }
import ./sketches { contents }

// Two papers that share Birch County, each with the same comic.
fn small_book() -> (Book, FeatureId, PaperId, PaperId) {
  var book = Book()
  comic = book.add_feature(Feature { name: "Moth", kind: :comic })
  star = book.save_paper(none, "Star", ["Ash", "Birch"])
  post = book.save_paper(none, "Post", ["Birch", "Cedar"])
  for paper in [star, post] {
    book.sign(Deal { feature: comic, paper, terms: exclusive("2027-01-01", "") })
  }

  (book, comic, star, post)
}

test "a county is the same county however it's typed" {
  var book = Book()
  star = book.save_paper(none, "Star", ["Red Lake", "red lake"])
  post = book.save_paper(none, "Post", [" RED  LAKE "])
  expect book.counties.size == 1
  expect book.papers[star].counties == book.papers[post].counties
}

test "a promise follows its paper's territory" {
  var (book, _, star, _) = small_book()
  book.save_paper(star, "Star", ["Cedar"])
  expect book.promises().map(promise => promise.right.counties.map(id => book.counties[id].name))
    == [["Cedar"], ["Birch", "Cedar"]]
}

test "removing a paper or a feature removes just its deals" {
  var (book, comic, star, post) = small_book()
  book.remove_paper(star)
  expect book.promises().map(promise => promise.paper) == [post]
  expect book.sign(Deal {
    feature: comic,
    paper: star,
    terms: exclusive("2027-01-01", ""),
  }) fails Gone {}

  book.remove_feature(comic)
  expect book.deals.is_empty() and book.papers.size == 1
}

test "a book reads back from its file, unless a deal has lost its paper or runs backward" {
  (book, _, _, _) = small_book()
  text = json.encode(book)
  expect json.try_decode<Book>(text) == book
  expect json.try_decode<Book>(text.replace(`"paper":4`, `"paper":2`)) is none
  expect json.try_decode<Book>(text.replace("9999-12-31", "2026-12-31")) is none
}

test "adding a county that the book has gives that one, and leaves it as it is" {
  var (book, _, star, _) = small_book()
  before = copy book
  expect add_county_on(edit book, "ASH County", Tile { column: 9, row: 9 })
    == book.papers[star].counties[0]
  expect book == before
}

test "a book that's opened again has the same contents in the same order, under unused ids" {
  var (book, _, _, _) = small_book()
  (before, ids) = (copy book, book.next_id - 1)
  for times in 1..=3 {
    book.replace_with(copy book)
    expect book.features.keys() == [FeatureId(1 + times * ids)]
    expect book.counties.values() == before.counties.values()
    expect book.papers.map((_, it) => (copy it.name, it.counties.map(id => book.counties[id].name)))
      == [("Star", ["Ash", "Birch"]), ("Post", ["Birch", "Cedar"])]
    expect book.deals.map((_, it) => book.papers[it.paper].name) == ["Star", "Post"]
  }
}

// The Star's deal is just for Ash, so it doesn't reach the Post.
fn book_with_own_counties() -> (Book, DealId, PaperId) {
  var (book, _, star, _) = small_book()
  deal = book.deals.keys()[0]
  book.amend(deal, exclusive("2027-01-01", ""), [book.papers[star].counties[0]])
  (book, deal, star)
}

fn covered(book: Book) -> List<Text> {
  book.promises().map(it => it.right.counties.map(id => book.counties[id].name).join(" "))
}

test "a deal keeps its own counties when its paper drops them, and so does the map" {
  var (book, deal, star) = book_with_own_counties()
  ash = book.counties.keys()[0]
  book.save_paper(star, "Star", ["Cedar"])
  book.remove_county(ash)
  expect covered(book) == ["Ash", "Birch Cedar"]

  book.amend(deal, exclusive("2027-01-01", ""), none)
  book.remove_county(ash)
  expect covered(book) == ["Cedar", "Birch Cedar"] and not book.counties.has(ash)
  expect book.amend(deal, exclusive("2027-01-01", ""), [ash]) fails Gone {}
  expect book.sign(Deal { ..book.deals[deal], counties: [ash] }) fails Gone {}
}

test "a merge puts the remaining county in a deal's own, once" {
  var (book, deal, _) = book_with_own_counties()
  ids = book.counties.keys()
  book.amend(deal, exclusive("2027-01-01", ""), [ids[0], ids[2]])
  book.merge_county(ids[0], ids[1])
  expect covered(book) == ["Birch Cedar", "Birch Cedar"]
  book.merge_county(ids[2], ids[1])
  expect covered(book) == ["Birch", "Birch"]
  expect book.promises().map(it => it.has_own_counties) == [true, false]
}

test "a deal's own counties come back from a file, unless there are none or one is missing" {
  (book, _, _) = book_with_own_counties()
  text = json.encode(book)
  var opened = copy book
  opened.replace_with(json.decode<Book>(text))
  expect contents(opened) == contents(book) and covered(opened) == ["Ash", "Birch Cedar"]
  for wrong in ["[]", "[1]", "[2,99]"] {
    expect json.try_decode<Book>(text.replace(`"counties":[2]`, "\"counties\":{wrong}")) is none
  }
}
