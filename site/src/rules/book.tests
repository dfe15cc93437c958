import ./helpers { exclusive }

// Two papers that share Birch County, each with the same comic.
fn small_book() -> (Book, FeatureId, PaperId, PaperId) {
  var book = Book()
  comic = book.add_feature(Feature { name: "Moth", kind: :comic })
  star = book.save_paper(none, "Star", ["Ash", "Birch"])
  post = book.save_paper(none, "Post", ["Birch", "Cedar"])
  for paper in [star, post] {
    book.sign(Deal { feature: comic, paper, terms: exclusive("2027-01-01", "") })
  }

  (book, comic, star, post)
}

test "a county is the same county however it's typed" {
  var book = Book()
  star = book.save_paper(none, "Star", ["Red Lake", "red lake"])
  post = book.save_paper(none, "Post", [" RED  LAKE "])
  expect book.counties.size == 1
  expect book.papers[star].counties == book.papers[post].counties
}

test "a promise follows its paper's territory" {
  var (book, _, star, _) = small_book()
  book.save_paper(star, "Star", ["Cedar"])
  expect book.promises().map(promise => promise.right.counties.map(id => book.counties[id].name))
    == [["Cedar"], ["Birch", "Cedar"]]
}

test "removing a paper or a feature removes just its deals" {
  var (book, comic, star, post) = small_book()
  book.remove_paper(star)
  expect book.promises().map(promise => promise.paper) == [post]
  expect book.sign(Deal {
    feature: comic,
    paper: star,
    terms: exclusive("2027-01-01", ""),
  }) fails Gone {}

  book.remove_feature(comic)
  expect book.deals.is_empty() and book.papers.size == 1
}

test "a book reads back from its file, unless a deal has lost its paper or runs backward" {
  (book, _, _, _) = small_book()
  text = json.encode(book)
  expect json.try_decode<Book>(text) == book
  expect json.try_decode<Book>(text.replace(`"paper":4`, `"paper":2`)) is none
  expect json.try_decode<Book>(text.replace("9999-12-31", "2026-12-31")) is none
}

test "adding a county that the book has gives that one, and leaves it as it is" {
  var (book, _, star, _) = small_book()
  before = copy book
  expect book.add_county("ASH County", Tile { column: 9, row: 9 }) == book.papers[star].counties[0]
  expect book == before
}

test "a book that's opened again has the same contents in the same order, under unused ids" {
  var (book, _, _, _) = small_book()
  (before, ids) = (copy book, book.next_id - 1)
  for times in 1..=3 {
    book.replace_with(copy book)
    expect book.features.keys() == [FeatureId(1 + times * ids)]
    expect book.counties.values() == before.counties.values()
    expect book.papers.map((_, it) => (copy it.name, it.counties.map(id => book.counties[id].name)))
      == [("Star", ["Ash", "Birch"]), ("Post", ["Birch", "Cedar"])]
    expect book.deals.map((_, it) => book.papers[it.paper].name) == ["Star", "Post"]
  }
}
