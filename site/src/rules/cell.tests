import ./book { Feature }
import ./helpers { day, exclusive, shared }

// The shades of one comic's row, for an exclusive year in print from March 2027. The papers are in
// a line, and each shares a county with the next.
fn shades(deals: [(Int, Terms)]) -> List<Shade> {
  var book = Book()
  feature = book.add_feature(Feature { name: "Moth", kind: :comic })
  var papers = List<PaperId>()
  for n in 0..4 {
    papers.push(book.save_paper(none, "Paper {n}", ["{n}", "{n + 1}"]))
  }

  for (at, terms) in deals { book.sign(Deal { feature, paper: papers[at], terms }) }
  offer = Offer { start: day("2027-03-01"), months: 12, media: :print, is_exclusive: true }
  row_of(book, feature, offer, book.promises()).map((_, cell) => cell.shade)
}

test "a deal shades its neighbors, and not their neighbors" {
  expect shades([(0, exclusive("2027-01-01", "2027-12-31"))])
    == [:sold, :opens, :available, :available]

  expect shades([(1, shared("2027-01-01", ""))]) == [:blocked, :sold, :blocked, :available]
}

test "a clash is in both cells, even once it's over" {
  past = exclusive("2020-01-01", "2020-12-31")
  expect shades([(1, past), (2, past)]) == [:available, :clash, :clash, :available]
}

test "two deals in one cell can clash with each other" {
  expect shades([(3, exclusive("2027-01-01", "2027-06-30")), (3, shared("2027-06-30", ""))])
    == [:available, :available, :blocked, :clash]
}

test "a cell is for sale again from the day after its deal ends" {
  expect shades([(0, exclusive("2026-03-01", "2027-03-01"))])[0] == :sold
  expect shades([(0, exclusive("2026-03-01", "2027-02-28"))])[0] == :available
}
