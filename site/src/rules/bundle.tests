import ./book { Feature }
import ./clash { all_clashes }
import ./helpers { day, exclusive }

// The Star holds the first of two comics until June, and shares a county with the Post.
fn offered_to_post() -> (Book, Bundle) {
  var book = Book()
  moth = book.add_feature(Feature { name: "Moth", kind: :comic })
  gull = book.add_feature(Feature { name: "Gull", kind: :comic })
  star = book.save_paper(none, "Star", ["Ash", "Birch"])
  post = book.save_paper(none, "Post", ["Birch"])
  book.sign(Deal { feature: moth, paper: star, terms: exclusive("2027-01-01", "2027-06-30") })
  offer = Offer { start: day("2027-03-01"), months: 12, media: :print, is_exclusive: true }
  (book, Bundle { paper: post, features: [moth, gull, gull], offer })
}

test "a bundle signed at its opening adds each feature once, and no clash" {
  var (book, bundle) = offered_to_post()
  expect breaches(bundle.pitch(book), book.promises()) == book.promises()
  expect bundle.pitch(book).verdict(book.promises()) == :opens(day("2027-07-01"))
  bundle.sign(edit book, day("2027-07-01"))
  expect book.deals.size == 3 and all_clashes(book.promises()).is_empty()
}

test "a bundle with a deleted feature signs nothing" {
  var (book, bundle) = offered_to_post()
  book.remove_feature(bundle.features[1])
  expect bundle.sign(edit book, day("2027-07-01")) fails Gone {}
  expect book.deals.size == 1
}
