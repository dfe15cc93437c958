import ./sketches { saved_book }

test "another county of a name is the one that's spelled most like it, or else the first" {
  book = saved_book(["De-Kalb", "de kalb", "De Kalb", "Ash"], []).book()
  (index, ids) = (CountyIndex(book.counties), book.counties.keys())
  for (typed, renamed, expected) in [
    ("De Kalb County", 3, 2),
    ("DE KALB", 3, 1),
    ("DeKalb", 3, 0),
    ("De Kalb", 2, 0),
    ("De-Kalb", 0, 1),
  ] {
    expect index.other_named(typed, ids[renamed]) == ids[expected]
  }

  expect index.other_named("ash", ids[3]) is none and index.other_named("Oak", ids[3]) is none
}
