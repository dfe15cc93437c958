import ./helpers { day, exclusive, promise, right, shared }

fn held() -> Right { right([1, 2], exclusive("2027-01-01", "2027-12-31")) }

test "one shared county, medium and day is enough for a clash" {
  rival = right([2, 3], shared("2027-12-31", "2028-06-30", media: :both))
  expect clashes(held(), rival) and clashes(rival, held())
  expect overlap(held(), rival) == Overlap {
    counties: [CountyId(2)],
    media: :print,
    first: day("2027-12-31"),
    last: day("2027-12-31"),
  }
}

test "deals that differ in feature, county, medium or dates don't clash" {
  year = exclusive("2027-01-01", "2027-12-31")
  expect clashes(held(), right([1], year))
  expect not clashes(held(), right([1], year, feature: 2))
  expect not clashes(held(), right([3], year))
  expect not clashes(held(), right([], year))
  expect not clashes(held(), right([1], Terms { ..year, media: :online }))
  expect not clashes(held(), right([1], exclusive("2028-01-01", "")))
  expect not clashes(held(), right([1], exclusive("2026-01-01", "2026-12-31")))
}

test "deals clash only if one of them is exclusive" {
  open = right([1], shared("2027-01-01", ""))
  expect not clashes(open, open)
  expect clashes(open, held())
}

test "each pair that clashes is listed once, and no deal clashes with itself" {
  year = shared("2027-01-01", "2027-12-31")
  promises = [promise(3, right([1], year)), promise(1, held()), promise(2, right([1, 2], year))]
  expect all_clashes(promises).map(clash => clash.deals())
    == [(DealId(1), DealId(3)), (DealId(1), DealId(2))]
}
