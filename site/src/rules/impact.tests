import ./helpers { exclusive, promise, right }

// Deal 1 has these counties, and deals 2 to 5 each have their own, all with the same exclusive.
fn with_territory(counties: [Int]) -> List<Promise> {
  terms = exclusive("2027-01-01", "")
  [
    promise(1, right(counties, terms)),
    promise(2, right([20], terms)),
    promise(3, right([30], terms)),
    promise(4, right([40, 41], terms)),
    promise(5, right([50, 51], terms)),
  ]
}

fn rivals(pairs: [Clash]) -> List<Int> { pairs.map(pair => Int(pair.newer.deal)) }

test "a redrawn territory starts, ends and shifts clashes, and leaves the rest out" {
  found = impact_of(with_territory([20, 40, 50, 51]), with_territory([51, 50, 30, 40, 41]))
  expect (rivals(found.started), rivals(found.ended), rivals(found.shifted)) == ([3], [2], [4])
}

test "a county that nobody else serves changes no clash" {
  expect impact_of(with_territory([20]), with_territory([20, 99])).all().is_empty()
}

test "a clash shifts if it loses a county or swaps one, but not if one is listed twice" {
  expect rivals(impact_of(with_territory([40, 41]), with_territory([41])).shifted) == [4]
  expect rivals(impact_of(with_territory([40]), with_territory([41])).shifted) == [4]
  expect impact_of(with_territory([40, 40]), with_territory([40])).all().is_empty()
}
