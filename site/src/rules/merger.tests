import json
import ./clash { all_clashes }
import ./helpers { exclusive, shared }
import ./sketches { Sketch, contents, saved_book }

test "a merger lists the clash that it starts, and not one that was there already" {
  before = saved_book(
    ["Ash", "Birch", "Cedar"],
    [
      ("Star", [0, 2], exclusive("2027-01-01", "")),
      ("Post", [1], shared("2027-06-01", "")),
      ("Sun", [1, 2, 0], shared("2027-06-01", "")),
    ],
  ).book()
  ids = before.counties.keys()
  merger = Merger(before, ids[1], ids[0])
  expect merger.started.map(pair => before.papers[pair.newer.paper].name) == ["Post"]
  expect contents(merger.after).counties == ["Ash", "Cedar"]
  expect merger.after.papers.map((_, paper) => copy paper.counties)
    == [[ids[0], ids[2]], [ids[0]], [ids[0], ids[2]]]
}

test "after any merger, the page's list of clashes is the old one and those that were listed" (
  sketch: Sketch,
) {
  before = sketch.saved().book()
  for gone in before.counties.keys() {
    for into in before.counties.keys() {
      if gone == into { continue }
      merger = Merger(before, gone, into)
      expected = all_clashes(before.promises()) + merger.started
      expect all_clashes(merger.after.promises()).map(pair => pair.deals()).sorted()
        == expected.map(pair => pair.deals()).sorted()
      expect json.try_decode<Book>(json.encode(merger.after)) == merger.after
    }
  }
}
