// Real counties' names on the maps, which need a real browser's layout.
import test_tabs { BoundingBox, BrowserTab, css, open_tab }
import ../driving { add_paper, cell, tile, toggle }

with test_tabs

const real_names: List<Text> = [
  "Madison", "Marshall", "Jefferson", "Hamilton", "Washington", "Montgomery",
]

// The sample, with a Tribune that serves these counties.
fn with_tribune(counties: [Text], width: Int) -> BrowserTab {
  tab = open_tab("/")
  add_paper(tab, "Tribune", counties.join(", ") + ",")
  tab.resize(width, 800)
  tab
}

fn is_inside(inner: BoundingBox, outer: BoundingBox) -> Bool {
  inner.x >= outer.x
    and inner.x + inner.width <= outer.x + outer.width
    and inner.y >= outer.y
    and inner.y + inner.height <= outer.y + outer.height
}

// A line of text on a tile is from 11 to 21 pixels high, and two lines are more.
fn expect_whole(tab: BrowserTab, names: [Text]) {
  (shown, tiles) = (tab.texts(css(".tile > span")), tab.bounding_boxes(css(".tile")))
  boxes = tab.bounding_boxes(css(".tile > span"))
  for name in names {
    at = shown.find(name) else panic("the map has every name")
    expect 11.0 < boxes[at].height < 21.0 and is_inside(boxes[at], tiles[at])
    expect not tab.overflows_horizontally(css(".tile > span", text: name))
  }

  expect tiles.all(tile => (tile.width - tiles[0].width).abs() < 0.1)
  expect not tab.overflows_horizontally(css("html"))
    and not tab.overflows_horizontally(css(".panel"))
}

test "a name is whole on its tile on every map, on a laptop and a phone, even among 60 counties" {
  set_time_limit(120s)
  tab = with_tribune(real_names + List.filled_by(each(0, 54), n => "Area {n}"), each(1280, 390))
  for target in ["Edit Tribune", cell("Overdue", "Tribune"), "Counties"] {
    tab.click(target)
    expect_whole(tab, real_names)
    if target != "Counties" { tab.click("Close panel") }
  }
}

test "the widest word of ten letters is whole, and a far longer one wraps and stays on its tile" {
  (widest, endless) = ("W".repeat(10), "m".repeat(40))
  tab = with_tribune([widest, endless], 390)
  tab.click("Edit Tribune")
  expect_whole(tab, [widest])
  tile = tab.bounding_box(css(".tile", text: endless))
  expect tile.width < 140.0
    and is_inside(tab.bounding_box(css(".tile > span", text: endless)), tile)
}

test "a map of short names fits its panel without scrolling" {
  tab = open_tab("/")
  tab.resize(each(1280, 390), 800)
  tab.click("Edit Cedar Post")
  expect not tab.overflows_horizontally(css(".map-window"))
}

test "a map that scrolls opens with the paper's own counties in sight" {
  set_time_limit(120s)
  tab = with_tribune(real_names, each(1280, 390))
  for target in ["Edit Elk Eagle", cell("Overdue", "Elk Eagle"), "Edit Cedar Post"] {
    tab.click(target)
    window = tab.bounding_box(css(".map-window"))
    tinted = tab.bounding_boxes(css(".tile:not(.outside)"))
    expect tab.overflows_horizontally(css(".map-window"))
    expect tinted.size == 4 and tinted.all(tile => is_inside(tile, window))
    tab.click("Close panel")
  }
}

test "a map that has been scrolled stays put as a county is clicked" {
  tab = with_tribune(real_names, 1280)
  tab.click("Edit Elk Eagle")
  boone = tile("Boone")
  opened = tab.bounding_box(boone)
  tab.scroll_by(css(".map-window"), -500.0, 0.0)
  before = tab.bounding_box(boone)
  toggle(tab, "Dunn")
  expect before.x > opened.x and tab.bounding_box(boone) == before
}
