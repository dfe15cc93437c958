// The whole page against a slow model of the brief, on small books. The proofs stop at the rules,
// so this is what checks that the views hand them the right values, and show what comes back.
import json
import test_tabs { BrowserTab, css, role }
import time { Date }
import ../driving { cell, click_each, is_marked, legend, open_book }
import ../../rules/book { Book, Deal, Feature }
import ../../rules/helpers { day }
import ../../rules/own_counties { as_own }
import ../../rules/start_day { StartDay }
import ../../rules/terms { Media, Terms }
import ../../wording { date_text, short_span_text, terms_text }

with test_tabs

type Strip = moth | gull

table Client | counties: Str {
  star       | "Ash Birch"
  post       | "Birch Cedar"
  sun        | "Cedar"
}

// A deal's own counties, which its paper needn't serve any longer.
table Own   | counties: Str {
  ash       | "Ash"
  birch     | "Birch"
  cedar     | "Cedar"
  both_ends | "Ash Cedar"
}

fn names_in(counties: Str) -> List<Text> { counties.words().list().map(name => "{name}") }

// Today is March 1. Each of these is a day from another, or from the end of a month's term.
table When   | date: Str {
  feb_28     | "2027-02-28"
  mar_1      | "2027-03-01"
  mar_14     | "2027-03-14"
  mar_15     | "2027-03-15"
  mar_31     | "2027-03-31"
  apr_14     | "2027-04-14"
  apr_15     | "2027-04-15"
  never_ends | "9999-12-31"
}

data Drawn {
  strip: Strip,
  client: Client,
  first: When,
  last: When,
  media: Media,
  is_exclusive: Bool,
  own: Own?,
} where Int(first) <= Int(last) and first != :never_ends

type Few = List<Drawn> where it.size <= 6

// The 1st and the 15th are Mondays.
table From | date: Str {
  mar_1    | "2027-03-01"
  mar_15   | "2027-03-15"
  mar_16   | "2027-03-16"
}

data Asked { from: From, starts_on: StartDay, has_end: Bool, media: Media, is_exclusive: Bool }
data Sale { strip: Strip, client: Client, terms: Terms, own: List<Text> = [] }

fn Sale.counties(self) -> List<Text> {
  if @own.is_empty() { names_in(@client.counties) } else { @own }
}

// What's added to a deal's terms in its cell, after `gap`.
fn Sale.count_text(self, gap: Str) -> Text {
  if @own.is_empty() { "" } else { "{gap}{@own.size.with_noun("county", "counties")}" }
}

fn in_words(counties: [Text]) -> Text {
  "{counties.join(" and ")} {if counties.size == 1 { "County" } else { "counties" }}"
}

fn Drawn.sale(self) -> Sale {
  (first, last) = (day(@first.date), day(@last.date))
  Sale {
    strip: @strip,
    client: @client,
    terms: Terms { first, last, media: @media, is_exclusive: @is_exclusive },
    own: names_in(@own?.counties else ""),
  }
}

// The days that it may start on. Every deal that ends has ended by May, so no later one needs
// trying.
fn Asked.starts(self) -> List<Date> {
  day(@from.date).through(day("2027-05-01")).filter(date => match @starts_on {
    :any_day => true
    :monday => time.days_between(day("2027-03-01"), date) % 7 == 0
    :first_of_month => "{date}".ends_with("-01")
  })
}

fn Asked.start(self) -> Date { @starts()[0] }

fn Asked.sale(self, strip: Strip, client: Client, first: Date) -> Sale {
  anniversary = first.plus_months(1) else panic("that's in the calendar")
  month_end = if anniversary.day < first.day {
    anniversary
  } else {
    anniversary.plus_days(-1) else first
  }

  last = if @has_end { month_end } else { day("9999-12-31") }
  Sale { strip, client, terms: Terms { first, last, media: @media, is_exclusive: @is_exclusive } }
}

fn clash(a: Sale, b: Sale) -> Bool {
  a.strip == b.strip
    and a.counties().any(county => b.counties().has(county))
    and (a.terms.media == b.terms.media or a.terms.media == :both or b.terms.media == :both)
    and max(a.terms.first, b.terms.first) <= min(a.terms.last, b.terms.last)
    and (a.terms.is_exclusive or b.terms.is_exclusive)
}

data World { sales: List<Sale>, asked: Asked }

fn World.rivals(self, at: Int) -> Int {
  @sales.count(other => clash(@sales[at], other)) - Int(clash(@sales[at], @sales[at]))
}

// The positions of a cell's deals.
fn World.in_cell(self, strip: Strip, client: Client) -> List<Int> {
  List
    .filled_by(@sales.size, at => Int(at))
    .filter(at => @sales[at].strip == strip and @sales[at].client == client)
}

fn World.broken(self, strips: [Strip], client: Client, start: Date) -> List<Sale> {
  @sales.filter(sale => strips.any(strip => clash(@asked.sale(strip, client, start), sale)))
}

fn World.clear(self, strips: [Strip], client: Client) -> List<Text> {
  names_in(client.counties).filter(county => {
    strips.all(strip => {
      offered = Sale { ..@asked.sale(strip, client, @asked.start()), own: [county] }
      not @sales.any(sale => clash(offered, sale))
    })
  })
}

// No paper has more than two counties, so if just some are clear, that's one of two.
fn World.is_partly_clear(self, strips: [Strip], client: Client) -> Bool {
  0 < @clear(strips, client).size < names_in(client.counties).size
}

fn World.opening(self, strips: [Strip], client: Client) -> Date? {
  @asked.starts().first_where(start => @broken(strips, client, start).is_empty())
}

fn World.verdict(self, strips: [Strip], client: Client) -> Text {
  start = @opening(strips, client) else return "Blocked"
  if start == @asked.start() { "Available" } else { "Opens {date_text(start)}" }
}

fn World.is_current(self, at: Int) -> Bool { @sales[at].terms.last >= @asked.start() }

fn World.shade(self, strip: Strip, client: Client) -> Text {
  if @in_cell(strip, client).any(at => @rivals(at) > 0) { return "clash" }
  if @in_cell(strip, client).any(at => @is_current(at)) { return "sold" }
  @verdict([strip], client).cut(' ').0.lower_ascii()
}

// What a cell shows, and what it says to a screen reader.
fn World.cell_texts(self, strip: Strip, client: Client) -> (Text, Text) {
  (shade, verdict, here) =
    (@shade(strip, client), @verdict([strip], client), @in_cell(strip, client))
  if shade is not ("clash" | "sold") {
    if not @is_partly_clear([strip], client) { return (verdict, verdict) }
    return ("{verdict} 1 of 2 clear", "{verdict}. Clear in 1 of 2 counties")
  }

  var parts: List<Text> = if shade == "clash" { ["Clash"] } else { [] }
  for at in here.filter(it => @is_current(it) or @rivals(it) > 0) {
    (terms, count) = (@sales[at].terms, @sales[at].count_text(" "))
    parts.push(
      "{if terms.is_exclusive { "Exclusive" } else { "Non-excl." }} {short_span_text(terms)}{count}"
    )
  }

  media = here.filter(at => @is_current(at)).map(at => @sales[at].terms.media) + [@asked.media]
  is_other_medium = not media.has(:both) and media.count(it => it == @asked.media) == 1
  if shade == "sold" and verdict == "Available" and is_other_medium {
    parts.push("{@asked.media.label} available")
  }

  spoken = here.map(at => terms_text(@sales[at].terms) + @sales[at].count_text(", ")).join(". ")
  (parts.join(" "), "{if shade == "clash" { "Clash" } else { "Sold" }}. {spoken}")
}

fn book_of(sales: [Sale]) -> Book {
  var book = Book()
  features = Strip.all.map(it => book.add_feature(Feature { name: it.name, kind: :comic }))
  papers = Client.all.map(it => { book.save_paper(none, it.name, names_in(it.counties)) })

  for it in sales {
    book.sign(Deal {
      feature: features[Int(it.strip)],
      paper: papers[Int(it.client)],
      terms: it.terms,
      counties: as_own(it.own.filter_map(name => book.county_spelled(name))),
    })
  }

  book
}

fn open_world(deals: [Drawn], asked: Asked) -> (World, BrowserTab) {
  world = World { sales: deals.map(it => it.sale()), asked }
  tab = open_book(book_of(world.sales))
  tab.type("From", asked.from.date)
  tab.type("Starts on", asked.starts_on.label)
  tab.type("For", if asked.has_end { "1 month" } else { "No end date" })
  tab.click(if asked.media == :both { "Both" } else { asked.media.label })
  if not asked.is_exclusive { tab.click("Exclusive offer") }
  (world, tab)
}

test "every cell's color and words, and the counts, agree with the model" (
  deals: Few,
  asked: Asked,
) {
  (world, tab) = open_world(deals, asked)
  var shades = List<Text>()
  for strip in Strip.all {
    for client in Client.all {
      (shown, spoken) = world.cell_texts(strip, client)
      shades.push(world.shade(strip, client))
      expect is_marked(tab, strip.name, client.name, "shade-{world.shade(strip, client)}")
      expect tab.texts(cell(strip.name, client.name)) == [shown]
      expect tab.name_of(cell(strip.name, client.name)) == "{strip.name}, {client.name}: {spoken}"
    }
  }

  [available, opens, blocked, sold, clashing] = [
    "available", "opens", "blocked", "sold", "clash",
  ].map(name => shades.count(it => it == name)) else panic("there are five shades")
  expect legend(tab)
    == "Available {available}, Opens later {opens}, Blocked {blocked}, Sold {sold}, Clash {clashing}"
  expect 2 * tab.count(css(".clashes li"))
    == List.filled_by(deals.size, at => world.rivals(at)).sum()
}

test "a cell's panel has its deals, all their rivals, and the model's opening" (
  deals: Few,
  asked: Asked,
) {
  (world, tab) = open_world(deals, asked)
  for client in Client.all {
    tab.click(cell("moth", client.name))
    here = world.in_cell(:moth, client)
    expect tab.texts(css(".deals li > span")).map(text => text.ends_with("(ended)"))
      == here.map(at => deals[at].last == :feb_28)
    expect tab.count(css(".rival")) == here.sum(at => world.rivals(at))
    expect tab.texts(css(".verdict strong")) == [world.verdict([:moth], client)]

    opening = world.opening([:moth], client) else day("2027-05-01")
    passed_over = asked.starts().filter(start => start < opening)
    in_the_way = world.sales.filter(
      sale => passed_over.any(start => clash(asked.sale(:moth, client, start), sale))
    )
    expect tab.texts(css(".obstacles li")) == in_the_way.map(it => {
      only_in = if it.own.is_empty() { "" } else { " Only in {in_words(it.own)}" }
      "{it.client.name} is in the way {terms_text(it.terms)}{only_in}"
    })

    is_partly_clear = world.is_partly_clear([:moth], client)
    expect tab.count(css(".clear-counties")) == Int(is_partly_clear)
    if is_partly_clear {
      offered = Sale {
        ..asked.sale(:moth, client, asked.start()),
        own: world.clear([:moth], client),
      }

      expect tab.texts(css(".clear-counties span"))
        == ["{terms_text(offered.terms)}, is clear in {in_words(offered.own)}."]
      click_each(tab, ["Sell it just there…", "Save deal"])
      expect tab.stored(:local, "book") == json.encode(book_of(world.sales + [offered]))

      // The next paper's panel is compared with the same world.
      tab.store(:local, "book", json.encode(book_of(world.sales)))
    }
  }
}

test "a bundle breaks just the model's promises, and is signed on the terms that are shown" (
  deals: Few,
  asked: Asked,
  client: Client,
  is_impatient: Bool,
  settles_for_part: Bool,
) {
  (world, tab) = open_world(deals, asked)
  tab.click("Try a bundle")
  tab.type("Sell to", client.name)
  for strip in Strip.all { tab.click(role(:checkbox, strip.name)) }
  for other in Client.all {
    expect tab.attribute(cell("gull", other.name), "aria-pressed") == "{other == client}"
  }

  broken = world.broken(Strip.all, client, asked.start())
  expect tab.texts(css(".broken li > span"))
    == broken.map(it => "{it.strip.name} at {it.client.name}")
  expect tab.texts(css(".verdict strong")) == [world.verdict(Strip.all, client)]

  clear = world.clear(Strip.all, client)
  expect tab.texts(css(".clear-counties span"))
      .map(text => text.cut_text("is clear in ").1 else "")
      .join("")
    == if clear.is_empty() { "" } else { "{in_words(clear)}." }
  expect tab.is_visible("Sign 2 deals just there") == world.is_partly_clear(Strip.all, client)

  var start = asked.start(), own = List<Text>()
  if settles_for_part and world.is_partly_clear(Strip.all, client) {
    own = clear
    tab.click("Sign 2 deals just there")
  } else if world.opening(Strip.all, client) is some(opening)
      and (broken.is_empty() or not is_impatient) {
    start = opening
    terms = terms_text(asked.sale(:moth, client, start).terms)
    expect tab.texts(css(".verdict span")) == ["{terms}, is clear for the whole bundle."]
    tab.click("Sign 2 deals from {date_text(start)}")
  } else {
    tab.click("Sign anyway")
  }

  signed = Strip.all.map(strip => Sale { ..asked.sale(strip, client, start), own })
  expect tab.stored(:local, "book") == json.encode(book_of(world.sales + signed))
}
