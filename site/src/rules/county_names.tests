import unicode
import ./book { Book }

fn key(written: Str) -> CountyKey { county_key(written) }

test "case, full stops, apostrophes and the word County don't make another county, but a state does" {
  expect key("St. Mary’s") == key(" st marys  COUNTY")
  expect Set.of(["Lake", "Red Lake", "Lake IL", "Lake IN", "IL"].map(key)).size == 5
  expect key("Lake.IL") == key("Lake, IL") and key("Tri-County") == key("Tri County")
}

// The fifty states by name, from Alabama to Wyoming, and then the District.
const codes = """
  AL AK AZ AR CA CO CT DE FL GA HI ID IL IN IA KS KY LA ME MD MA MI MN MS MO
  MT NE NV NH NJ NM NY NC ND OH OK OR PA RI SC SD TN TX UT VT VA WA WV WI WY DC
  """

test "the codes of the states and DC join their county in every form, and no other letters do" {
  letters = "ABCDEFGHIJKLMNOPQRSTUVWXYZ".chars.list()
  for pair in letters.flat_map(first => letters.map(second => "{first}{second}")) {
    if not codes.words().list().has(pair) {
      expect read_counties("Lake, {pair}") == ["Lake", pair]
      continue
    }

    for code in [pair, pair.lower_ascii()] {
      for link in [" ", ",", ", ", " County ", " County, ", "\t"] {
        expect read_counties("Lake{link}{code}") == ["Lake {pair}"]
        expect key("Lake{link}{code}") == key("Lake {pair}")
      }

      for stray in [code, "{code}, Lake", "{code} County", "Lake IL, {code}", "IL {code}"] {
        expect read_counties(stray) fails StrayCode { code: pair }
      }
    }
  }
}

test read_counties {
  " , ;"                                   => []
  "County"                                 => ["County"]
  "Cook, . IL'"                            => ["Cook IL"]
  "Cook, IL ."                             => ["Cook IL"]
  "Lake IL County County"                  => ["Lake IL"]
  "Lake IL County"                         => ["Lake IL"]
  "Washington, D.C."                       => ["Washington DC"]
  "Cook County,\u{a0}IL."                  => ["Cook IL"]
  "\"Cook County, IL\"\r\n\"Lake\",\"IN\"" => ["Cook IL", "Lake IN"]
  "La Salle, IL, De Kalb, Will, IL"        => ["La Salle IL", "De Kalb", "Will IL"]
  "Boone Co.; Cook Co., IL; Denver; Co."   => ["Boone", "Cook IL", "Denver CO"]
  "\"Boone\" Co\u{200b}.\tMO"              => ["Boone MO"]
  "Cook, Illinois, Washington, Ohio"       => ["Cook", "Illinois", "Washington", "Ohio"]
}

table Piece | text: Str {
  lake      | "Lake"
  county    | "County"
  il        | "il"
  dc        | "D.C."
  co        | "Co."
  stop      | "."
  comma     | ","
  quote     | "\""
  line      | "\n"
}

test "no list makes a county of a code, and a name that's been read reads the same again" (
  pieces: List<Piece>,
) {
  counties = read_counties(pieces.map(piece => piece.text).join(" ")) catch _ { return }
  for county in counties {
    expect key(county) != key("il") and key(county) != key("dc") and key(county) != key("co")
    expect read_counties(county) == [county]
  }
}

test "no kind of space, and no character that can't be seen, makes another county" {
  for space in "\u{a0}\u{2002}\u{2009}\u{202f}\u{3000}".chars {
    expect read_counties("Red{space}Lake{space}County,{space}MN") == ["Red Lake MN"]
  }

  for unseen in "\u{ad}\u{200b}\u{200d}\u{200e}\u{202a}\u{2060}\u{fe0f}".chars {
    expect read_counties("{unseen}La{unseen}ke County{unseen}, {unseen}IL, {unseen}").map(key)
      == [key("Lake IL")]
  }
}

// Each is a different county, though most are only a word or a letter from another. A name is given
// in parts, each with the ways that it's written.
table Place     | parts: Str {
  de_kalb       | "De Kalb"
  clair         | "Clair"
  saint_clair   | "St/St./Saint Clair"
  sainte_clair  | "Ste/Ste./Sainte Clair"
  east_st_clair | "East St/St./Saint Clair"
  dona_ana      | "Dona/Doña/Don\u{303}a Ana/Ána"
  mart          | "Mart"
  martin        | "Martin/Martín"
  martin_city   | "Martin/Martín City"
}

table Gap    | text: Str {
  closed     | ""
  space      | " "
  hyphen     | "-"
  unbreaking | "\u{2011}"
  dash       | " – "
}

// What may follow a name, and the state that it means.
table Suffix                | text: Str     | state: Str {
  bare                      | ""            | ""
  worded                    | " County"     | ""
  short                     | " Co."        | ""
  short_shouted             | " CO."        | ""
  indiana                   | ", IN"        | " IN"
  short_indiana             | " Co., IN"    | " IN"
  short_indiana_run_on      | " co. IN"     | " IN"
  colorado                  | " Co"         | " CO"
  colorado_initials         | " C.O."       | " CO"
  colorado_after_comma      | ", Co."       | " CO"
  colorado_after_bare_comma | ",co."        | " CO"
  colorado_after_county     | " County Co." | " CO"
  short_colorado            | " Co., Co."   | " CO"
  short_colorado_run_on     | " Co. Co."    | " CO"
}

data Spelling { place: Place, suffix: Suffix, variant: u8, gap: Gap, is_shouted: Bool }

fn Spelling.name(self) -> Text {
  parts = @place.parts.words().list().map(part => {
    ways = part.split('/').list()
    "{ways[Int(@variant) % ways.size]}"
  })

  name = parts.join(@gap.text)
  if @is_shouted { unicode.upper(name) } else { name }
}

test "however counties are spelled, a book has each once, under the spelling that came first" (
  spellings: List<Spelling>,
) {
  var book = Book(), meant = Map<(Place, Text), Text>()
  for it in spellings {
    (typed, kept) = ("{it.name()}{it.suffix.text}", "{it.name()}{it.suffix.state}")

    // An early version could save a name just as it was typed.
    expect key(typed) == key(kept)
    paper = book.save_paper(none, "Star", read_counties(typed))
    first = copy meant.get_or_insert((it.place, "{it.suffix.state}"), kept)
    expect book.papers[paper].counties.map(id => book.counties[id].name) == [first]
  }

  expect book.counties.values().map(county => county.name) == meant.values()
}
