import json
import sim
import server/scenarios { Reply, TestClient, anonymous }
import ./scenes {
  approve, hire, lind_permission, log_in, poster, poster_under, release, revised, save_agreement,
  set_clock, with_server_in_january,
}

fn finds(query: Str, title: Str) -> Bool { Search(query).finds(Record { title, object: [] }) }

test "a query is split at any white space, and every term has to be found" {
  space = each(" ", "  ", "\t", "\n", "\u{a0}", "\u{3000}")
  expect finds("{space}rail{space}coast{space}", "Coast Railway")
  expect not finds("rail{space}lake", "Coast Railway")
  expect finds(space, "Coast Railway")
}

test "an accent by itself is ignored" {
  expect finds("\u{301}", "Coast") and finds("coast \u{301}", "Coast")
  expect not finds("lake \u{301}", "Coast")
}

test "capitals, accents and curly quotes make no difference, in the query or the record" {
  for (one, other) in [
    ("Dürer", "DU\u{308}RER"),
    ("Nguyễn", "nguyen"),
    ("İzmir", "izmir"),
    ("Αθήνας", "ΑΘΗΝΑΣ"),
    ("ᾠδή", "ωδη"),  // Its first accent, U+0345, would become a letter if it were folded first.
    ("Weiß", "WEIẞ"),
    ("Søren", "SØREN"),
    ("‘Lind’s’", "'lind's'"),
    ("“Dusk”", `"dusk"`),
    ("が", "か\u{3099}"),
  ] {
    expect finds(one, other) and finds(other, one)
  }
}

test "every other sign stands for itself" {
  for (one, other) in [
    ("Søren", "Soren"),
    ("Weiß", "Weiss"),
    ("Işık", "IŞIK"),
    ("Ofﬁce", "Office"),
    ("Of\u{ad}fice", "Office"),
    ("m²", "m2"),
    ("„Dusk", `"Dusk`),
    ("c*t", "coast"),
    ("c.t", "cat"),
    ("が", "か"),
    ("한", "하"),
  ] {
    expect not finds(one, other) and not finds(other, one)
  }
}

test "a letter is found without its separate mark, however that was typed" {
  title = each("\u{95b}मीन", "ज\u{93c}मीन")
  expect finds("ज", title) and finds("\u{95b}", title)
  expect not finds("\u{95b}", "जमीन")
}

test "only the marks U+0300 to U+036F are ignored, and only curly quotes count as straight ones" {
  for code in 0..0x2_0000 {
    sign = Char.of(u32(code)) else continue
    expect finds("12", "1{sign}2") == (0x300 <= code <= 0x36f or "12".contains("{sign}"))
    expect finds("'", "1{sign}") == "'‘’".contains("{sign}")
    expect finds(`"`, "1{sign}") == `"“”`.contains("{sign}")
  }
}

// Each is a different sign, with three ways to type it.
table Sign | typed: [Str; 3] {
  e        | ["e", "É", "e\u{300}\u{323}"]
  o        | ["o", "O", "ö"]
  o_slash  | ["ø", "Ø", "ǿ"]
  s        | ["s", "S", "š"]
  sharp_s  | ["ß", "ẞ", "ß"]
  sigma    | ["σ", "Σ", "ς"]
  single   | ["'", "‘", "’"]
  ka       | ["か", "か", "か"]
  ga       | ["が", "か\u{3099}", "か\u{301}\u{3099}"]
}

type Title = List<Sign> where 1 <= it.size <= 40
type Term = List<Sign> where 1 <= it.size <= 2

fn type_out(signs: [Sign]) -> Text { signs.map(sign => sim.one_of(sign.typed)).join("") }

// This knows what's in the title from how it made it, and not from `fold`.
test "however they're typed, a term finds just the titles that it's part of" (
  title: Title,
  term: Term,
) {
  is_part = any at in 0..title.size { title[at..].first_items(term.size) == term }
  expect finds(type_out(term), type_out(title)) == is_part
}

// ## Through the server

data Posters { a: Text, b: Text, cataloger: TestClient }

fn cafe_poster() -> Text {
  poster
    .replace("See the Coast by Rail", "Café by the Lake")
    .replace(
      "A railway poster built around Lind's harbor scene.",
      "A print for the summer timetable.",
    )
    .replace(`"Mara Lind", "died": "1958..1961"`, `"Albrecht Dürer", "died": "1528"`)
}

// Each scene starts on 2027-01-08, with the example poster released as A, and the café's as B.
fn with_posters(scene: fn(Posters)) {
  with_server_in_january(() => {
    scene(Posters {
      a: release(poster),
      b: release(cafe_poster()),
      cataloger: hire("cato", "cataloger"),
    })
  })
}

type Listing = drafts | releases

fn Posters.list(self, listing: Listing, asked: Str = "") -> Reply {
  match listing {
    :drafts => @cataloger.get("/records?{asked}")
    :releases => anonymous().get("/collection?region=eu&use=display&{asked}")
  }
}

fn Posters.search(self, listing: Listing, query: Str, paging: Str = "") -> Reply {
  @list(listing, "q={query.percent_encode()}{paging}")
}

fn ids(page: Reply) -> List<Text> {
  List.filled_by(page.int_at("records.size"), i => page.text_at("records.{i}.id"))
}

// What both lists find.
fn Posters.found(self, query: Str) -> List<Text> {
  drafts = ids(@search(:drafts, query))
  expect ids(@search(:releases, query)) == drafts
  drafts
}

test "a search finds any part of a title or a caption" with scenarios {
  with_posters(posters => {
    expect posters.found("coast") == [posters.a] and posters.found("RAIL") == [posters.a]
    expect posters.found("timetable") == [posters.b]
    expect posters.found("the") == [posters.a, posters.b]
    for listing in Listing.all {
      expect posters.search(listing, "the").body == posters.list(listing).body
    }
  })
}

test "a search finds the authors of every layer, and its terms may be in different texts"
    with scenarios {
  with_posters(posters => {
    expect posters.found("mara") == [posters.a]
      and posters.found("mara harbor coast") == [posters.a]
    for author in ["okafor", "roy"] { expect posters.found(author) == [posters.a, posters.b] }
    for listing in Listing.all {
      nothing = posters.search(listing, "mara lake")
      expect nothing.status() == 200 and nothing.body == `{"records":[]}`
    }
  })
}

test "a search skips credits and names, and a term can't run from one text into the next"
    with scenarios {
  with_posters(posters => {
    for query in ["dusk", "museum", "estate", "front", "label", "railmara", "c*t"] {
      expect posters.found(query).is_empty()
    }
  })
}

test "a search ignores capitals, accents and curly quotes" with scenarios {
  with_posters(posters => {
    for query in ["durer", "DÜRER", "cafe", "café", "cafe\u{301}"] {
      expect posters.found(query) == [posters.b]
    }

    expect posters.found("lind’s") == [posters.a]
  })
}

test "staff search the draft, and visitors the release" with scenarios {
  with_posters(posters => {
    renamed = revised(1, poster.replace("See the Coast by Rail", "Northern Shores"))
    expect posters.cataloger.put("/records/{posters.a}", renamed).status() == 200
    expect ids(posters.search(:drafts, "northern")) == [posters.a]
    expect ids(posters.search(:drafts, "coast")).is_empty()
    expect ids(posters.search(:releases, "coast")) == [posters.a]
    expect ids(posters.search(:releases, "northern")).is_empty()

    expect approve(hire("olga", "officer"), posters.a, 2).status() == 200
    expect posters.found("northern") == [posters.a] and posters.found("coast").is_empty()
  })
}

test "following next gives each record that's found once" with scenarios {
  with_posters(posters => {
    var copies: List<Text> = [posters.a]
    for _ in 0..4 {
      copies.push(release(poster))
      _ = release(cafe_poster())
    }

    for listing in Listing.all {
      first = posters.search(listing, "mara", "&limit=2")
      second = posters.search(listing, "mara", "&limit=2&from={first.text_at("next")}")
      third = posters.search(listing, "mara", "&limit=2&from={second.text_at("next")}")
      expect ids(first) == copies[..2] and ids(second) == copies[2..4] and ids(third) == copies[4..]
      expect not third.contains(`"next"`)
    }
  })
}

test "a blank search is like none, and one of over 100 characters is refused" with scenarios {
  with_posters(posters => {
    for blank in ["", "   "] { expect posters.found(blank) == [posters.a, posters.b] }
    expect posters.found("é".repeat(100)).is_empty()
    for listing in Listing.all {
      for sign in ["é", " "] {
        expect posters.search(listing, sign.repeat(101)).status() == 400
      }
    }
  })
}

// ## What's withheld

// Of the terms, those by which a visitor finds the record.
fn terms_that_find(id: Str, use: Str = "display") -> List<Str> {
  ["coast", "mara", "okafor", "harbor", "roy"].filter(term => {
    ids(anonymous().get("/collection?region=eu&use={use}&q={term}")).has(id)
  })
}

test "a visitor can't find a record by the authors of a withheld photograph or its object"
    with scenarios {
  with_posters(posters => {
    expect terms_that_find(posters.a) == ["coast", "mara", "okafor", "harbor", "roy"]
    expect terms_that_find(posters.a, "education") == ["coast", "harbor", "roy"]
    expect terms_that_find(posters.a, "commercial").is_empty()
    set_clock("2029-07-01T00:00:00Z")
    expect terms_that_find(posters.a) == ["coast", "harbor", "roy"]
  })
}

test "a visitor can't find a record by a withheld caption or its authors, but staff can"
    with scenarios {
  with_posters(posters => {
    id = release(poster.replace(`"starts": "2021"`, `"starts": "2040"`))
    expect terms_that_find(id) == ["coast", "mara", "okafor"]
    expect ids(posters.search(:releases, "coast harbor")) == [posters.a]
    expect ids(posters.search(:drafts, "coast harbor")) == [posters.a, id]
  })
}

test "suspending an agreement hides its parts from a search at once" with scenarios {
  with_posters(posters => {
    expect save_agreement(log_in("ada"), "lind", 0, [lind_permission]).status() == 200
    id = release(json.encode(poster_under("lind")))
    expect terms_that_find(id) == ["coast", "mara", "okafor", "harbor", "roy"]
    expect posters.cataloger.put("/agreements/lind/suspension", "").status() == 200
    expect terms_that_find(id) == ["coast", "harbor", "roy"]
  })
}
