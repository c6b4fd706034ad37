// These tests run the real server. scenes.tests has their helpers.
import server/scenarios { Reply, TestClient }
import ./main
import ./scenes { hire, poster, release, set_clock }

with scenarios

data Posters { a: Text, b: Text, cataloger: TestClient }

fn cafe_poster() -> Text {
  poster
    .replace("See the Coast by Rail", "Café by the Lake")
    .replace(
      "A railway poster built around Lind's harbor scene.",
      "A print for the summer timetable.",
    )
    .replace(`"Mara Lind", "died": "1958..1961"`, `"Albrecht Dürer", "died": "1528"`)
}

// Each scene starts on 2027-01-08, with the example poster released as A, and the café's as B.
fn with_posters(scene: fn(Posters)) {
  scenarios.run(main.main, settings: scenes.admin_settings, () => {
    set_clock("2027-01-08T12:00:00Z")
    scene(Posters {
      a: release(poster),
      b: release(cafe_poster()),
      cataloger: hire("cato", "cataloger"),
    })
  })
}

type Listing = drafts

fn Posters.search(self, listing: Listing, query: Str, paging: Str = "") -> Reply {
  asked = "q={query.percent_encode()}{paging}"
  match listing {
    :drafts => @cataloger.get("/records?{asked}")
  }
}

fn ids(page: Reply) -> List<Text> {
  List.filled_by(page.int_at("records.size"), i => page.text_at("records.{i}.id"))
}

fn Posters.found(self, query: Str) -> List<Text> { ids(@search(:drafts, query)) }

test "a search finds any part of a title or a caption" {
  with_posters(posters => {
    expect posters.found("coast") == [posters.a] and posters.found("RAIL") == [posters.a]
    expect posters.found("timetable") == [posters.b]
    expect posters.found("the") == [posters.a, posters.b]
    expect posters.search(:drafts, "the").body == posters.cataloger.get("/records").body
  })
}

test "a search finds the authors of every layer, and its terms may be in different texts" {
  with_posters(posters => {
    expect posters.found("mara") == [posters.a]
      and posters.found("mara harbor coast") == [posters.a]
    for author in ["okafor", "roy"] { expect posters.found(author) == [posters.a, posters.b] }
    for listing in Listing.all {
      nothing = posters.search(listing, "mara lake")
      expect nothing.status() == 200 and nothing.body == `{"records":[]}`
    }
  })
}

test "a search skips credits and names, and a term can't run from one text into the next" {
  with_posters(posters => {
    for query in ["dusk", "museum", "estate", "front", "label", "railmara", "c*t"] {
      expect posters.found(query).is_empty()
    }
  })
}

test "a search ignores capitals, accents and curly quotes" {
  with_posters(posters => {
    for query in ["durer", "DÜRER", "cafe", "café", "cafe\u{301}"] {
      expect posters.found(query) == [posters.b]
    }

    expect posters.found("lind’s") == [posters.a]
  })
}

test "following next gives each record that's found once" {
  with_posters(posters => {
    var copies: List<Text> = [posters.a]
    for _ in 0..4 {
      copies.push(release(poster))
      _ = release(cafe_poster())
    }

    for listing in Listing.all {
      first = posters.search(listing, "mara", "&limit=2")
      second = posters.search(listing, "mara", "&limit=2&from={first.text_at("next")}")
      third = posters.search(listing, "mara", "&limit=2&from={second.text_at("next")}")
      expect ids(first) == copies[..2] and ids(second) == copies[2..4] and ids(third) == copies[4..]
      expect not third.contains(`"next"`)
    }
  })
}

test "a blank search is like none, and one of over 100 characters is refused" {
  with_posters(posters => {
    for blank in ["", "   "] { expect posters.found(blank) == [posters.a, posters.b] }
    expect posters.found("é".repeat(100)).is_empty()
    for listing in Listing.all {
      for sign in ["é", " "] {
        expect posters.search(listing, sign.repeat(101)).status() == 400
      }
    }
  })
}
