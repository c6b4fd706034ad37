import server/scenarios { anonymous }
import ./samples { DayOfMarch, approved, life_plus_70, loan, march, on, vase }
import ./scenes { europe, log_in, poster, release, revised, set_clock, visit, with_server }
import ./state { Release }

type Holding = vase | loan | nothing_to_show
type Limit = Int where 1 <= it <= 4
type Term = vase | loan | fossil | essay | painter

fn Holding.release(self) -> Release {
  record = match self {
    :vase => vase()
    :loan => Record { ..loan(), captions: [] }  // wholly withheld from the 5th
    :nothing_to_show => Record { title: "A fossil", object: [] }
  }

  approved(record)
}

// This goes by what the visitor is sent. Every layer of every holding is by "A painter".
fn Term.is_in(self, sent: RecordReply) -> Bool {
  self is :painter
    or sent.title.contains(@name)
    or sent.captions.any(caption => caption.text.contains(@name))
}

test "the pages add up to the records that can be asked for by id, and that a search finds" (
  holdings: List<Holding>,
  limit: Limit,
  use: Use,
  day_of_march: DayOfMarch,
) {
  term: Term? = each(none, :vase, :loan, :fossil, :essay, :painter)
  (purpose, day) = (Purpose { region: "eu", use }, on(march(day_of_march)))
  var stored = State {}
  stored.regions.put("eu", Region { name: "Europe", periods: life_plus_70 })
  for id, holding in holdings { stored.releases.put("{id}", holding.release()) }

  var expected = List<RecordReply>()
  for id in stored.releases.all().keys() {
    record = find_record(stored, id, purpose, day) catch error.Error { status: 404, .. } {
      continue
    }

    if term is not some(wanted) or wanted.is_in(record) { expected.push(record) }
  }

  q = term?.name else ""
  var page = find_page(stored, Paging { limit }, q, purpose, day)
  while page.next is some(from) {
    expect expected.size > limit and page.records == expected[..limit]
    expected.remove_range(0, limit)
    page = find_page(stored, Paging { from, limit }, q, purpose, day)
  }

  expect expected.size <= limit and page.records == expected
}

// ## Through the server

test "a visitor gets the parts that their region and use allow, with their credits" with scenarios {
  with_server(() => {
    id = release(poster)
    shown = visit(id)
    expect shown.json_at("photographs.0.size") == `{"up_to":800}`
    expect shown.text_at("captions.0.text").starts_with("A railway poster")
    expect shown.json_at("credits")
      == `["City Museum","Design: Coast Railway","Courtesy of the Lind Estate"]`
    expect shown.header("cache-control").contains("no-store") and not shown.contains("grantor")

    expect log_in("ada").put("/regions/us", europe).status() == 200
    for caption_only in [visit(id, use: "education"), visit(id, region: "us")] {
      expect caption_only.int_at("photographs.size") == 0
      expect caption_only.json_at("credits") == `["City Museum"]`
    }

    expect visit(id, use: "commercial").body == visit("nothing").body
    expect visit(id, use: "commercial").status() == 404
    expect visit(id, region: "mars").text_at("error") == "unknown_region"
    expect anonymous().get("/collection/{id}?region=eu").status() == 400
  })
}

test "access stops the moment that a permission's last day ends" with scenarios {
  with_server(() => {
    id = release(poster)
    set_clock("2029-06-30T23:59:59Z")
    expect visit(id).int_at("photographs.size") == 1
    set_clock("2029-07-01T00:00:00Z")
    expect visit(id).int_at("photographs.size") == 0 and not visit(id).contains("Lind Estate")
    set_clock("2032-01-01T00:00:00Z")
    expect visit(id).text_at("photographs.0.size") == "any_size"
  })
}

test "the collection's list isn't cached, and drops a part the moment that it expires"
    with scenarios {
  with_server(() => {
    _ = release(poster)
    path = "/collection?region=eu&use=display"
    set_clock("2029-06-30T23:59:59Z")
    expect anonymous().get(path).int_at("records.0.photographs.size") == 1
    expect anonymous().get(path).header("cache-control").contains("no-store")
    set_clock("2029-07-01T00:00:00Z")
    expect anonymous().get(path).int_at("records.0.photographs.size") == 0
  })
}

test "the collection lists a record as it's shown by itself, for each region and use"
    with scenarios {
  with_server(() => {
    (id, ada) = (release(poster), log_in("ada"))
    expect ada.put("/regions/us", europe).status() == 200
    expect ada.put("/regions/ca", europe.replace("70", "50")).status() == 200
    expect ada.put("/records/{id}", revised(1, poster.replace("800", "900"))).status() == 200
    for region in ["eu", "us", "ca"] {
      for use in ["display", "education", "editorial", "commercial"] {
        shown = visit(id, region, use)
        listed = anonymous().get("/collection?region={region}&use={use}").json_at("records")
        expect listed == if shown.status() == 404 { "[]" } else { "[{shown.body}]" }
      }
    }
  })
}

test "the collection's pages skip what's withheld" with scenarios {
  with_server(() => {
    closed = poster.replace(`"display"`, `"editorial"`)
    ids = [poster, closed, poster, closed, poster].map(record => release(record))
    path = "/collection?region=eu&use=display&limit=2"
    first = anonymous().get(path)
    second = anonymous().get("{path}&from={first.text_at("next")}")
    expect first.int_at("records.size") == 2 and second.int_at("records.size") == 1
    expect [
      first.text_at("records.0.id"),
      first.text_at("records.1.id"),
      second.text_at("records.0.id"),
    ] == [ids[0], ids[2], ids[4]]
  })
}
