import json
import server/scenarios { anonymous }
import ./agreements { Estate, Sharing }
import ./paging { PageSize }
import ./rights { Permission }
import ./samples { approved, life_plus_70, loan, march, on, vase }
import ./scenes {
  approve, draft, europe, events_in, hire, log_in, poster, release, revised, set_clock, visit,
  with_server,
}
import ./state { Region }

type Limit = Int where 1 <= it <= 3

fn released(world: Sharing) -> State {
  var stored = State { agreements: world.agreements() }
  for code in ["eu", "us"] {
    stored.regions.put(code, Region { name: "A region", periods: life_plus_70 })
  }

  stored.releases.put("a", approved(world.record()))
  stored
}

fn all_pages(stored: State, limit: PageSize, agreement: Code? = none) -> List<Event> {
  var paging = Paging { limit }, found = List<Event>()
  loop {
    wanted = Wanted { region: none, use: none, agreement, through: none, paging: Flat(paging) }
    page = find_page(stored, wanted, on("2027-02-28"), on("2100-01-01"))
    found.extend(page.events)
    paging.from = page.next else return found
  }
}

// True if the permission is for the event's region and use on that day.
fn applies(permission: Permission, event: Event, day: Date) -> Bool {
  (permission.regions is not :only(codes) or codes.has(event.region))
    and permission.uses.has(event.use)
    and permission.starts.latest <= day
    and (permission.lasts is not :through(end) or day <= end.earliest)
}

// A plain model of the agreements that an event lists.
fn expected_codes(event: Event, world: Sharing) -> List<Text> {
  (record, is_caption) = (world.record(), event.part == "label")
  layers = match event.part {
    "back" => record.photographs[0].layers + record.object
    "front" => record.photographs[1].layers + record.object
    else => copy record.captions[0].layers[..]
  }

  eve = event.on.plus_days(-1) else panic("it's after today")
  var codes = List<Text>()
  for estate in Estate.all {
    if layers.any(layer => layer.codes().has(estate.name))
        and world.given(estate, is_caption)
          .any(given => applies(given, event, eve) != applies(given, event, event.on)) {
      codes.push(estate.name)
    }
  }

  codes.sorted()
}

test "an event lists the agreements that start or end with it, and each one's pages have just those" (
  world: Sharing,
  limit: Limit,
) {
  stored = released(world)
  whole = all_pages(stored, 200)
  for event in whole {
    expect event.agreements.join(" ") == expected_codes(event, world).join(" ")
  }

  expect all_pages(stored, limit) == whole
  for estate in Estate.all {
    expect all_pages(stored, limit, estate.name)
      == whole.filter(event => event.agreements.has(estate.name))
  }
}

// ## Through the server

test "staff see what's ahead for released records, soonest first" with scenarios {
  with_server(() => {
    (id, cato) = (release(poster), hire("cato", "cataloger"))
    _ = draft(cato, poster)
    expect anonymous().get("/upcoming").status() == 401
    expect events_in(cato.get("/upcoming")) == []

    ahead = cato.get("/upcoming?through=2040-01-01")
    expect events_in(ahead) == [
      "2029-07-01 expiration front eu display",
      "2032-01-01 opening front eu display",
      "2032-01-01 opening front eu education",
    ]
    expect ahead.text_at("events.0.record") == id and ahead.int_at("events.0.before.up_to") == 800
    expect cato.get("/upcoming?through=2040-01-01&use=education").int_at("events.size") == 1
    expect cato.get("/upcoming?region=mars").status() == 400

    set_clock("2028-06-30T12:00:00Z")
    expect events_in(log_in("cato").get("/upcoming")) == []
    set_clock("2028-07-01T00:00:00Z")
    expect events_in(log_in("cato").get("/upcoming")) == ["2029-07-01 expiration front eu display"]
  })
}

test "pages of events add up to the whole list" with scenarios {
  with_server(() => {
    for year in ["2030", "2028", "2029", "2028"] { _ = release(poster.replace("2029", year)) }

    ada = log_in("ada")
    expect ada.put("/regions/us", europe.replace("70", "68")).status() == 200
    path = "/upcoming?through=2040-01-01"
    whole = ada.get(path)
    expect whole.int_at("events.size") == 20
    expect events_in(whole).map(event => event.first_bytes(10)).is_sorted()

    var cursor = ""
    for i in 0..20 {
      page = ada.get("{path}&limit=1&from={cursor}")
      expect page.json_at("events.0") == whole.json_at("events.{i}")
      if i < 19 { cursor = page.text_at("next") } else { expect not page.contains(`"next"`) }
    }
  })
}

const loan_events: List<Text> = [
  "2027-03-02 opening essay eu display",
  "2027-03-02 expiration front eu display",
  "2027-03-03 expiration essay eu display",
  "2027-03-03 opening front-2 eu display",
  "2027-03-05 expiration front-2 eu display",
  "2027-03-05 expiration front eu display",
]

// The base closed today, and the object's expiration leaves the label alone.
test "each photograph and caption has its own events, from tomorrow to the last day asked for"
    with scenarios {
  with_server(() => {
    (_, ada) = (release(json.encode(loan())), log_in("ada"))
    expect events_in(ada.get("/upcoming")) == loan_events
    for (through, count) in [("02-01", 0), ("03-01", 0), ("03-02", 2), ("03-04", 4), ("03-05", 6)] {
      expect events_in(ada.get("/upcoming?through=2027-{through}")) == loan_events[..count]
    }

    set_clock("2027-03-01T23:59:59Z")
    expect events_in(ada.get("/upcoming")) == loan_events
    set_clock("2027-03-02T00:00:00Z")
    expect events_in(ada.get("/upcoming")) == loan_events[2..]
  })
}

test "a page of events can end between two parts of a record, and a cursor can't reach the past"
    with scenarios {
  with_server(() => {
    (_, ada) = (release(json.encode(loan())), log_in("ada"))
    for limit in 1..=7 {
      var cursor = ""
      for expected in loan_events.chunks(limit) {
        page = ada.get("/upcoming?limit={limit}&from={cursor}")
        expect events_in(page) == expected
        expect page.contains(`"next"`) == (expected.last() != loan_events.last())
        if page.contains(`"next"`) { cursor = page.text_at("next") }
      }
    }

    for cursor in ["0000-01-01.", "2027-02-01.a", "."] {
      expect events_in(ada.get("/upcoming?from={cursor}")) == loan_events
    }
  })
}

test "events follow the approved revision, in the region that's asked for" with scenarios {
  with_server(() => {
    (id, ada) = (release(json.encode(loan())), log_in("ada"))
    expect ada.put("/regions/us", europe).status() == 200
    expect ada.put("/records/{id}", revised(1, json.encode(vase()))).status() == 200
    expect events_in(ada.get("/upcoming")).size == 12
    path = "/upcoming?region=eu&through=2030-01-01"
    expect events_in(ada.get(path)) == loan_events
    expect approve(ada, id, 2).status() == 200
    expect events_in(ada.get(path)) == ["2029-07-01 expiration back eu display"]
    expect ada.delete("/records/{id}/release").status() == 204
    expect events_in(ada.get(path)) == []
  })
}

// The size of each part that a visitor gets, as JSON.
fn sizes_on_view(id: Str) -> Map<Text, Text> {
  shown = visit(id)
  var sizes = Map<Text, Text>()
  for i in 0..shown.int_at("photographs.size") {
    sizes[shown.text_at("photographs.{i}.name")] = shown.json_at("photographs.{i}.size")
  }

  for i in 0..shown.int_at("captions.size") {
    sizes[shown.text_at("captions.{i}.name")] = `"any_size"`
  }

  sizes
}

test "day by day, visitors get just what the staff were told that they would" with scenarios {
  with_server(() => {
    id = release(json.encode(loan()))
    told = log_in("ada").get("/upcoming")
    var expected = sizes_on_view(id)
    for day in 2..=7 {
      date = march(day)
      for i in 0..told.int_at("events.size") {
        if told.text_at("events.{i}.on") != date { continue }
        part = told.text_at("events.{i}.part")
        expect told.json_at("events.{i}.before") == (expected.get(part) else `"nothing"`)
        expected[part] = told.json_at("events.{i}.after")
      }

      expected.retain((_, size) => size != `"nothing"`)
      set_clock("{date}T00:00:00Z")
      expect sizes_on_view(id) == expected
    }

    expect expected.keys() == ["label"]
  })
}
