// These tests try every word of the scene in every input of every route, so the scenes reuse a few
// words as names. With many more, the log of a failed run is too large for stet to report.
import server/scenarios { TestClient, anonymous }
import server/two_worlds
import ./sample_files { png }
import ./scenes { approve, draft, image_url, log_in, revised, upload, visit, with_server }

with scenarios

// Anonymous text is free there a year after it's written.
fn set_up_region() -> TestClient {
  ada = log_in("ada")
  region = `{"name": "eu", "periods": [{"kind": "text", "years": 1, "after": "creation", "anonymous": true}]}`
  expect ada.put("/regions/eu", region).status() == 200
  ada
}

// Fills in the layers OPEN, which is free, and SHUT, which is protected and has a credit.
fn record_of(photographs: Str, captions: Str) -> Text {
  `{"title": "text", "object": [], "photographs": [PHOTOGRAPHS], "captions": [CAPTIONS]}`
    .replace("PHOTOGRAPHS", photographs)
    .replace("CAPTIONS", captions)
    .replace("OPEN", `{"name": "text", "work": {"kind": "text", "authors": [], "created": "1900"}}`)
    .replace(
      "SHUT",
      `{"name": "secret", "work": {"kind": "text", "authors": []}, "credit": "secret"}`,
    )
}

const open_caption: Str = `{"name": "text", "text": "text", "layers": [OPEN]}`
const secret_caption: Str = `{"name": "eu", "text": "secret", "layers": [SHUT]}`
const open_photograph: Str = `{"name": "secret", "layers": [OPEN]}`
const secret_photograph: Str = `{"name": "secret", "layers": [SHUT]}`

// The id, the name, the size, the region and the use all have to be right at once.
fn visitor_paths(id: Str) -> List<Text> {
  [
    "/collection?region=eu&use=display",
    "/collection?region=eu&use=display&limit=1",
    "/collection?region=eu&use=display&q=secret",
    "/collection?region=eu&use=display&q=text&limit=1",
    "/collection/{id}?region=eu&use=display",
    "/collection/{id}?region=mars&use=display",
    image_url(id, "secret", 1),
    image_url(id, "secret", 2),
  ]
}

test "a visitor can't tell that a record has been drafted" {
  set_time_limit(5m)
  two_worlds.run(with_server, worlds => {
    ada = set_up_region()
    _ = worlds.secretly(
      owner: ada,
      outsiders: [anonymous()],
      () => ada.post("/records", record_of("", open_caption)),
    )
    worlds.also_get([
      "/collection?region=eu&use=display", "/collection?region=eu&use=display&q=text",
    ])
  })
}

test "a visitor can't tell that a released record has withheld parts" {
  set_time_limit(5m)
  two_worlds.run(with_server, worlds => {
    ada = set_up_region()
    id = draft(ada, record_of("", open_caption))
    expect approve(ada, id, 1).status() == 200
    approved = worlds.secretly(owner: ada, outsiders: [anonymous()], () => {
      fuller = record_of(secret_photograph, "{secret_caption}, {open_caption}")
      expect ada.put("/records/{id}", revised(1, fuller)).status() == 200
      expect upload(ada, id, 1, 1, "secret").status() == 201
      approve(ada, id, 3)
    })

    expect approved.status() == 200 and visit(id).status() == 200
    worlds.also_get(visitor_paths(id))
  })
}

test "a visitor can't tell that a record has been released, if it's wholly withheld" {
  set_time_limit(5m)
  two_worlds.run(with_server, worlds => {
    ada = set_up_region()

    // This one fills a page, whose cursor could tell that another follows.
    expect approve(ada, draft(ada, record_of("", open_caption)), 1).status() == 200
    approved = worlds.secretly(owner: ada, outsiders: [anonymous()], () => {
      id = draft(ada, record_of(secret_photograph, secret_caption))
      expect upload(ada, id, 1, 1, "secret").status() == 201
      approve(ada, id, 2)
    })

    worlds.also_get(visitor_paths(approved.text_at("id")))
  })
}

test "a visitor can't tell that a released record has an unapproved edit" {
  set_time_limit(5m)
  two_worlds.run(with_server, worlds => {
    ada = set_up_region()
    id = draft(ada, record_of(open_photograph, ""))
    expect upload(ada, id, 2, 1, "secret").status() == 201 and approve(ada, id, 2).status() == 200
    saved = worlds.secretly(owner: ada, outsiders: [anonymous()], () => {
      expect upload(ada, id, 2, 2, "secret").status() == 201
        and upload(ada, id, 1, 1, "secret").status() == 201
      edited =
        record_of(open_photograph, open_caption).replace(`"title": "text"`, `"title": "secret"`)
      ada.put("/records/{id}", revised(4, edited))
    })

    expect saved.status() == 200
    expect anonymous().get(image_url(id, "secret", 2)).bytes() == png(2, 1)
    worlds.also_get(visitor_paths(id))
  })
}
