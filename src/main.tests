// These tests run the real server. scenes.tests has their helpers.
import json
import server/access_test { Customer }
import server/request_search
import server/scenarios { TestClient, anonymous, kill, start, wait }
import server/two_worlds
import ./sample_files { chunk, exif, jpeg, png, png_of, real_jpeg, real_png, segment }
import ./samples { vase }
import ./scenes {
  approve, can_finish_download, draft, europe, hire, image_url, is_refused, lind_permission, log_in,
  poster, poster_under, release, release_with_images, release_with_large_image, revised,
  save_agreement, save_europe, set_clock, upload, visit, with_server,
}

with scenarios

// ## Images

test "a photograph has one image of each size, and each change to them is a revision" {
  with_server(() => {
    cato = hire("cato", "cataloger")
    id = draft(cato, poster)
    path = "/records/{id}/photographs/front/images"
    expect upload(anonymous(), id, 600, 800).status() == 401
    expect cato.call_with_bytes("POST", path, "GIF89a").status() == 415
    expect cato.call_with_bytes("POST", path.replace("front", "label"), png(1, 1)).status() == 404

    expect upload(cato, id, 600, 800).int_at("revision") == 2
    expect upload(cato, id, 640, 800).int_at("images.size") == 1
    expect cato.get("{path}/800").bytes() == png(640, 800)
    expect anonymous().get("{path}/800").status() == 401
    expect cato.delete("{path}/800").int_at("revision") == 4
    expect cato.get("{path}/800").status() == 404 and cato.delete("{path}/800").status() == 404

    for side in 1..=10 { expect upload(cato, id, u32(side), 1).status() == 201 }

    expect upload(cato, id, 11, 1).status() == 409 and upload(cato, id, 10, 2).status() == 201
  })
}

// The upload is refused with this code and these words, and the draft keeps the images that it had.
fn expect_refused(files: [[u8]], code: Str, words: Str) {
  with_server(() => {
    ada = log_in("ada")
    id = draft(ada, poster)
    for width in [100, 300, 800] { expect upload(ada, id, u32(width), 1).status() == 201 }

    before = ada.get("/records/{id}").body
    for file in files {
      refusal = ada.call_with_bytes("POST", "/records/{id}/photographs/front/images", file)
      expect is_refused(refusal, 415, code)
      expect refusal.text_at("message").contains(words)
      expect ada.get("/records/{id}").body == before
    }
  })
}

fn with_thumbnail(side: u16, thumbnail_side: u16) -> List<u8> {
  jpeg(side, 8, exif(jpeg(thumbnail_side, 8)))
}

fn without_last(file: [u8], count: Int) -> [u8] { file[..file.size - count] }

test "a file that goes on after its picture is refused" {
  expect_refused(
    [png(800, 600) + png(3000, 2000), concat([real_jpeg, real_jpeg]), concat([real_jpeg, [0]])],
    "trailing_bytes",
    "after its picture's end",
  )
}

test "a file that's cut short is refused, even if its thumbnail is whole" {
  expect_refused(
    [
      real_png[..24],
      without_last(real_png, 1),
      without_last(real_jpeg, 2),
      without_last(with_thumbnail(300, 160), 2),
      without_last(with_thumbnail(300, 300), 2),
    ],
    "cut_short",
    "stops before its picture's end",
  )
}

test "a file whose thumbnail is larger than its picture is refused" {
  expect_refused([with_thumbnail(100, 300)], "large_thumbnail", "thumbnail")
}

test "a larger thumbnail is refused even with stray bytes after its first segment" {
  strays: List<List<u8>> = [[], [0], [0xff, 0xd0], [0xff, 1]]
  thumbnails = strays.map(stray => jpeg(2000, 1500, segment(0xe0, "JFIF") + stray))
  files = thumbnails.map(thumbnail => jpeg(800, 600, exif(thumbnail)))
  expect_refused(files.map(file => file[..]), "large_thumbnail", "thumbnail")
}

test "a PNG with two pictures, or with none, is refused" {
  two_pictures = concat([without_last(png(800, 600), 12), png(3000, 2000)[8..]])
  expect_refused([two_pictures, png_of(800, 600, [])], "bad_type", "a PNG")
}

test "an 800-pixel file may have a small thumbnail, or its picture data in several chunks" {
  pieces = [chunk("tEXt", "A note"), chunk("IDAT", "pi"), chunk("IDAT", "xe"), chunk("IDAT", "ls")]
  file = each(jpeg(800, 600, exif(jpeg(160, 120))), png_of(800, 600, pieces.join([])))
  with_server(() => {
    (id, ada) = (release(poster), log_in("ada"))
    path = "/records/{id}/photographs/front/images"
    expect ada.call_with_bytes("POST", path, file).status() == 201
    expect approve(ada, id, 2).status() == 200
    expect anonymous().get(image_url(id, "front", 800)).bytes() == file
  })
}

test "a file that's whole is listed at its own size, and sent byte for byte" {
  with_server(() => {
    (id, ada) = (release(poster), log_in("ada"))
    files: List<List<u8>> = [
      real_png,
      real_jpeg,
      with_thumbnail(300, 160),
      with_thumbnail(300, 300),
    ]
    for file in files {
      saved = ada.call_with_bytes("POST", "/records/{id}/photographs/front/images", file)
      expect saved.status() == 201
      expect approve(ada, id, saved.int_at("revision")).status() == 200
      expect visit(id).int_at("photographs.0.images.0.width") == 300
      expect anonymous().get(image_url(id, "front", 300)).bytes() == file
    }
  })
}

test "images stay through an edit, and go with their photograph" {
  with_server(() => {
    cato = hire("cato", "cataloger")
    id = draft(cato, poster)
    expect upload(cato, id, 600, 800).status() == 201
    expect cato.put("/records/{id}", revised(2, poster)).int_at("images.size") == 1
    expect cato.put("/records/{id}", revised(3, poster.replace("front", "back")))
        .int_at("images.size")
      == 0
  })
}

test "a visitor gets approved images up to the permitted size, and no others" {
  with_server(() => {
    id = release_with_images()
    expect visit(id).int_at("photographs.0.images.size") == 1
    url = visit(id).text_at("photographs.0.images.0.url")
    expect anonymous().get(url).header("content-type") == "image/png"
    for (allowed, refused) in [("/800?", "/801?"), ("/800?", "/802?"), ("display", "education")] {
      expect anonymous().get(url.replace(allowed, refused)).status() == 404
    }

    ada = log_in("ada")
    expect upload(ada, id, 700, 800).status() == 201
    expect anonymous().get(url).bytes() == png(600, 800)
    expect ada.delete("/records/{id}/release").status() == 204
    expect anonymous().get(url).status() == 404
  })
}

test "a released image is kept after the draft has dropped it" {
  with_server(() => {
    id = release_with_images()
    expect log_in("ada").delete("/records/{id}/photographs/front/images/800").status() == 200
    wait(48h)
    kill()
    start([])
    wait(1h)
    expect anonymous().get(image_url(id, "front", 800)).bytes() == png(600, 800)
  })
}

// Each photograph has images of 400 and 900 pixels, whose heights say which one they're of.
fn release_vase() -> Text {
  (id, ada) = (release(json.encode(vase())), log_in("ada"))
  for index, name in ["base", "front", "back"] {
    for width in [400, 900] {
      expect upload(ada, id, u32(width), u32(index + 1), name).status() == 201
    }
  }

  expect approve(ada, id, 7).status() == 200
  id
}

test "a download is the photograph and size that were asked for, under that photograph's rights" {
  with_server(() => {
    id = release_vase()
    expect anonymous().get(image_url(id, "front", 400)).bytes() == png(400, 2)
    expect anonymous().get(image_url(id, "front", 900)).bytes() == png(900, 2)
    expect anonymous().get(image_url(id, "back", 400)).bytes() == png(400, 3)
    for (name, pixels) in [
      ("back", 900),
      ("base", 400),
      ("front", 500),
      ("front", 2),
      ("essay", 400),
    ] {
      expect anonymous().get(image_url(id, name, pixels)).status() == 404
    }
  })
}

test "each photograph links to its own permitted images, and the reply has nothing more" {
  with_server(() => {
    id = release_vase()
    expected = `
      {"id": "ID", "title": "A vase", "photographs": [
        {"name": "front", "size": "any_size", "images": [
          {"width": 400, "height": 2, "url": "FRONT_400"},
          {"width": 900, "height": 2, "url": "FRONT_900"}]},
        {"name": "back", "size": {"up_to": 400}, "images": [
          {"width": 400, "height": 3, "url": "BACK_400"}]}],
       "captions": [], "credits": []}
      `
      .replace("ID", id)
      .replace("FRONT_400", image_url(id, "front", 400))
      .replace("FRONT_900", image_url(id, "front", 900))
      .replace("BACK_400", image_url(id, "back", 400))
    listed = anonymous().get("/collection?region=eu&use=display").json_at("records.0")
    for sent in [visit(id).body, listed] {
      expect json.decode<json.Tree>(sent) == json.decode<json.Tree>(expected)
    }
  })
}

test "an image's link stops working when its permission expires, even for a cached copy" {
  with_server(() => {
    url = visit(release_with_images()).text_at("photographs.0.images.0.url")
    set_clock("2029-06-30T23:59:59Z")
    sent = anonymous().get(url)
    expect sent.header("cache-control").contains("no-cache")
    set_clock("2029-07-01T00:00:00Z")
    expect anonymous().with_header("if-none-match", sent.header("etag")).get(url).status() == 404
  })
}

test "a download that's under way is cut off when its permission expires" {
  with_server(() => {
    id = release_with_large_image()
    set_clock("2029-06-30T23:59:50Z")
    expect can_finish_download(id, () => {})
    expect not can_finish_download(id, () => wait(8s))
  })
}

table StaffAction      | keeps_access: Bool {
  edit_draft           | true
  approve_new_title    | true
  shorten_periods      | true
  approve_smaller_size | false
  approve_another_file | false
  withdraw             | false
  remove_region        | false
}

fn StaffAction.carry_out(self, id: Str) {
  (ada, path) = (log_in("ada"), "/records/{id}")
  done = match self {
    :edit_draft | :approve_smaller_size => ada.put(path, revised(2, poster.replace("800", "799")))
    :approve_new_title => ada.put(path, revised(2, poster.replace("by Rail", "by Bus")))
    :approve_another_file => upload(ada, id, 600, 800)
    :shorten_periods => save_europe(ada, europe.replace("70", "50"))
    :withdraw => ada.delete("{path}/release")
    :remove_region => ada.delete("/regions/eu")
  }

  expect done.status() < 300
  if self is :approve_new_title | :approve_smaller_size | :approve_another_file {
    expect approve(ada, id, 3).status() == 200
  }
}

test "whatever the staff do, a download that's under way lasts just while its file is permitted" {
  action = each(StaffAction.all)
  with_server(() => {
    id = release_with_large_image()
    expect can_finish_download(id, () => action.carry_out(id)) == action.keeps_access
  })
}

// ## The whole server

test "whatever fails, what was acknowledged is kept, and a retry doesn't draft a record twice" {
  set_time_limit(5m)
  with_server(() => {
    (id, ada) = (release(poster), log_in("ada"))
    keyed = ada.with_header("idempotency-key", "second-poster")
    (uploaded, withdrawn, _) = simulate(() => {
      (
        upload(ada, id, 600, 800),
        ada.delete("/records/{id}/release"),
        keyed.post("/records", poster),
      )
    })

    if uploaded.end is :status(201) {
      expect ada.get("/records/{id}/photographs/front/images/800").bytes() == png(600, 800)
    }

    if withdrawn.end is :status(204) { expect visit(id).status() == 404 }
    expect keyed.post("/records", poster).status() == 201
    expect ada.get("/records").int_at("records.size") == 2
  })
}

// All of the staff share one catalog, so these two tests are about roles and visitors.
fn set_up_staff(name: Str) -> Customer {
  (ada, officer, cataloger) = (log_in("ada"), hire("{name}-o", "officer"), hire(name, "cataloger"))
  expect save_europe(officer).status() == 200

  // The search takes four times as long if it has to find out how to make these routes save.
  expect save_agreement(officer, name, 0, [lind_permission]).status() == 200
  expect cataloger.put("/agreements/{name}/suspension", "").status() == 200
  expect officer.delete("/agreements/{name}/suspension").status() == 200
  for code in ["{name}-spare", "{name}-gone"] {
    expect save_agreement(officer, code, 0, []).status() == 200
  }

  expect officer.delete("/agreements/{name}-gone").status() == 204

  password = "\{\"old_password\": \"{name}-p password\", \"new_password\": \"another password\"}"
  expect hire("{name}-p", "cataloger").put("/me/password", password).status() == 200
  id = draft(cataloger, poster)
  expect cataloger.put("/records/{id}", revised(1, json.encode(poster_under(name)))).status() == 200
  expect upload(cataloger, id, 600, 800).status() == 201
  expect approve(officer, id, 3).status() == 200
  expect anonymous().get(visit(id).text_at("photographs.0.images.0.url")).status() == 200
  expect cataloger.get("/records/{id}/photographs/front/images/800").status() == 200
  expect cataloger.get("/records/{id}/preview?region=eu&use=display").status() == 200
  _ = draft(cataloger, poster.replace("See the Coast by Rail", "{name}'s unreleased poster"))
  Customer {
    people: [ada, officer, cataloger],
    refused: [
      (cataloger, "PUT DELETE /regions/*"),
      (cataloger, "PUT DELETE /agreements/:code"),
      (cataloger, "DELETE /agreements/:code/suspension"),
      (cataloger, "PUT /records/:id/release"),
      (cataloger, "/staff/*"),
      (officer, "/staff/*"),
    ],
  }
}

test "each route refuses the callers that it should" {
  set_time_limit(5m)
  access_test.run(with_server, set_up_staff, [:shared("/*")])
}

test "no sequence of requests breaks a rule" (seed: request_search.Seed) {
  set_time_limit(5m)
  request_search.run(with_server, seed, set_up_staff)
}

// ## Secrets
// These try every word of the scene in every input of every route, so the scenes reuse a few words
// as names. With many more, the log of a failed run is too large for stet to report.

// Anonymous text is free there a year after it's written.
fn set_up_region() -> TestClient {
  ada = log_in("ada")
  region = `{"name": "eu", "periods": [{"kind": "text", "years": 1, "after": "creation", "anonymous": true}]}`
  expect ada.put("/regions/eu", region).status() == 200
  ada
}

// Fills in the layers OPEN, which is free, and SHUT, which is protected and has a credit.
fn record_of(photographs: Str, captions: Str) -> Text {
  `{"title": "text", "object": [], "photographs": [PHOTOGRAPHS], "captions": [CAPTIONS]}`
    .replace("PHOTOGRAPHS", photographs)
    .replace("CAPTIONS", captions)
    .replace("OPEN", `{"name": "text", "work": {"kind": "text", "authors": [], "created": "1900"}}`)
    .replace(
      "SHUT",
      `{"name": "secret", "work": {"kind": "text", "authors": []}, "credit": "secret"}`,
    )
}

const open_caption: Str = `{"name": "text", "text": "text", "layers": [OPEN]}`
const secret_caption: Str = `{"name": "eu", "text": "secret", "layers": [SHUT]}`
const open_photograph: Str = `{"name": "secret", "layers": [OPEN]}`
const secret_photograph: Str = `{"name": "secret", "layers": [SHUT]}`

// The id, the name, the size, the region and the use all have to be right at once.
fn visitor_paths(id: Str) -> List<Text> {
  [
    "/collection?region=eu&use=display",
    "/collection?region=eu&use=display&limit=1",
    "/collection?region=eu&use=display&q=secret",
    "/collection?region=eu&use=display&q=text&limit=1",
    "/collection/{id}?region=eu&use=display",
    "/collection/{id}?region=mars&use=display",
    image_url(id, "secret", 1),
    image_url(id, "secret", 2),
  ]
}

test "a visitor can't tell that a record has been drafted" {
  set_time_limit(5m)
  two_worlds.run(with_server, worlds => {
    ada = set_up_region()
    _ = worlds.secretly(
      owner: ada,
      outsiders: [anonymous()],
      () => ada.post("/records", record_of("", open_caption)),
    )
    worlds.also_get([
      "/collection?region=eu&use=display", "/collection?region=eu&use=display&q=text",
    ])
  })
}

test "a visitor can't tell that a released record has withheld parts" {
  set_time_limit(5m)
  two_worlds.run(with_server, worlds => {
    ada = set_up_region()
    id = draft(ada, record_of("", open_caption))
    expect approve(ada, id, 1).status() == 200
    approved = worlds.secretly(owner: ada, outsiders: [anonymous()], () => {
      fuller = record_of(secret_photograph, "{secret_caption}, {open_caption}")
      expect ada.put("/records/{id}", revised(1, fuller)).status() == 200
      expect upload(ada, id, 1, 1, "secret").status() == 201
      approve(ada, id, 3)
    })

    expect approved.status() == 200 and visit(id).status() == 200
    worlds.also_get(visitor_paths(id))
  })
}

test "a visitor can't tell that a record has been released, if it's wholly withheld" {
  set_time_limit(5m)
  two_worlds.run(with_server, worlds => {
    ada = set_up_region()

    // This one fills a page, whose cursor could tell that another follows.
    expect approve(ada, draft(ada, record_of("", open_caption)), 1).status() == 200
    approved = worlds.secretly(owner: ada, outsiders: [anonymous()], () => {
      id = draft(ada, record_of(secret_photograph, secret_caption))
      expect upload(ada, id, 1, 1, "secret").status() == 201
      approve(ada, id, 2)
    })

    worlds.also_get(visitor_paths(approved.text_at("id")))
  })
}

test "a visitor can't tell that a released record has an unapproved edit" {
  set_time_limit(5m)
  two_worlds.run(with_server, worlds => {
    ada = set_up_region()
    id = draft(ada, record_of(open_photograph, ""))
    expect upload(ada, id, 2, 1, "secret").status() == 201 and approve(ada, id, 2).status() == 200
    saved = worlds.secretly(owner: ada, outsiders: [anonymous()], () => {
      expect upload(ada, id, 2, 2, "secret").status() == 201
        and upload(ada, id, 1, 1, "secret").status() == 201
      edited =
        record_of(open_photograph, open_caption).replace(`"title": "text"`, `"title": "secret"`)
      ada.put("/records/{id}", revised(4, edited))
    })

    expect saved.status() == 200
    expect anonymous().get(image_url(id, "secret", 2)).bytes() == png(2, 1)
    worlds.also_get(visitor_paths(id))
  })
}
