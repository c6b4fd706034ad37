import json
import server/scenarios { TestClient, anonymous, kill, start, wait }
import ./protection { Author, Work }
import ./record { Photograph, Record }
import ./rights { Layer }
import ./sample_files { chunk, png }
import ./samples { vase }
import ./scenes {
  approve, can_finish_download, draft, europe, hire, image_url, is_refused, log_in, poster, release,
  release_with_images, release_with_large_image, revised, save_europe, set_clock, visit,
  with_server, with_server_in_january,
}

with scenarios

test "a photograph has one image of each size, and each change to them is a revision" {
  with_server(() => {
    cato = hire("cato", "cataloger")
    id = draft(cato, poster)
    path = "/records/{id}/photographs/front/images"
    expect scenes.upload(anonymous(), id, 600, 800).status() == 401
    expect cato.call_with_bytes("POST", path, "GIF89a").status() == 415
    expect cato.call_with_bytes("POST", path.replace("front", "label"), png(1, 1)).status() == 404

    expect scenes.upload(cato, id, 600, 800).int_at("revision") == 2
    expect scenes.upload(cato, id, 640, 800).int_at("images.size") == 1
    expect cato.get("{path}/800").bytes() == png(640, 800)
    expect anonymous().get("{path}/800").status() == 401
    expect cato.delete("{path}/800").int_at("revision") == 4
    expect cato.get("{path}/800").status() == 404 and cato.delete("{path}/800").status() == 404

    for side in 1..=10 { expect scenes.upload(cato, id, u32(side), 1).status() == 201 }

    expect scenes.upload(cato, id, 11, 1).status() == 409
      and scenes.upload(cato, id, 10, 2).status() == 201
  })
}

// ## Through an edit

test "images stay through an edit, and go with their photograph" {
  with_server(() => {
    cato = hire("cato", "cataloger")
    id = draft(cato, poster)
    expect scenes.upload(cato, id, 600, 800).status() == 201
    expect cato.put("/records/{id}", revised(2, poster)).int_at("images.size") == 1
    expect cato.put("/records/{id}", revised(3, poster.replace("front", "back")))
        .int_at("images.size")
      == 0
  })
}

// Nobody has permitted the stranger's photograph. The others differ only in their credit.
type Shot = strangers | museums | recredited

fn photograph(name: Code, shot: Shot) -> Photograph {
  front = json.decode<Record>(poster).photographs[0].layers[0]
  layer = match shot {
    :strangers => Layer {
      name: "A stranger's photograph",
      work: Work { kind: :photograph, authors: [Author { name: "Kim Berg" }] },
    }
    :museums => front
    :recredited => Layer { ..front, credit: "Town Museum" }
  }

  Photograph { name, layers: [layer] }
}

fn poster_with(shots: [(Code, Shot)]) -> Record {
  photographs = shots.map(((name, shot)) => photograph(name, shot))
  Record { ..json.decode<Record>(poster), photographs }
}

fn file_of(name: Str) -> List<u8> { png(800, 600, chunk("tEXt", name)) }

data Draft { id: Text, staff: TestClient }

// Each scene starts on 2027-01-08. The stranger's p1 and the museum's p2 have an image each, and
// are released at revision 3.
fn with_draft(scene: fn(Draft)) {
  with_server_in_january(() => {
    ada = log_in("ada")
    expect ada.put("/regions/eu", europe).status() == 200
    id = draft(ada, json.encode(poster_with([("p1", :strangers), ("p2", :museums)])))
    for name in ["p1", "p2"] {
      path = "/records/{id}/photographs/{name}/images"
      expect ada.call_with_bytes("POST", path, file_of(name)).status() == 201
    }

    expect approve(ada, id, 3).status() == 200
    expect anonymous().get(image_url(id, "p1", 800)).status() == 404
    expect anonymous().get(image_url(id, "p2", 800)).bytes() == file_of("p2")
    scene(Draft { id, staff: ada })
  })
}

fn Draft.read(self) -> scenarios.Reply { @staff.get("/records/{@id}") }

fn Draft.save(self, record: Record) -> scenarios.Reply {
  @staff.put("/records/{@id}", revised(@read().int_at("revision"), json.encode(record)))
}

// Each of these photographs has the file that was uploaded under its name, and no other has any.
fn Draft.expect_images(self, names: [Str]) {
  expect @read().int_at("images.size") == names.size
  for name in names {
    expect @staff.get("/records/{@id}/photographs/{name}/images/800").bytes() == file_of(name)
  }
}

fn Draft.expect_ambiguous(self, record: Record, name: Str) {
  before = @read().body
  refusal = @save(record)
  expect is_refused(refusal, 409, "ambiguous_edit")
  message = refusal.text_at("message")
  expect message.contains(name) and message.contains("separate edits")
  expect @read().body == before
}

test "a photograph takes a removed one's name in two edits, which leave it no images" {
  with_draft(r => {
    r.expect_ambiguous(poster_with([("p1", :museums)]), "p1")
    expect r.read().int_at("revision") == 3
    r.expect_images(["p1", "p2"])

    expect r.save(poster_with([("p2", :museums)])).status() == 200
    r.expect_images(["p2"])
    expect r.save(poster_with([("p1", :museums)])).status() == 200
    r.expect_images([])

    expect approve(r.staff, r.id, 5).status() == 200
    expect visit(r.id).text_at("photographs.0.name") == "p1"
    expect visit(r.id).int_at("photographs.0.images.size") == 0
    for name in ["p1", "p2"] {
      expect anonymous().get(image_url(r.id, name, 800)).status() == 404
    }
  })
}

test "an edit can't change both the list of names and the layers under one that has images" {
  with_draft(r => {
    r.expect_ambiguous(poster_with([("p2", :strangers), ("p1", :museums)]), "p1")
    r.expect_ambiguous(poster_with([("old", :strangers), ("p1", :museums)]), "p1")
    r.expect_ambiguous(poster_with([("old", :strangers), ("p2", :museums), ("p1", :museums)]), "p1")
    r.expect_ambiguous(
      poster_with([("p1", :strangers), ("p2", :recredited), ("p3", :museums)]),
      "p2",
    )
  })
}

test "an edit is refused for its revision, then for its agreements, and then as ambiguous" {
  with_server_in_january(() => {
    ada = log_in("ada")
    id = draft(ada, json.encode(poster_with([("p1", :museums), ("p2", :museums)])))
    for name in ["p2", "p1"] {
      expect scenes.upload(ada, id, 800, 600, name).status() == 201
    }

    ambiguous = poster_with([("p1", :recredited), ("p2", :recredited), ("p3", :museums)])
    var unknown = copy ambiguous
    unknown.object[1].agreements = ["nobody"]
    path = "/records/{id}"
    expect is_refused(ada.put(path, revised(2, json.encode(unknown))), 409, "stale_revision")
    expect is_refused(ada.put(path, revised(3, json.encode(unknown))), 400, "unknown_agreement")
    refusal = ada.put(path, revised(3, json.encode(ambiguous)))
    expect is_refused(refusal, 409, "ambiguous_edit") and refusal.text_at("message").contains("p2")
    expect ada.get(path).int_at("revision") == 3
  })
}

test "a refusal names the photograph as it was typed" {
  name: Code = each("-", "7", "a-".repeat(20))
  with_draft(r => {
    expect r.save(poster_with([(name, :strangers)])).status() == 200
    expect scenes.upload(r.staff, r.id, 800, 600, name).status() == 201
    r.expect_ambiguous(poster_with([(name, :museums), ("p1", :museums)]), " {name} ")
  })
}

test "a correction to the layers keeps the images, and so does a new order" {
  corrected = poster_with([("p1", :museums), ("p2", :museums)])
  reordered = poster_with([("p2", :museums), ("p1", :strangers)])
  record = each(corrected, reordered)
  with_draft(r => {
    expect r.save(record).status() == 200
    r.expect_images(["p1", "p2"])
  })
}

test "an edit that adds a photograph may change all but the layers of those with images" {
  with_draft(r => {
    var record = poster_with([("p1", :strangers), ("p2", :museums), ("p3", :strangers)])
    record.title = "See the Coast by Bus"
    record.captions[0].text = "A bus poster."
    record.object[1].permissions[0].size = :up_to(900)
    expect r.save(record).status() == 200
    r.expect_images(["p1", "p2"])

    record.photographs[2] = photograph("p3", :museums)
    record.photographs.push(photograph("p4", :strangers))
    expect r.save(record).status() == 200
    r.expect_images(["p1", "p2"])
  })
}

// ## Generated edits

type Name = p1 | p2 | p3
type Shots = List<(Name, Shot)> where it.size <= 4
type Edits = List<Shots> where it.size <= 4

// This knows whose each file is from how it made the records, and not from their layers.
test "whatever the edits, an image changes hands only in a correction" (edits: Edits) {
  with_draft(r => {
    var names: List<Code> = ["p1", "p2"]
    var files: List<(Code, Shot)> = [("p1", :strangers), ("p2", :museums)]
    for drawn in edits {
      var shots = List<(Code, Shot)>()
      for (name, shot) in drawn {
        if not shots.any(earlier => earlier.0 == name.name) { shots.push((name.name, shot)) }
      }

      listed = shots.map(shot => shot.0)
      after = shots.filter(shot => files.any(file => file.0 == shot.0))
      is_allowed = listed == names or after.all(file => files.has(file))
      expect r.save(poster_with(shots)).status() == if is_allowed { 200 } else { 409 }
      if is_allowed {
        names = listed
        files = after
      }

      r.expect_images(files.map(file => file.0))
    }
  })
}

// ## Visitors' downloads

test "a visitor gets approved images up to the permitted size, and no others" {
  with_server(() => {
    id = release_with_images()
    expect visit(id).int_at("photographs.0.images.size") == 1
    url = visit(id).text_at("photographs.0.images.0.url")
    expect anonymous().get(url).header("content-type") == "image/png"
    for (allowed, refused) in [("/800?", "/801?"), ("/800?", "/802?"), ("display", "education")] {
      expect anonymous().get(url.replace(allowed, refused)).status() == 404
    }

    ada = log_in("ada")
    expect scenes.upload(ada, id, 700, 800).status() == 201
    expect anonymous().get(url).bytes() == png(600, 800)
    expect ada.delete("/records/{id}/release").status() == 204
    expect anonymous().get(url).status() == 404
  })
}

test "a photograph is listed and credited even if none of its images is small enough" {
  with_server_in_january(() => {
    (id, ada) = (release(poster), log_in("ada"))
    expect scenes.upload(ada, id, 2_000, 1_500).status() == 201
    expect approve(ada, id, 2).status() == 200
    expect visit(id).json_at("photographs") == `[{"name":"front","size":{"up_to":800},"images":[]}]`
    expect visit(id).json_at("credits")
      == `["City Museum","Design: Coast Railway","Courtesy of the Lind Estate"]`
  })
}

test "a released image is kept after the draft has dropped it" {
  with_server(() => {
    id = release_with_images()
    expect log_in("ada").delete("/records/{id}/photographs/front/images/800").status() == 200
    wait(48h)
    kill()
    start([])
    wait(1h)
    expect anonymous().get(image_url(id, "front", 800)).bytes() == png(600, 800)
  })
}

// Each photograph has images of 400 and 900 pixels, whose heights say which one they're of.
fn release_vase() -> Text {
  (id, ada) = (release(json.encode(vase())), log_in("ada"))
  for index, name in ["base", "front", "back"] {
    for width in [400, 900] {
      expect scenes.upload(ada, id, u32(width), u32(index + 1), name).status() == 201
    }
  }

  expect approve(ada, id, 7).status() == 200
  id
}

test "a download is the photograph and size that were asked for, under that photograph's rights" {
  with_server(() => {
    id = release_vase()
    expect anonymous().get(image_url(id, "front", 400)).bytes() == png(400, 2)
    expect anonymous().get(image_url(id, "front", 900)).bytes() == png(900, 2)
    expect anonymous().get(image_url(id, "back", 400)).bytes() == png(400, 3)
    for (name, pixels) in [
      ("back", 900),
      ("base", 400),
      ("front", 500),
      ("front", 2),
      ("essay", 400),
    ] {
      expect anonymous().get(image_url(id, name, pixels)).status() == 404
    }
  })
}

test "each photograph links to its own permitted images, and the reply has nothing more" {
  with_server(() => {
    id = release_vase()
    expected = `
      {"id": "ID", "title": "A vase", "photographs": [
        {"name": "front", "size": "any_size", "images": [
          {"width": 400, "height": 2, "url": "FRONT_400"},
          {"width": 900, "height": 2, "url": "FRONT_900"}]},
        {"name": "back", "size": {"up_to": 400}, "images": [
          {"width": 400, "height": 3, "url": "BACK_400"}]}],
       "captions": [], "credits": []}
      `
      .replace("ID", id)
      .replace("FRONT_400", image_url(id, "front", 400))
      .replace("FRONT_900", image_url(id, "front", 900))
      .replace("BACK_400", image_url(id, "back", 400))
    listed = anonymous().get("/collection?region=eu&use=display").json_at("records.0")
    for sent in [visit(id).body, listed] {
      expect json.decode<json.Tree>(sent) == json.decode<json.Tree>(expected)
    }
  })
}

test "an image's link stops working when its permission expires, even for a cached copy" {
  with_server(() => {
    url = visit(release_with_images()).text_at("photographs.0.images.0.url")
    set_clock("2029-06-30T23:59:59Z")
    sent = anonymous().get(url)
    expect sent.header("cache-control").contains("no-cache")
    set_clock("2029-07-01T00:00:00Z")
    expect anonymous().with_header("if-none-match", sent.header("etag")).get(url).status() == 404
  })
}

test "a download that's under way is cut off when its permission expires" {
  with_server(() => {
    id = release_with_large_image()
    set_clock("2029-06-30T23:59:50Z")
    expect can_finish_download(id, () => {})
    expect not can_finish_download(id, () => wait(8s))
  })
}

table StaffAction      | keeps_access: Bool {
  edit_draft           | true
  approve_new_title    | true
  shorten_periods      | true
  approve_smaller_size | false
  approve_another_file | false
  withdraw             | false
  remove_region        | false
}

fn StaffAction.carry_out(self, id: Str) {
  (ada, path) = (log_in("ada"), "/records/{id}")
  done = match self {
    :edit_draft | :approve_smaller_size => ada.put(path, revised(2, poster.replace("800", "799")))
    :approve_new_title => ada.put(path, revised(2, poster.replace("by Rail", "by Bus")))
    :approve_another_file => scenes.upload(ada, id, 600, 800)
    :shorten_periods => save_europe(ada, europe.replace("70", "50"))
    :withdraw => ada.delete("{path}/release")
    :remove_region => ada.delete("/regions/eu")
  }

  expect done.status() < 300
  if self is :approve_new_title | :approve_smaller_size | :approve_another_file {
    expect approve(ada, id, 3).status() == 200
  }
}

test "whatever the staff do, a download that's under way lasts just while its file is permitted" {
  action = each(StaffAction.all)
  with_server(() => {
    id = release_with_large_image()
    expect can_finish_download(id, () => action.carry_out(id)) == action.keeps_access
  })
}
