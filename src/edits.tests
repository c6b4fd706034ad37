// These tests run the real server, and follow a record's images through its edits.
import json
import server/scenarios { Reply, TestClient, anonymous }
import ./names { Code }
import ./protection { Author, Work }
import ./record { Photograph, Record }
import ./rights { Layer }
import ./sample_files { chunk, png }
import ./scenes {
  approve, draft, europe, image_url, is_refused, log_in, poster, revised, upload, visit,
  with_server_in_january,
}

with scenarios

// Nobody has permitted the stranger's photograph. The others differ only in their credit.
type Shot = strangers | museums | recredited

fn photograph(name: Code, shot: Shot) -> Photograph {
  front = json.decode<Record>(poster).photographs[0].layers[0]
  layer = match shot {
    :strangers => Layer {
      name: "A stranger's photograph",
      work: Work { kind: :photograph, authors: [Author { name: "Kim Berg" }] },
    }
    :museums => front
    :recredited => Layer { ..front, credit: "Town Museum" }
  }

  Photograph { name, layers: [layer] }
}

fn poster_with(shots: [(Code, Shot)]) -> Record {
  photographs = shots.map(((name, shot)) => photograph(name, shot))
  Record { ..json.decode<Record>(poster), photographs }
}

fn file_of(name: Str) -> List<u8> { png(800, 600, chunk("tEXt", name)) }

data Draft { id: Text, staff: TestClient }

// Each scene starts on 2027-01-08. The stranger's p1 and the museum's p2 have an image each, and
// are released at revision 3.
fn with_draft(scene: fn(Draft)) {
  with_server_in_january(() => {
    ada = log_in("ada")
    expect ada.put("/regions/eu", europe).status() == 200
    id = draft(ada, json.encode(poster_with([("p1", :strangers), ("p2", :museums)])))
    for name in ["p1", "p2"] {
      path = "/records/{id}/photographs/{name}/images"
      expect ada.call_with_bytes("POST", path, file_of(name)).status() == 201
    }

    expect approve(ada, id, 3).status() == 200
    expect anonymous().get(image_url(id, "p1", 800)).status() == 404
    expect anonymous().get(image_url(id, "p2", 800)).bytes() == file_of("p2")
    scene(Draft { id, staff: ada })
  })
}

fn Draft.read(self) -> Reply { @staff.get("/records/{@id}") }

fn Draft.save(self, record: Record) -> Reply {
  @staff.put("/records/{@id}", revised(@read().int_at("revision"), json.encode(record)))
}

// Each of these photographs has the file that was uploaded under its name, and no other has any.
fn Draft.expect_images(self, names: [Str]) {
  expect @read().int_at("images.size") == names.size
  for name in names {
    expect @staff.get("/records/{@id}/photographs/{name}/images/800").bytes() == file_of(name)
  }
}

fn Draft.expect_ambiguous(self, record: Record, name: Str) {
  before = @read().body
  refusal = @save(record)
  expect is_refused(refusal, 409, "ambiguous_edit")
  message = refusal.text_at("message")
  expect message.contains(name) and message.contains("separate edits")
  expect @read().body == before
}

test "a photograph takes a removed one's name in two edits, which leave it no images" {
  with_draft(r => {
    r.expect_ambiguous(poster_with([("p1", :museums)]), "p1")
    expect r.read().int_at("revision") == 3
    r.expect_images(["p1", "p2"])

    expect r.save(poster_with([("p2", :museums)])).status() == 200
    r.expect_images(["p2"])
    expect r.save(poster_with([("p1", :museums)])).status() == 200
    r.expect_images([])

    expect approve(r.staff, r.id, 5).status() == 200
    expect visit(r.id).text_at("photographs.0.name") == "p1"
    expect visit(r.id).int_at("photographs.0.images.size") == 0
    for name in ["p1", "p2"] {
      expect anonymous().get(image_url(r.id, name, 800)).status() == 404
    }
  })
}

test "an edit can't change both the list of names and the layers under one that has images" {
  with_draft(r => {
    r.expect_ambiguous(poster_with([("p2", :strangers), ("p1", :museums)]), "p1")
    r.expect_ambiguous(poster_with([("old", :strangers), ("p1", :museums)]), "p1")
    r.expect_ambiguous(poster_with([("old", :strangers), ("p2", :museums), ("p1", :museums)]), "p1")
    r.expect_ambiguous(
      poster_with([("p1", :strangers), ("p2", :recredited), ("p3", :museums)]),
      "p2",
    )
  })
}

test "a refusal names the photograph as it was typed" {
  name: Code = each("-", "7", "a-".repeat(20))
  with_draft(r => {
    expect r.save(poster_with([(name, :strangers)])).status() == 200
    expect upload(r.staff, r.id, 800, 600, name).status() == 201
    r.expect_ambiguous(poster_with([(name, :museums), ("p1", :museums)]), " {name} ")
  })
}

test "a correction to the layers keeps the images, and so does a new order" {
  corrected = poster_with([("p1", :museums), ("p2", :museums)])
  reordered = poster_with([("p2", :museums), ("p1", :strangers)])
  record = each(corrected, reordered)
  with_draft(r => {
    expect r.save(record).status() == 200
    r.expect_images(["p1", "p2"])
  })
}

test "an edit that adds a photograph may change all but the layers of those with images" {
  with_draft(r => {
    var record = poster_with([("p1", :strangers), ("p2", :museums), ("p3", :strangers)])
    record.title = "See the Coast by Bus"
    record.captions[0].text = "A bus poster."
    record.object[1].permissions[0].size = :up_to(900)
    expect r.save(record).status() == 200
    r.expect_images(["p1", "p2"])

    record.photographs[2] = photograph("p3", :museums)
    record.photographs.push(photograph("p4", :strangers))
    expect r.save(record).status() == 200
    r.expect_images(["p1", "p2"])
  })
}

// ## Generated edits

type Name = p1 | p2 | p3
type Shots = List<(Name, Shot)> where it.size <= 4
type Edits = List<Shots> where it.size <= 4

// This knows whose each file is from how it made the records, and not from their layers.
test "whatever the edits, an image changes hands only in a correction" (edits: Edits) {
  with_draft(r => {
    var names: List<Code> = ["p1", "p2"]
    var files: List<(Code, Shot)> = [("p1", :strangers), ("p2", :museums)]
    for drawn in edits {
      var shots = List<(Code, Shot)>()
      for (name, shot) in drawn {
        if not shots.any(earlier => earlier.0 == name.name) { shots.push((name.name, shot)) }
      }

      listed = shots.map(shot => shot.0)
      after = shots.filter(shot => files.any(file => file.0 == shot.0))
      is_allowed = listed == names or after.all(file => files.has(file))
      expect r.save(poster_with(shots)).status() == if is_allowed { 200 } else { 409 }
      if is_allowed {
        names = listed
        files = after
      }

      r.expect_images(files.map(file => file.0))
    }
  })
}
