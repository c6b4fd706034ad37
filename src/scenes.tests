// Helpers for the tests that run the real server on a simulated network, disk and clock.
import error
import json
import net
import time
import server/scenarios { Reply, TestClient, anonymous, as_user, move_clock, wait }
import ./main
import ./record { Record }
import ./sample_files { chunk, png }

// The scene starts on 2027-03-01, just after 09:00 UTC, and the only account is the admin's, ada.
pub fn with_server(scene: fn()) {
  scenarios.run(main.main, settings: ["ADMIN_NAME=ada", "ADMIN_PASSWORD=ada password"], scene)
}

// The same on 2027-01-08, which is the day that the owner's examples were written for.
pub fn with_server_in_january(scene: fn()) {
  with_server(() => {
    set_clock("2027-01-08T12:00:00Z")
    scene()
  })
}

pub fn is_refused(reply: Reply, status: Int, code: Str) -> Bool {
  reply.status() == status and reply.text_at("error") == code
}

pub fn log_in(name: Str) -> TestClient {
  as_user(name)
    .with_login(anonymous().post("/login", "name={name}&password={name}+password", :form))
}

pub fn account(name: Str, role: Str) -> Text {
  json.object().put("name", name).put("password", "{name} password").put("role", role).finish()
}

pub fn hire(name: Str, role: Str) -> TestClient {
  expect log_in("ada").post("/staff", account(name, role)).status() == 201
  log_in(name)
}

pub const europe: Str = `
  {"name": "Europe", "periods": [
    {"kind": "artwork", "years": 70, "after": "death"},
    {"kind": "design", "years": 70, "after": "publication", "anonymous": true},
    {"kind": "photograph", "years": 70, "after": "death"},
    {"kind": "text", "years": 70, "after": "death"}]}
  `

// Saves Europe over the revision that it's at, if it has been set up.
pub fn save_europe(officer: TestClient, region: Str = europe) -> Reply {
  listed = officer.get("/regions")
  var revision = 0
  for i in 0..listed.int_at("regions.size") {
    if listed.text_at("regions.{i}.code") != "eu" { continue }
    revision = listed.int_at("regions.{i}.revision")
  }

  officer.put("/regions/eu", region.replace(`"periods"`, "\"revision\": {revision}, \"periods\""))
}

pub const poster: Str = embed "../examples/poster.json"

pub fn revised(revision: Int, record: Str) -> Text {
  "\{\"revision\": {revision}, \"record\": {record}}"
}

// Returns the new record's id.
pub fn draft(cataloger: TestClient, record: Str) -> Text {
  cataloger.post("/records", record).text_at("id")
}

pub fn approve(officer: TestClient, id: Str, revision: Int) -> Reply {
  officer.put("/records/{id}/release", json.object().put("revision", revision).finish())
}

// Sets up Europe and releases the record, as the admin. Returns the record's id.
pub fn release(record: Str) -> Text {
  ada = log_in("ada")
  expect save_europe(ada).status() == 200
  id = draft(ada, record)
  expect approve(ada, id, 1).status() == 200
  id
}

pub fn visit(id: Str, region: Str = "eu", use: Str = "display") -> Reply {
  anonymous().get("/collection/{id}?region={region}&use={use}")
}

// Adds an image to a photograph, which is the poster's unless another is named.
pub fn upload(
  cataloger: TestClient,
  id: Str,
  width: u32,
  height: u32,
  name: Str = "front",
) -> Reply {
  path = "/records/{id}/photographs/{name}/images"
  cataloger.call_with_bytes("POST", path, png(width, height))
}

pub fn set_clock(to: Str) {
  moment = time.parse(to) else panic("that isn't a time")
  move_clock(moment - Clock.now() + 999us)  // It rounds down to a whole millisecond.
  expect moment <= Clock.now() < moment + 1ms
}

// The Lind Estate's permission, as the poster has it.
pub const lind_permission: Str = `
  {"grantor": "Lind Estate", "regions": {"only": ["eu"]}, "uses": ["display"],
   "size": {"up_to": 800}, "starts": "2020-01-01", "lasts": {"through": "2029-06-30"},
   "credit": "Courtesy of the Lind Estate"}
  `

pub fn save_agreement(officer: TestClient, code: Str, revision: Int, permissions: [Str]) -> Reply {
  body = `{"name": "A licence", "permissions": [PERMISSIONS], "revision": REVISION}`
    .replace("PERMISSIONS", permissions.join(","))
    .replace("REVISION", "{revision}")
  officer.put("/agreements/{code}", body)
}

// The poster, except that its painting names the agreement in place of its own permission.
pub fn poster_under(code: Str) -> Record {
  var record = json.decode<Record>(poster)
  record.object[1].permissions = []
  record.object[1].agreements = [code]
  record
}

// The scene starts on 2027-01-08, with the agreement `lind` at revision 1. It's given an officer
// and a cataloger.
pub fn with_lind(scene: fn(TestClient, TestClient)) {
  with_server_in_january(() => {
    (olga, cato) = (hire("olga", "officer"), hire("cato", "cataloger"))
    expect save_agreement(olga, "lind", 0, [lind_permission]).int_at("revision") == 1
    scene(olga, cato)
  })
}

pub fn lind_poster() -> Text { json.encode(poster_under("lind")) }

pub fn is_caption_alone(shown: Reply) -> Bool {
  shown.int_at("photographs.size") == 0
    and shown.int_at("captions.size") == 1
    and shown.json_at("credits") == `["City Museum"]`
}

pub fn events_in(reply: Reply) -> List<Text> {
  List.filled_by(reply.int_at("events.size"), i => {
    ["on", "kind", "part", "region", "use"]
      .map(field => reply.text_at("events.{i}.{field}"))
      .join(" ")
  })
}

pub fn image_url(id: Str, name: Str, pixels: Int) -> Text {
  "/collection/{id}/photographs/{name}/images/{pixels}?region=eu&use=display"
}

// Returns the id of the released record. Its front has an image of 800 pixels, which is the most
// that the poster's permission allows, two that are just over that, and one of 2,000.
pub fn release_with_images(record: Str = poster) -> Text {
  (id, ada) = (release(record), log_in("ada"))
  for (width, height) in [(600, 800), (801, 600), (600, 802), (2_000, 600)] {
    expect upload(ada, id, u32(width), u32(height)).status() == 201
  }

  expect visit(id).int_at("photographs.0.images.size") == 0
  expect approve(ada, id, 5).status() == 200
  id
}

// Far more than the network holds for a client that isn't reading.
const large_image_bytes = 8_000_000

// Returns the id of a released poster, with a large file of 800 pixels.
pub fn release_with_large_image(record: Str = poster) -> Text {
  (id, ada) = (release(record), log_in("ada"))
  image = png(600, 800, chunk("IDAT", List.filled(large_image_bytes, u8(0))))
  expect ada.call_with_bytes("POST", "/records/{id}/photographs/front/images", image).status()
    == 201
  expect approve(ada, id, 2).status() == 200
  id
}

// A visitor begins to download it, and pauses. Returns true if they then get the rest.
pub fn can_finish_download(id: Str, meanwhile: fn()) -> Bool {
  connection = net.connect("127.0.0.1", scenarios.port)
  connection.add(
    "GET {image_url(id, "front", 800)} HTTP/1.1\r\nhost: localhost\r\nconnection: close\r\n\r\n"
  )
  head = connection.next() else panic("the server didn't answer")
  expect head.starts_with("HTTP/1.1 200")

  meanwhile()
  wait(2s)
  var received = head.size
  while (connection.next() catch error.Error { cause: :gone, .. } { none }) is some(chunk) {
    received += chunk.size
  }

  received > large_image_bytes
}
