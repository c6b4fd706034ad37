// Helpers for the tests that run the real server on a simulated network, disk and clock. Each scene
// starts on 2027-03-01, just after 09:00 UTC.
import json
import time
import server/scenarios { Reply, TestClient, anonymous, as_user, move_clock }
import ./record { Record }
import ./sample_files

pub const admin_settings: List<Text> = ["ADMIN_NAME=ada", "ADMIN_PASSWORD=ada password"]

pub fn log_in(name: Str) -> TestClient {
  as_user(name)
    .with_login(anonymous().post("/login", "name={name}&password={name}+password", :form))
}

pub fn account(name: Str, role: Str) -> Text {
  json.object().put("name", name).put("password", "{name} password").put("role", role).finish()
}

pub fn hire(name: Str, role: Str) -> TestClient {
  expect log_in("ada").post("/staff", account(name, role)).status() == 201
  log_in(name)
}

pub const europe: Str = `
  {"name": "Europe", "periods": [
    {"kind": "artwork", "years": 70, "after": "death"},
    {"kind": "design", "years": 70, "after": "publication", "anonymous": true},
    {"kind": "photograph", "years": 70, "after": "death"},
    {"kind": "text", "years": 70, "after": "death"}]}
  `

pub const poster: Str = embed "../examples/poster.json"

pub fn revised(revision: Int, record: Str) -> Text {
  "\{\"revision\": {revision}, \"record\": {record}}"
}

// Returns the new record's id.
pub fn draft(cataloger: TestClient, record: Str) -> Text {
  cataloger.post("/records", record).text_at("id")
}

pub fn approve(officer: TestClient, id: Str, revision: Int) -> Reply {
  officer.put("/records/{id}/release", json.object().put("revision", revision).finish())
}

// Sets up Europe and releases the record, as the admin. Returns the record's id.
pub fn release(record: Str) -> Text {
  ada = log_in("ada")
  expect ada.put("/regions/eu", europe).status() == 200
  id = draft(ada, record)
  expect approve(ada, id, 1).status() == 200
  id
}

pub fn visit(id: Str, region: Str = "eu", use: Str = "display") -> Reply {
  anonymous().get("/collection/{id}?region={region}&use={use}")
}

// Adds an image to a photograph, which is the poster's unless another is named.
pub fn upload(
  cataloger: TestClient,
  id: Str,
  width: u32,
  height: u32,
  name: Str = "front",
) -> Reply {
  path = "/records/{id}/photographs/{name}/images"
  cataloger.call_with_bytes("POST", path, sample_files.png(width, height))
}

pub fn set_clock(to: Str) {
  moment = time.parse(to) else panic("that isn't a time")
  move_clock(moment - Clock.now() + 999us)  // It rounds down to a whole millisecond.
  expect moment <= Clock.now() < moment + 1ms
}

// The Lind Estate's permission, as the poster has it.
pub const lind_permission: Str = `
  {"grantor": "Lind Estate", "regions": {"only": ["eu"]}, "uses": ["display"],
   "size": {"up_to": 800}, "starts": "2020-01-01", "lasts": {"through": "2029-06-30"},
   "credit": "Courtesy of the Lind Estate"}
  `

pub fn save_agreement(officer: TestClient, code: Str, revision: Int, permissions: [Str]) -> Reply {
  body = `{"name": "A licence", "permissions": [PERMISSIONS], "revision": REVISION}`
    .replace("PERMISSIONS", permissions.join(","))
    .replace("REVISION", "{revision}")
  officer.put("/agreements/{code}", body)
}

// The poster, except that its painting names the agreement in place of its own permission.
pub fn poster_under(code: Str) -> Record {
  var record = json.decode<Record>(poster)
  record.object[1].permissions = []
  record.object[1].agreements = [code]
  record
}
