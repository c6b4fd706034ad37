// The tests that span every route. Each subject's own are beside its module, and their helpers are
// in scenes.tests, samples.tests and sample_files.tests.
import json
import server/access_test { Customer }
import server/request_search
import server/scenarios { anonymous }
import ./sample_files { png }
import ./scenes {
  approve, draft, hire, lind_permission, log_in, poster, poster_under, release, revised,
  save_agreement, save_europe, upload, visit, with_server,
}

with scenarios

test "whatever fails, what was acknowledged is kept, and a retry doesn't draft a record twice" {
  set_time_limit(5m)
  with_server(() => {
    (id, ada) = (release(poster), log_in("ada"))
    keyed = ada.with_header("idempotency-key", "second-poster")
    (uploaded, withdrawn, _) = simulate(() => {
      (
        upload(ada, id, 600, 800),
        ada.delete("/records/{id}/release"),
        keyed.post("/records", poster),
      )
    })

    if uploaded.end is :status(201) {
      expect ada.get("/records/{id}/photographs/front/images/800").bytes() == png(600, 800)
    }

    if withdrawn.end is :status(204) { expect visit(id).status() == 404 }
    expect keyed.post("/records", poster).status() == 201
    expect ada.get("/records").int_at("records.size") == 2
  })
}

// All of the staff share one catalog, so these two tests are about roles and visitors.
fn set_up_staff(name: Str) -> Customer {
  (ada, officer, cataloger) = (log_in("ada"), hire("{name}-o", "officer"), hire(name, "cataloger"))
  expect save_europe(officer).status() == 200

  // The search takes four times as long if it has to find out how to make these routes save.
  expect save_agreement(officer, name, 0, [lind_permission]).status() == 200
  expect cataloger.put("/agreements/{name}/suspension", "").status() == 200
  expect officer.delete("/agreements/{name}/suspension").status() == 200
  for code in ["{name}-spare", "{name}-gone"] {
    expect save_agreement(officer, code, 0, []).status() == 200
  }

  expect officer.delete("/agreements/{name}-gone").status() == 204

  password = "\{\"old_password\": \"{name}-p password\", \"new_password\": \"another password\"}"
  expect hire("{name}-p", "cataloger").put("/me/password", password).status() == 200
  id = draft(cataloger, poster)
  expect cataloger.put("/records/{id}", revised(1, json.encode(poster_under(name)))).status() == 200
  expect upload(cataloger, id, 600, 800).status() == 201
  expect approve(officer, id, 3).status() == 200
  expect anonymous().get(visit(id).text_at("photographs.0.images.0.url")).status() == 200
  expect cataloger.get("/records/{id}/photographs/front/images/800").status() == 200
  expect cataloger.get("/records/{id}/preview?region=eu&use=display").status() == 200
  _ = draft(cataloger, poster.replace("See the Coast by Rail", "{name}'s unreleased poster"))
  Customer {
    people: [ada, officer, cataloger],
    refused: [
      (cataloger, "PUT DELETE /regions/*"),
      (cataloger, "PUT DELETE /agreements/:code"),
      (cataloger, "DELETE /agreements/:code/suspension"),
      (cataloger, "PUT /records/:id/release"),
      (cataloger, "/staff/*"),
      (officer, "/staff/*"),
    ],
  }
}

test "each route refuses the callers that it should" {
  set_time_limit(5m)
  access_test.run(with_server, set_up_staff, [:shared("/*")])
}

test "no sequence of requests breaks a rule" (seed: request_search.Seed) {
  set_time_limit(5m)
  request_search.run(with_server, seed, set_up_staff)
}
