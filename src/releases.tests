import tasks
import server/scenarios { anonymous }
import ./scenes {
  draft, hire, lind_poster, log_in, poster, release, revised, save_europe, visit, with_lind,
  with_server,
}

with scenarios

test "an officer approves the revision that they read, and any staff can withdraw it" {
  with_server(() => {
    (cato, olga) = (hire("cato", "cataloger"), hire("olga", "officer"))
    id = draft(cato, poster)
    expect scenes.approve(cato, id, 1).status() == 403
    expect cato.put("/records/{id}", revised(1, poster)).status() == 200
    expect scenes.approve(olga, id, 1).text_at("error") == "stale_revision"
    expect scenes.approve(olga, id, 2).status() == 200
    expect cato.get("/records").int_at("records.0.released_revision") == 2

    expect cato.delete("/records/{id}").status() == 409
    expect anonymous().delete("/records/{id}/release").status() == 401
    expect cato.delete("/records/{id}/release").status() == 204
    expect cato.get("/records/{id}/release").status() == 404
    expect cato.delete("/records/{id}").status() == 204
  })
}

test "an approval that's sent again undoes a withdrawal, unless it has the same key" {
  with_lind((olga, cato) => {
    expect save_europe(olga).status() == 200
    (id, keyed) = (draft(cato, lind_poster()), olga.with_header("idempotency-key", "approval"))
    expect scenes.approve(keyed, id, 1).status() == 200
    expect cato.delete("/records/{id}/release").status() == 204

    expect scenes.approve(keyed, id, 1).status() == 200 and visit(id).status() == 404
    expect scenes.approve(olga, id, 1).status() == 200 and visit(id).status() == 200
  })
}

test "a cataloger can withdraw a release when the disk is full" {
  with_server(() => {
    (id, cato) = (release(poster), hire("cato", "cataloger"))

    // `set_disk_fault(:full)` would fail every write, even one to the store's reserved space.
    scenarios.main_host().edit_disk(disk => disk.free_bytes = 0)
    expect cato.post("/records", poster).status() == 507
    expect cato.delete("/records/{id}/release").status() == 204
    expect visit(id).status() == 404
  })
}

test "an edit that races with an approval is never released by it" {
  with_server(() => {
    (cato, olga) = (hire("cato", "cataloger"), hire("olga", "officer"))
    id = draft(cato, poster)
    (edited, approved) = simulate(
      only: [],
      () => tasks.all(
        () => cato.put("/records/{id}", revised(1, poster.replace("by Rail", "by Bus"))),
        () => scenes.approve(olga, id, 1),
      ),
    )

    expect edited.status() == 200
    release = olga.get("/records/{id}/release")
    if approved.status() == 200 {
      expect release.text_at("record.title") == "See the Coast by Rail"
    } else {
      expect approved.status() == 409 and release.status() == 404
    }
  })
}

test "visitors get the approved revision, until it's replaced or withdrawn" {
  with_server(() => {
    (id, ada) = (release(poster), log_in("ada"))
    expect visit(draft(ada, poster)).status() == 404
    expect ada.put("/records/{id}", revised(1, poster.replace("800", "900"))).status() == 200
    expect visit(id).int_at("photographs.0.size.up_to") == 800
    expect scenes.approve(ada, id, 2).status() == 200
    expect visit(id).int_at("photographs.0.size.up_to") == 900
    expect ada.delete("/records/{id}/release").status() == 204
    expect visit(id).status() == 404
  })
}
