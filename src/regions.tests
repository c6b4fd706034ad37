import tasks
import server/scenarios { Reply, TestClient, anonymous, kill, start }
import ./scenes {
  europe, events_in, hire, is_caption_alone, is_refused, log_in, poster, release, save_europe,
  visit, with_server, with_server_in_january,
}

with scenarios

test "a region's periods are set by an officer, and checked" {
  with_server(() => {
    olga = hire("olga", "officer")
    expect hire("cato", "cataloger").put("/regions/eu", europe).status() == 403
    expect anonymous().put("/regions/eu", europe).status() == 401
    expect olga.put("/regions/eu", europe).int_at("periods.size") == 4
    expect olga.put("/regions/EU", europe).status() == 404
    expect olga.put("/regions/eu", europe.replace("70", "-1")).status() == 400
    expect olga.put("/regions/eu", europe.replace("publication", "death")).status() == 400
  })
}

test "anyone can list the regions, and nothing is shown in one that's been removed" {
  with_server(() => {
    id = release(poster)
    expect anonymous().get("/regions").text_at("regions.0.code") == "eu"
    expect hire("cato", "cataloger").delete("/regions/eu").status() == 403
    expect log_in("ada").delete("/regions/eu").status() == 204
    expect anonymous().get("/regions").int_at("regions.size") == 0
    expect visit(id).status() == 400
  })
}

test "new periods apply to released records at once" {
  with_server(() => {
    id = release(poster)
    expect save_europe(log_in("ada"), europe.replace("70", "50")).status() == 200
    expect visit(id).text_at("photographs.0.size") == "any_size"
    expect save_europe(log_in("ada")).status() == 200
    expect visit(id).int_at("photographs.0.size.up_to") == 800
  })
}

test "a region has at most 50 periods" {
  with_server(() => {
    period: Str = `{"kind": "artwork", "years": 70, "after": "death"}`
    for (count, status) in [(51, 400), (50, 200)] {
      region =
        `{"name": "Japan", "periods": [ALL]}`.replace("ALL", List.filled(count, period).join(","))
      expect log_in("ada").put("/regions/jp", region).status() == status
    }
  })
}

test "a permission for a region that isn't set up applies once it is, even with no periods" {
  with_server_in_january(() => {
    (id, ada) = (release(poster.replace(`["eu"]`, `["jp"]`)), log_in("ada"))
    expect is_caption_alone(visit(id))
    expect is_refused(visit(id, "jp"), 400, "unknown_region")

    expect ada.put("/regions/jp", `{"name": "Japan", "periods": []}`).status() == 200
    shown = visit(id, "jp")
    expect shown.int_at("photographs.0.size.up_to") == 800 and shown.int_at("captions.size") == 1
    preview = ada.get("/records/{id}/preview?region=jp&use=display")
    expect preview.int_at("layers.size") == 4 and not preview.contains("free_from")
    expect events_in(ada.get("/upcoming?region=jp&through=9999-12-31"))
      == ["2029-07-01 expiration front jp display"]
  })
}

// ## Revisions

// Each scene starts on 2027-01-08, and is given an officer and the id of the released poster.
fn with_poster(scene: fn(TestClient, Str)) {
  with_server_in_january(() => scene(hire("olga", "officer"), release(poster)))
}

// Its one period is for artworks, and counts from the author's death.
fn save_years(officer: TestClient, code: Str, years: Int, revision: Int?) -> Reply {
  named = if revision is some(number) { ", \"revision\": {number}" } else { "" }
  body = `{"name": "A", "periods": [{"kind": "artwork", "years": YEARS, "after": "death"}]NAMED}`
  officer.put("/regions/{code}", body.replace("YEARS", "{years}").replace("NAMED", named))
}

test "a save that doesn't know of a region's periods can't undo them" {
  with_poster((olga, id) => {
    expect save_years(olga, "ca", 70, none).status() == 200
    refusal = save_years(olga, "ca", 50, none)
    expect visit(id, "ca").int_at("photographs.size") == 0
    expect is_refused(refusal, 409, "stale_revision")
  })
}

test "a save replaces only the latest revision, which outlasts a restart" {
  with_poster((olga, id) => {
    expect save_years(olga, "ca", 50, none).int_at("revision") == 1
    expect visit(id, "ca").text_at("photographs.0.size") == "any_size"
    expect save_years(olga, "ca", 70, 1).int_at("revision") == 2

    revisions: List<Int?> = [1, 0, 3, none, -1, Int.max_value()]
    for revision in revisions {
      expect is_refused(save_years(olga, "ca", 50, revision), 409, "stale_revision")
      shown = visit(id, "ca")
      expect shown.int_at("photographs.size") == 0 and shown.int_at("captions.size") == 1
    }

    kill()
    start([])
    listed = anonymous().get("/regions")
    expect listed.text_at("regions.0.code") == "ca" and listed.int_at("regions.0.revision") == 2
  })
}

test "a new region starts at revision 1, and so does one that's set up again" {
  with_poster((olga, _) => {
    for _ in 0..2 {
      for revision in 1..=2 {
        expect is_refused(save_years(olga, "jp", 70, revision), 409, "stale_revision")
      }

      expect save_years(olga, "jp", 70, 0).int_at("revision") == 1
      expect save_years(olga, "jp", 70, 1).int_at("revision") == 2
      expect olga.delete("/regions/jp").status() == 204
    }
  })
}

test "of 16 simultaneous saves of one revision, just one is kept" {
  with_poster((olga, _) => {
    officers = [olga, log_in("ada")]
    replies = simulate(only: [], () => {
      tasks.map_index(16, i => save_years(officers[i % 2], "eu", i, 1))
    })

    expect replies.count(reply => is_refused(reply, 409, "stale_revision")) == 15
    listed = anonymous().get("/regions")
    expect listed.int_at("regions.0.revision") == 2
    expect replies[listed.int_at("regions.0.periods.0.years")].status() == 200
  })
}
