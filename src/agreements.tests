import tasks
import server/scenarios { Reply, anonymous, kill, start }
import ./publication { publish }
import ./record { Caption, Photograph, Record }
import ./rights { Allowance, Layer, Occasion }
import ./samples { DayOfMarch, about, layer, march, occasion, on, permission }
import ./scenes {
  approve, can_finish_download, draft, events_in, image_url, is_caption_alone, is_refused,
  lind_permission, lind_poster, log_in, poster, poster_under, release, release_with_images,
  release_with_large_image, revised, save_agreement, visit, with_lind,
}
import ./schedule { changes }
import ./shared_terms { Agreements }

// ## Keeping one

test "an agreement is sent back as it was saved, to the staff alone" with scenarios {
  with_lind((olga, cato) => {
    form = `{"code":"lind","name":"A licence","permissions":[LIND],"revision":2,"suspended":false}`
    expected = form.replace("LIND", lind_permission)
    for sent in [
      save_agreement(olga, "lind", 1, [lind_permission]).body,
      cato.get("/agreements/lind").body,
      cato.get("/agreements").json_at("agreements.0"),
    ] {
      expect json.decode<json.Tree>(sent) == json.decode<json.Tree>(expected)
    }

    for path in ["/agreements", "/agreements/lind"] { expect anonymous().get(path).status() == 401 }
  })
}

test "only an officer saves or deletes an agreement, and a refusal changes nothing" with scenarios {
  with_lind((olga, cato) => {
    before = cato.get("/agreements").body
    expect save_agreement(cato, "lind", 1, []).status() == 403
    expect cato.delete("/agreements/lind").status() == 403
    for (code, revision) in [("lind", 0), ("lind", 2), ("new", 1), ("new", -1)] {
      expect is_refused(save_agreement(olga, code, revision, []), 409, "stale_revision")
    }

    expect save_agreement(olga, "LIND", 0, []).status() == 404
    expect save_agreement(olga, "lind", 1, List.filled(21, lind_permission)).status() == 400
    ends_too_soon = lind_permission.replace("2029", "2019")
    expect save_agreement(olga, "lind", 1, [ends_too_soon]).status() == 400
    expect olga.put("/agreements/lind", `{"name": "Lind", "revision": 1}`).status() == 400
    expect cato.get("/agreements").body == before

    expect olga.delete("/agreements/lind").status() == 204
    expect cato.get("/agreements/lind").status() == 404
    expect olga.delete("/agreements/lind").status() == 404
  })
}

test "an agreement can have 20 permissions with the longest lines" with scenarios {
  with_lind((olga, _) => {
    longest = lind_permission.replace("Lind Estate", `\ud840\udc00`.repeat(484))
    saved = save_agreement(olga, "lind", 1, List.filled(20, longest[..]))
    expect saved.int_at("permissions.size") == 20
  })
}

test "agreements are listed in pages, in order of code" with scenarios {
  with_lind((olga, cato) => {
    for code in ["roy", "coast"] { expect save_agreement(olga, code, 0, []).status() == 200 }

    first = cato.get("/agreements?limit=2")
    second = cato.get("/agreements?limit=2&from={first.text_at("next")}")
    expect first.text_at("agreements.0.code") == "coast"
    expect first.text_at("agreements.1.code") == "lind"
    expect second.text_at("agreements.0.code") == "roy" and not second.contains(`"next"`)
  })
}

test "when two officers replace the same revision, one is told to look again" with scenarios {
  with_lind((olga, _) => {
    officers = [olga, log_in("ada")]
    statuses = simulate(only: [], () => {
      tasks.map_index(2, i => save_agreement(officers[i], "lind", 1, []).status())
    })

    expect statuses.sorted() == [200, 409]
  })
}

// ## Naming one

test "any layer can name up to five different agreements, and gets them back as written"
    with scenarios {
  with_lind((olga, cato) => {
    for code in ["a", "b", "c", "d", "e"] {
      expect save_agreement(olga, code, 0, []).status() == 200
    }

    for (name, path) in [
      (`"Poster design"`, "object.0"),
      (`"Studio photograph"`, "photographs.0.layers.0"),
      (`"Gallery label"`, "captions.0.layers.0"),
    ] {
      record = poster.replace(name, "{name}, \"agreements\": CODES")
      for codes in [`["lind","d","a","c","b"]`, "[]"] {
        saved = cato.post("/records", record.replace("CODES", codes))
        expect saved.json_at("record.{path}.agreements") == codes
      }

      for codes in [`["lind","a","b","c","d","e"]`, `["a","b","a"]`] {
        expect cato.post("/records", record.replace("CODES", codes)).status() == 400
      }

      unknown = cato.post("/records", record.replace("CODES", `["a","nobody"]`))
      expect is_refused(unknown, 400, "unknown_agreement")
    }

    expect cato.get("/agreements/a/records").int_at("records.size") == 3
    expect not cato.post("/records", poster).contains("agreements")
  })
}

test "an agreement is in use until both the draft and the release have dropped it" with scenarios {
  with_lind((olga, cato) => {
    id = release(lind_poster())
    dropped = lind_poster().replace(`["lind"]`, "[]")
    expect cato.put("/records/{id}", revised(1, dropped)).status() == 200
    kill()
    start([])
    expect cato.get("/agreements/lind/records").json_at("records")
      == `[{"id":"ID","title":"See the Coast by Rail","in_draft":false,"in_release":true}]`.replace(
        "ID",
        id,
      )
    expect is_refused(olga.delete("/agreements/lind"), 409, "in_use")
    expect visit(id).int_at("photographs.size") == 1

    expect approve(olga, id, 2).status() == 200
    expect is_caption_alone(visit(id))
    expect cato.get("/agreements/lind/records").body == `{"records":[]}`
    expect olga.delete("/agreements/lind").status() == 204
    expect cato.get("/agreements/lind/records").status() == 404
    expect is_refused(
      cato.put("/records/{id}", revised(2, lind_poster())),
      400,
      "unknown_agreement",
    )
    expect cato.get("/records/{id}").int_at("revision") == 2
  })
}

test "an agreement's records come once each, in pages, under their drafts' titles" with scenarios {
  with_lind((_, cato) => {
    var expected = List<RecordReply>()
    for number in 0..8 {
      (in_draft, in_release) = (number % 2 == 0, number % 4 < 2)
      id = release(if in_release { lind_poster() } else { poster })
      edited = (if in_draft { lind_poster() } else { poster }).replace("by Rail", "by Bus")
      expect cato.put("/records/{id}", revised(1, edited)).status() == 200
      if in_draft or in_release {
        expected.push(RecordReply { id, title: "See the Coast by Bus", in_draft, in_release })
      }
    }

    expect anonymous().get("/agreements/lind/records").status() == 401
    for limit in 1..=7 {
      var cursor: Text? = ""
      for records in expected.chunks(limit) {
        from = cursor else panic("the pages ended early")
        sent = cato.get("/agreements/lind/records?limit={limit}&from={from}")
        page = json.decode<RecordsReply>(sent.body)
        expect page.records == records
        cursor = page.next
      }

      expect cursor is none
    }
  })
}

test "when an agreement is named just as it's deleted, only one of the two succeeds"
    with scenarios {
  with_lind((olga, cato) => {
    path = "/records/{draft(cato, poster)}"
    statuses = simulate(
      only: [],
      () => tasks.all(
        () => cato.put(path, revised(1, lind_poster())).status(),
        () => olga.delete("/agreements/lind").status(),
      ),
    )

    expect statuses is (200, 409) | (400, 204)
  })
}

// ## Following one

const upcoming: Str = "/upcoming?through=2035-01-01"

// The agreements that each event lists, as JSON.
fn listed(ahead: Reply) -> List<Text> {
  List.filled_by(ahead.int_at("events.size"), i => ahead.json_at("events.{i}.agreements"))
}

test "visitors can't tell a shared permission from a layer's own" with scenarios {
  with_lind((_, _) => {
    (id, unchanged) = (release_with_images(lind_poster()), release_with_images(poster))
    expect visit(id).int_at("photographs.0.size.up_to") == 800
    for use in ["display", "education", "commercial"] {
      expect visit(id, use: use).body == visit(unchanged, use: use).body.replace(unchanged, id)
    }
  })
}

test "a permission that can never apply is accepted, and neither starts nor ends" with scenarios {
  (has_no_region, is_shared) = (each(true, false), each(true, false))
  with_lind((olga, cato) => {
    written = if is_shared { lind_permission } else { poster }
    changed = if has_no_region {
      written.replace(`["eu"]`, "[]")
    } else {
      written.replace(
        `"2020-01-01", "lasts": {"through": "2029-06-30"}`,
        `"2027", "lasts": {"through": "2027"}`,
      )
    }

    if is_shared {
      expect save_agreement(olga, "lind", 1, [changed]).status() == 200
    }

    expect is_caption_alone(visit(release(if is_shared { lind_poster() } else { changed })))
    expect events_in(cato.get(upcoming)) == openings
    expect listed(cato.get(upcoming)) == ["[]", "[]"]
  })
}

test "a renewal applies to every release at once, with no new revision, and outlasts a restart"
    with scenarios {
  with_lind((olga, cato) => {
    ids = [release_with_images(lind_poster()), release_with_images(lind_poster())]
    expect anonymous().get(image_url(ids[0], "front", 2_000)).status() == 404
    renewed =
      lind_permission.replace(`{"up_to": 800}`, `"any_size"`).replace("2029-06-30", "2031-12-31")
    expect save_agreement(olga, "lind", 1, [renewed]).int_at("revision") == 2
    expect save_agreement(olga, "lind", 1, [renewed]).status() == 409
    for _ in 0..2 {
      for id in ids {
        expect anonymous().get(image_url(id, "front", 2_000)).status() == 200
        expect cato.get("/records/{id}").int_at("revision") == 5
      }

      expect events_in(cato.get(upcoming))
        == List.filled(2, "2032-01-01 opening front eu education")
      expect listed(cato.get(upcoming)) == ["[]", "[]"]
      kill()
      start([])
    }
  })
}

test "a caption ignores an agreement's permission that has a pixel limit, and its credit too"
    with scenarios {
  with_lind((olga, cato) => {
    var record = poster_under("lind")
    label = record.captions[0].layers[0]
    record.captions[0].layers = [Layer { ..label, permissions: [], agreements: ["lind"] }]
    id = release_with_images(json.encode(record))
    displayed = visit(id)
    expect displayed.int_at("photographs.size") == 1 and displayed.int_at("captions.size") == 0
    preview = cato.get("/records/{id}/preview?region=eu&use=display")
    expect preview.int_at("layers.1.allows.up_to") == 800
    expect preview.text_at("layers.3.allows") == "nothing"

    teaching = `
      {"grantor": "Lind Estate", "regions": "everywhere", "uses": ["education"], "size": "any_size",
       "starts": "2020-01-01", "lasts": "indefinitely", "credit": "Lind Estate, for teaching"}
      `
    expect save_agreement(olga, "lind", 1, [lind_permission, teaching]).status() == 200
    expect visit(id).body == displayed.body
    taught = visit(id, use: "education")
    expect taught.text_at("photographs.0.size") == "any_size"
      and taught.int_at("captions.size") == 1
    expect taught.json_at("credits")
      == `["City Museum","Design: Coast Railway","Lind Estate, for teaching"]`

    caption_alone = release(json.encode(Record { ..record, photographs: [] }))
    unlimited = teaching.replace("education", "display")
    expect save_agreement(olga, "lind", 2, [lind_permission, unlimited]).status() == 200
    expect visit(caption_alone).json_at("credits") == `["City Museum","Lind Estate, for teaching"]`
  })
}

test "a download that's under way lasts just while the agreement's terms permit it" with scenarios {
  with_lind((olga, _) => {
    id = release_with_large_image(lind_poster())
    for (revision, limit) in [(1, 900), (2, 799)] {
      terms = lind_permission.replace("800", "{limit}")
      finished = can_finish_download(id, () => {
        expect save_agreement(olga, "lind", revision, [terms]).status() == 200
      })

      expect finished == (limit >= 800)
    }
  })
}

// ## Suspending one

const suspension: Str = "/agreements/lind/suspension"

const openings: List<Text> = [
  "2032-01-01 opening front eu display",
  "2032-01-01 opening front eu education",
]

// Its revision, and whether it's suspended.
fn standing(agreement: Reply) -> (Int, Bool) {
  sent = json.decode<AgreementReply>(agreement.body)
  (sent.revision, sent.suspended)
}

test "a cataloger's suspension takes effect at once, and lasts until an officer lifts it"
    with scenarios {
  with_lind((olga, cato) => {
    id = release_with_large_image(lind_poster())
    expect anonymous().put(suspension, "").status() == 401
    expect not can_finish_download(id, () => {
      for _ in 0..2 { expect standing(cato.put(suspension, "")) == (1, true) }
    })

    expect is_caption_alone(visit(id))
    expect events_in(cato.get(upcoming)) == openings
    earlier = cato.get("/records/{id}/preview?region=eu&use=display&on=2021-01-01")
    expect earlier.text_at("layers.1.allows") == "nothing"

    expect standing(save_agreement(olga, "lind", 1, [lind_permission])) == (2, true)
    expect cato.delete(suspension).status() == 403
    another = release(lind_poster())
    kill()
    start([])
    expect is_caption_alone(visit(id)) and is_caption_alone(visit(another))

    for _ in 0..2 { expect standing(olga.delete(suspension)) == (2, false) }

    expect visit(id).int_at("photographs.0.size.up_to") == 800
  })
}

test "a lift that's sent again ends a later suspension, unless it has the same key" with scenarios {
  with_lind((olga, cato) => {
    keyed = olga.with_header("idempotency-key", "settled")
    expect standing(cato.put(suspension, "")) == (1, true)
    expect standing(keyed.delete(suspension)) == (1, false)
    expect standing(cato.put(suspension, "")) == (1, true)

    expect keyed.delete(suspension).status() == 200
    expect standing(cato.get("/agreements/lind")) == (1, true)
    expect olga.delete(suspension).status() == 200
    expect standing(cato.get("/agreements/lind")) == (1, false)
  })
}

test "a layer's own permission is credited first, and outlasts a suspension" with scenarios {
  with_lind((_, cato) => {
    own = Permission {
      ..permission(:up_to(200), "2020"),
      lasts: :indefinitely,
      credit: "courtesy of the LIND estate",
    }

    var record = poster_under("lind")
    record.object[1].permissions = [own]
    id = release_with_images(json.encode(record))
    expect visit(id).int_at("photographs.0.size.up_to") == 800
    expect visit(id).json_at("credits")
      == `["City Museum","Design: Coast Railway","courtesy of the LIND estate"]`
    ahead = cato.get(upcoming)
    expect events_in(ahead)[0] == "2029-07-01 expiration front eu display"
    expect ahead.json_at("events.0.agreements") == `["lind"]`
    expect ahead.int_at("events.0.before.up_to") == 800
      and ahead.int_at("events.0.after.up_to") == 200

    expect cato.put(suspension, "").status() == 200
    expect visit(id).int_at("photographs.0.size.up_to") == 200
    expect events_in(cato.get(upcoming)) == openings
  })
}

test "a cataloger can suspend an agreement when the disk is full" with scenarios {
  with_lind((_, cato) => {
    id = release(lind_poster())
    scenarios.main_host().edit_disk(disk => disk.free_bytes = 0)
    expect cato.post("/records", poster).status() == 507
    expect standing(cato.with_header("idempotency-key", "objection").put(suspension, ""))
      == (1, true)
    expect is_caption_alone(visit(id))
  })
}

test "no suspension is kept for an agreement that doesn't exist" with scenarios {
  with_lind((olga, cato) => {
    expect cato.put(suspension, "").status() == 200
    expect olga.delete("/agreements/lind").status() == 204
    expect olga.delete(suspension).status() == 404 and cato.put(suspension, "").status() == 404
    expect standing(save_agreement(olga, "lind", 0, [])) == (1, false)
  })
}

test "a suspension that races with a renewal and an approval is never lost" with scenarios {
  with_lind((olga, cato) => {
    id = release(lind_poster())
    statuses = simulate(only: [], () => tasks.map_index(3, i => {
      match i {
        0 => save_agreement(olga, "lind", 1, [lind_permission]).status()
        1 => cato.put(suspension, "").status()
        else => approve(olga, id, 1).status()
      }
    }))

    expect statuses == [200, 200, 200]
    expect standing(cato.get("/agreements/lind")) == (2, true) and is_caption_alone(visit(id))
  })
}

// ## Seeing what's ending

test "staff see which licence is ending, and can ask for just its events" with scenarios {
  with_lind((_, cato) => {
    ids = [release_with_images(lind_poster()), release_with_images(lind_poster())]
    expirations = List.filled(2, copy "2029-07-01 expiration front eu display")
    expect events_in(cato.get(upcoming)) == expirations + openings + openings
    expect listed(cato.get(upcoming)) == [`["lind"]`, `["lind"]`, "[]", "[]", "[]", "[]"]

    _ = release(poster)
    path = "{upcoming}&agreement=lind&limit=1"
    first = cato.get(path)
    second = cato.get("{path}&from={first.text_at("next")}")
    expect events_in(first) + events_in(second) == expirations and not second.contains(`"next"`)
    expect [first.text_at("events.0.record"), second.text_at("events.0.record")] == ids
    expect cato.get("{path}&region=eu&use=display").body == first.body
    expect events_in(cato.get("{path}&use=education")) == []
    expect is_refused(cato.get("{upcoming}&agreement=nobody"), 400, "unknown_agreement")

    expect cato.put(suspension, "").status() == 200
    expect events_in(cato.get(path)) == []
  })
}

// ## Generated records whose layers share agreements

pub type Estate = roy | lind | coast

type Limit = none_at_all | small | large
type Quirk = plain | credited | shouted | elsewhere | for_education | starts_vaguely
data Offer { first: DayOfMarch, last: DayOfMarch, limit: Limit, quirk: Quirk }
type Offers = List<Offer> where it.size <= 3

data Licence { offers: Offers, is_suspended: Bool }
data Stratum { is_free: Bool, own: Offer?, estates: List<Estate> }
type Strata = List<Stratum> where 1 <= it.size <= 2

pub type Sharing {
  licences: [Licence; 3],
  object: Stratum,
  photographs: [Strata; 2],
  caption: Strata,
}

fn Offer.permission(self, grantor: Str) -> Permission {
  (first, last) = (march(min(@first, @last)), march(max(@first, @last)))
  size: Allowance = match @limit {
    :none_at_all => :any_size
    :small => :up_to(100)
    :large => :up_to(1_000_000)
  }

  var given = Permission {
    ..permission(size, last),
    starts: about(first),
    credit: "{grantor} {@limit}",
  }

  match @quirk {
    :plain => {}
    :credited => given.credit = "An estate"
    :shouted => given.credit = "AN ESTATE"
    :elsewhere => given.regions = :only(["us"])
    :for_education => given.uses = [:education]
    :starts_vaguely => given.starts = about("{first}..2027-04-01")  // so it never applies
  }

  given
}

fn Stratum.layer(self, is_caption: Bool) -> Layer {
  var made = layer(if @is_free { "1900" } else { "1990" })
  if @own is some(offer) and (offer.limit is :none_at_all or not is_caption) {
    made.permissions = [offer.permission("own")]
  }

  var codes = List<Code>()
  for estate in @estates { codes.push_unique(estate.name) }

  made.agreements = codes
  made
}

fn Sharing.permissions(self, estate: Estate) -> List<Permission> {
  @licences[Int(estate)].offers.map(offer => offer.permission(estate.name))
}

pub fn Sharing.agreements(self) -> Agreements {
  var agreements = Agreements {}
  for estate in Estate.all {
    clauses = @permissions(estate).map(given => Clause(given))
    terms = Agreement { name: "A licence", clauses, revision: 1 }
    agreements.terms.put(estate.name, Frozen.of(terms))
    if @licences[Int(estate)].is_suspended { agreements.suspended.put(estate.name, ()) }
  }

  agreements
}

pub fn Sharing.record(self) -> Record {
  @record_by((stratum, is_caption) => stratum.layer(is_caption))
}

fn Sharing.record_by(self, to_layer: fn(Stratum, Bool) -> Layer) -> Record {
  Record {
    title: "A poster",
    object: [to_layer(@object, false)],
    photographs: [
      Photograph { name: "back", layers: @photographs[0].map(stratum => to_layer(stratum, false)) },
      Photograph {
        name: "front",
        layers: @photographs[1].map(stratum => to_layer(stratum, false)),
      },
    ],
    captions: [
      Caption {
        name: "label",
        text: "A label",
        layers: @caption.map(stratum => to_layer(stratum, true)),
      },
    ],
  }
}

// ## A plain model of what that means

// The permissions that the agreement gives to a layer that names it.
pub fn Sharing.given(self, estate: Estate, is_caption: Bool) -> List<Permission> {
  if @licences[Int(estate)].is_suspended { return [] }
  @permissions(estate).filter(given => not (is_caption and given.size is :up_to(_)))
}

// The record with no agreements, but with their permissions written after each layer's own.
pub fn Sharing.written_out(self) -> Record {
  @record_by((stratum, is_caption) => {
    named = stratum.layer(is_caption)
    given = Set.of(stratum.estates).keys().flat_map(estate => @given(estate, is_caption))
    Layer { ..named, permissions: named.permissions + given, agreements: none }
  })
}

test "a layer behaves as if its agreements' permissions were written after its own" (
  world: Sharing,
) {
  (agreements, record, written_out) = (world.agreements(), world.record(), world.written_out())
  for day in 1..=7 {
    plain = occasion(march(day))
    sharing = Occasion { ..plain, agreements }
    expect publish(record, sharing) == publish(written_out, plain)
    for last in [on(march(4)), on("2100-01-01")] {
      expect changes(record, sharing, last) == changes(written_out, plain, last)
    }
  }
}
