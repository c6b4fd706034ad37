import tasks
import server/scenarios { anonymous }
import ./scenes { draft, hire, log_in, poster, revised, with_server }

with scenarios

test "a cataloger drafts, revises and deletes a record, which visitors can't read" {
  with_server(() => {
    cato = hire("cato", "cataloger")
    path = "/records/{draft(cato, poster)}"
    expect anonymous().get(each(path, "/records")).status() == 401
    expect cato.get(path).text_at("record.object.1.work.authors.0.died") == "1958..1961"

    expect cato.put(path, revised(1, poster.replace("by Rail", "by Bus"))).int_at("revision") == 2
    expect cato.get("/records").text_at("records.0.title") == "See the Coast by Bus"
    expect cato.put(path, revised(2, cato.get(path).json_at("record"))).int_at("revision") == 3

    expect cato.delete(path).status() == 204
    expect cato.get(path).status() == 404 and cato.delete(path).status() == 404
  })
}

test "a draft that's unclear about a right is refused" {
  with_server(() => {
    cato = hire("cato", "cataloger")
    for (good, bad) in [
      (`"195X"`, `"c. 1955"`),
      (`, "lasts": "indefinitely"`, ""),
      (`"authors": [], `, ""),
      (`"2029-06-30"`, `"2019-06-30"`),
      (`["display"]`, `[]`),
      (`["eu"]`, `["EU"]`),
      (`800`, `0`),
      (`"any_size", "starts": "2021"`, `{"up_to": 9}, "starts": "2021"`),
      (`"label"`, `"front"`),
      (`"credit"`, `"credits"`),
    ] {
      expect cato.post("/records", poster.replace(good, bad)).status() == 400
    }

    no_layers = `{"title": "Fossil", "object": [], "photographs": [{"name": "a", "layers": []}]}`
    expect cato.post("/records", no_layers).status() == 400
  })
}

// The saved record, with copies of a list's first item added until the list has that many.
fn padded(saved: scenarios.Reply, list_path: Str, count: Int) -> Text {
  first = saved.json_at("record.{list_path}.0")
  var items = copy first
  for number in saved.int_at("record.{list_path}.size")..count {
    items.add("," + first.replace(`"front"`, "\"p{number}\"").replace(`"label"`, "\"c{number}\""))
  }

  saved.json_at("record").replace(first, items)
}

test "each of a record's lists can be as long as its limit, and no longer" {
  with_server(() => {
    ada = log_in("ada")
    saved = ada.post("/records", poster)
    for (path, limit) in [
      ("photographs", 50),
      ("captions", 50),
      ("object", 20),
      ("photographs.0.layers", 20),
      ("captions.0.layers", 20),
      ("object.1.permissions", 20),
    ] {
      full = ada.post("/records", padded(saved, path, limit))
      expect full.status() == 201 and full.int_at("record.{path}.size") == limit
      expect ada.post("/records", padded(saved, path, limit + 1)).status() == 400
    }
  })
}

test "the limits on a title and a caption count characters" {
  with_server(() => {
    ada = log_in("ada")
    for (text, limit) in [
      ("See the Coast by Rail", 500),
      ("A railway poster built around Lind's harbor scene.", 10_000),
    ] {
      expect ada.post("/records", poster.replace(text, "é".repeat(limit))).status() == 201
      expect ada.post("/records", poster.replace(text, "é".repeat(limit + 1))).status() == 400
    }
  })
}

// It leaves out the authors' dates, which the service fills in when it sends the record back.
fn with_authors(count: Int) -> Text {
  `{"title":"A","object":[{"name":"A","work":{"kind":"text","authors":[AUTHORS]}}]}`.replace(
    "AUTHORS",
    `{"name":"A"},`.repeat(count).trim_suffix(","),
  )
}

test "a large record can be read, and saved again" {
  with_server(() => {
    ada = log_in("ada")
    path = "/records/{draft(ada, with_authors(5_035))}"  // just under 64 KiB
    expect ada.put(path, revised(1, ada.get(path).json_at("record"))).status() == 200
  })
}

// Each step makes it a few bytes longer, and the service has next to nothing to fill in.
fn with_regions(count: Int) -> Text {
  permission = `{"grantor":"A","regions":{"only":[CODES"a"]},"uses":["display"],"size":"any_size","starts":"2020","lasts":"indefinitely"}`
  with_authors(0)
    .replace("}}]", "},\"permissions\":[{permission}]}]")
    .replace("CODES", `"a",`.repeat(count))
}

test "the largest record that either route accepts can be read, and sent to both" {
  (grows, is_new) = (each(true, false), each(true, false))
  with_server(() => {
    ada = log_in("ada")
    var fits = 0, too_many = 1 << 16, id = ""
    while too_many - fits > 1 {
      count = (fits + too_many) / 2
      record = if grows { with_authors(count) } else { with_regions(count) }
      saved = if is_new {
        ada.post("/records", record)
      } else {
        ada.put("/records/{draft(ada, poster)}", revised(1, record))
      }

      if saved.status() == 413 {
        too_many = count
      } else {
        fits = count
        id = saved.text_at("id")
      }
    }

    expect too_many < 1 << 16
    largest = ada.get("/records/{id}")
    (revision, record) = (largest.int_at("revision"), largest.json_at("record"))
    expect ada.put("/records/{id}", revised(revision, record)).status() == 200
    expect ada.post("/records", record).status() == 201
  })
}

test "when two catalogers revise the same revision, one is told to look again" {
  with_server(() => {
    staff = [hire("cato", "cataloger"), hire("cleo", "cataloger")]
    path = "/records/{draft(staff[0], poster)}"
    statuses = simulate(only: [], () => {
      tasks.map_index(2, i => staff[i].put(path, revised(1, poster)).status())
    })

    expect statuses.sorted() == [200, 409]
  })
}
