// The routes by which staff draft records.
import error
import json { Json }
import server/http { Created, Reply, Request, Response }
import server/verbs { Verbs }
import ./access { Cataloger }
import ./names { Code }
import ./record { Record }
import ./search { Search, Searching }
import ./state { database, Image, State, Version, unknown_agreement }

// Room for any record that's sent in 64 KiB, once its unknown dates and empty lists are filled in.
const max_record_bytes = 160 << 10

pub fn add_routes(edit router: http.Router<Text>) {
  router.read("GET /records", list)
  router.read("GET /records/:id", show)
  router.write("DELETE /records/:id", delete)

  // A client's JSON may be several times as long as ours, with its indents and escapes.
  router.with(http.Options { max_body: 1 << 20 }, group => {
    group.write("POST /records", create)
    group.write("PUT /records/:id", revise)
  })
}

data Summary is Json { id: Text, title: Text, revision: Int, released_revision: Int? }
data ListReply is Json { records: List<Summary>, next: Text? }

fn list(_: Cataloger, request: Request, searching: Searching) -> ListReply {
  (paging, q) = searching.split()
  search = Search(q)
  database.read(request, state => {
    page = state.drafts.all().page(paging.from, paging.limit, (id, draft) => {
      if not search.finds(draft.record) { return none }
      released_revision = state.released_revision(id)
      Summary { id, title: draft.record.title, revision: draft.revision, released_revision }
    })

    ListReply { records: page.items, next: page.next }
  })
}

data ImageReply { photograph: Text, width: Int, height: Int }

pub data DraftReply is Json {
  id: Text,
  revision: Int,
  released_revision: Int?,
  record: Record,
  images: List<ImageReply>,
}

pub fn reply(state: State, id: Str) -> DraftReply {
  draft = error.found(state.drafts.get(id))
  DraftReply {
    id,
    revision: draft.revision,
    released_revision: state.released_revision(id),
    record: draft.record,
    images: draft.images.map(image => {
      ImageReply {
        photograph: image.photograph,
        width: image.picture.width,
        height: image.picture.height,
      }
    }),
  }
}

fn show(_: Cataloger, request: Request, id: Str) -> DraftReply {
  database.read(request, state => reply(state, id))
}

// A record is measured as it's sent back, so that whatever can be read can be saved again.
fn check_size(record: Record) {
  if json.encode(record).size > max_record_bytes {
    fail error.new(413, "a record takes at most 160 KiB", code: "too_large")
  }
}

fn create(cataloger: Cataloger, request: Request, record: Record) -> Response {
  check_size(record)
  database.write(request, cataloger, (state, tx) => {
    if not state.has_agreements_of(record) { fail unknown_agreement() }
    id = tx.new_id()
    state.drafts.insert(id, Version { revision: 1, record })
    Created(reply(state, id)).respond()
  })
}

// `revision` is the one that the cataloger started from, so that they can't undo an edit that they
// haven't seen.
data Revised is Json { revision: Int, record: Record }

fn revise(cataloger: Cataloger, request: Request, id: Str, revised: Revised) -> Response {
  check_size(revised.record)
  database.write(request, cataloger, (state, _) => {
    draft = state.draft_at(id, revised.revision)
    if not state.has_agreements_of(revised.record) { fail unknown_agreement() }
    images = kept_images(draft, revised.record)
    state.drafts.put(id, Version { revision: draft.revision + 1, record: revised.record, images })
    http.json_of(200, reply(state, id))
  })
}

// Images go with their photograph's name. If the list of names changes, other layers under one of
// them could be a correction or another photograph, so the edit is refused.
fn kept_images(draft: Version, record: Record) -> List<Image> {
  images = draft.images.filter(image => record.has_photograph(image.photograph))
  if record.photograph_names() == draft.record.photograph_names() { return images }
  for image in images {
    name = image.photograph
    if record.photograph(name) != draft.record.photograph(name) { fail ambiguous_edit(name) }
  }

  images
}

// The message is logged too, which is safe since a name is only a short code.
fn ambiguous_edit(name: Code) -> error.Error {
  message = error.any_text(
    "photograph {name} has images, so make separate edits for its layers and for the list of names"
  )
  error.conflict(message, code: "ambiguous_edit")
}

fn delete(cataloger: Cataloger, request: Request, id: Str) -> Response {
  database.write(request, cataloger, (state, _) => {
    if not state.drafts.has(id) { fail error.not_found() }
    if state.releases.has(id) {
      fail error.conflict("withdraw its release first", code: "released")
    }

    state.drafts.remove(id)
    http.empty(204)
  })
}
