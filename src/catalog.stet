// The routes by which staff draft records.
import error
import json { Json }
import server/http { Created, Reply, Request, Response }
import server/verbs { Verbs }
import ./access { Cataloger }
import ./names { PageSize }
import ./record { Record }
import ./state { database, State, Version }

pub fn add_routes(edit router: http.Router<Text>) {
  router.read("GET /records", list)
  router.write("POST /records", create)
  router.read("GET /records/:id", show)
  router.write("PUT /records/:id", revise)
  router.write("DELETE /records/:id", delete)
}

data Wanted is http.Query { from: Text = "", limit: PageSize = 50 }
data Summary is Json { id: Text, title: Text, revision: Int, released_revision: Int? }
data ListReply is Json { records: List<Summary>, next: Text? }

fn list(_: Cataloger, request: Request, wanted: Wanted) -> ListReply {
  database.read(request, state => {
    page = state.drafts.all().page(wanted.from, wanted.limit, (id, draft) => {
      released_revision = state.released_revision(id)
      Summary { id, title: draft.record.title, revision: draft.revision, released_revision }
    })

    ListReply { records: page.items, next: page.next }
  })
}

data ImageReply { photograph: Text, width: Int, height: Int }

pub data DraftReply is Json {
  id: Text,
  revision: Int,
  released_revision: Int?,
  record: Record,
  images: List<ImageReply>,
}

pub fn reply(state: State, id: Str) -> DraftReply {
  draft = error.found(state.drafts.get(id))
  DraftReply {
    id,
    revision: draft.revision,
    released_revision: state.released_revision(id),
    record: draft.record,
    images: draft.images.map(image => {
      ImageReply {
        photograph: image.photograph,
        width: image.picture.width,
        height: image.picture.height,
      }
    }),
  }
}

fn show(_: Cataloger, request: Request, id: Str) -> DraftReply {
  database.read(request, state => reply(state, id))
}

fn create(cataloger: Cataloger, request: Request, record: Record) -> Response {
  database.write(request, cataloger, (state, tx) => {
    id = tx.new_id()
    state.drafts.insert(id, Version { revision: 1, record })
    Created(reply(state, id)).respond()
  })
}

// `revision` is the one that the cataloger started from, so that they can't undo an edit that they
// haven't seen.
data Revised is Json { revision: Int, record: Record }

fn revise(cataloger: Cataloger, request: Request, id: Str, revised: Revised) -> Response {
  database.write(request, cataloger, (state, _) => {
    draft = state.draft_at(id, revised.revision)
    images = draft.images.filter(image => revised.record.has_photograph(image.photograph))
    state.drafts.put(id, Version { revision: draft.revision + 1, record: revised.record, images })
    http.json_of(200, reply(state, id))
  })
}

fn delete(cataloger: Cataloger, request: Request, id: Str) -> Response {
  database.write(request, cataloger, (state, _) => {
    if not state.drafts.has(id) { fail error.not_found() }
    if state.releases.has(id) {
      fail error.conflict("withdraw its release first", code: "released")
    }

    state.drafts.remove(id)
    http.empty(204)
  })
}
