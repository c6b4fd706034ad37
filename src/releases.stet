// The routes that approve a revision for visitors, and withdraw it.
import error
import json { Json }
import server/http { Request, Response }
import server/verbs { Verbs }
import ./access { Cataloger, Officer }
import ./record { Record }
import ./state { database, Release }

pub fn add_routes(edit router: http.Router<Text>) {
  router.read("GET /records/:id/release", show)
  router.write("PUT /records/:id/release", approve)
  router.write("DELETE /records/:id/release", withdraw)
}

data ReleaseReply is Json {
  id: Text,
  revision: Int,
  approved_by: Text,
  approved_at: Moment,
  record: Record,
}

fn reply(id: Str, release: Release) -> ReleaseReply {
  Release { version, approved_by, approved_at } = release
  ReleaseReply { id, revision: version.revision, approved_by, approved_at, record: version.record }
}

fn show(_: Cataloger, request: Request, id: Str) -> ReleaseReply {
  database.read(request, state => reply(id, error.found(state.releases.get(id))))
}

// The officer names the revision that they read, so that a later edit can't ride on their approval.
data Approval is Json { revision: Int }

fn approve(officer: Officer, request: Request, id: Str, approval: Approval) -> Response {
  database.write(request, officer, (state, tx) => {
    version = state.draft_at(id, approval.revision)
    release = Release { version, approved_by: tx.user_id, approved_at: tx.now }
    state.releases.put(id, release)
    http.json_of(200, reply(id, release))
  })
}

// Taking a record down harms nobody's rights, so it needn't wait for an officer or for disk space.
fn withdraw(cataloger: Cataloger, request: Request, id: Str) -> Response {
  database.write(request, cataloger, (state, tx) => {
    tx.allow_when_full()
    if not state.releases.has(id) { fail error.not_found() }
    state.releases.remove(id)
    http.empty(204)
  })
}
