// The routes by which staff keep the agreements that records share.
import error
import json { Json }
import server/http { Request, Response }
import server/verbs { Verbs }
import ./access { Cataloger, Officer }
import ./names { Code, Line }
import ./paging { Paging }
import ./revisions
import ./rights { Permission }
import ./shared_terms { Agreement, Clause }
import ./state { database, State }

pub fn add_routes(edit router: http.Router<Text>) {
  router.read("GET /agreements", list)
  router.read("GET /agreements/:code", show)
  router.read("GET /agreements/:code/records", list_records)
  router.write("DELETE /agreements/:code", delete)
  router.write("PUT /agreements/:code/suspension", suspend)
  router.write("DELETE /agreements/:code/suspension", lift)

  // As much as for a record, so that any layer's permissions can be moved to an agreement.
  router.with(http.Options { max_body: 1 << 20, cpu: 2s }, group => {
    group.write("PUT /agreements/:code", save)
  })
}

data AgreementReply is Json {
  code: Text,
  name: Text,
  permissions: List<Permission>,
  revision: Int,
  suspended: Bool,
}

fn reply(state: State, code: Str) -> AgreementReply {
  terms = error.found(state.agreements.terms.get(code))
  AgreementReply {
    code,
    name: terms.name,
    permissions: terms.clauses.map(clause => clause.permission),
    revision: terms.revision,
    suspended: state.agreements.suspended.has(code),
  }
}

fn show(_: Cataloger, request: Request, code: Code) -> AgreementReply {
  database.read(request, state => reply(state, code))
}

data ListReply is Json { agreements: List<AgreementReply>, next: Text? }

fn list(_: Cataloger, request: Request, paging: Paging) -> ListReply {
  database.read(request, state => {
    page =
      state.agreements.terms.all().page(paging.from, paging.limit, (code, _) => reply(state, code))
    ListReply { agreements: page.items, next: page.next }
  })
}

data RecordReply { id: Text, title: Text, in_draft: Bool, in_release: Bool }
data RecordsReply is Json { records: List<RecordReply>, next: Text? }

// The cursor is the last id on a page.
fn list_records(_: Cataloger, request: Request, code: Code, paging: Paging) -> RecordsReply {
  Paging { from, limit } = paging
  database.read(request, state => {
    if not state.agreements.has(code) { fail error.not_found() }

    // One more than a page tells whether another follows.
    drafts = state.drafts.all_with_key(it => it.agreement, code).after(from).limit(limit + 1).keys()
    releases =
      state.releases.all_with_key(it => it.agreement, code).after(from).limit(limit + 1).keys()
    ids = Set.of(drafts + releases).keys().sorted()
    records = ids.first_items(limit).map(id => RecordReply {
      id,
      title: state.drafts.read(id, draft => draft.record.title)
        else panic("a released record stays in the catalog"),
      in_draft: drafts.has(id),
      in_release: releases.has(id),
    })

    RecordsReply { records, next: if ids.size > limit { ids[limit - 1] } else { none } }
  })
}

// `revision` is the one that it replaces, or 0 if it's new.
data Revised is Json { name: Line, permissions: List<Clause>, revision: Int }
  where permissions.size <= 20, "an agreement has at most 20 permissions"

fn save(officer: Officer, request: Request, code: Code, revised: Revised) -> Response {
  Revised { name, permissions, revision } = revised
  database.write(request, officer, (state, _) => {
    revisions.check_is_latest(:agreement, revision, state.agreements.terms.get(code)?.revision)
    terms = Agreement { name, clauses: permissions, revision: revision + 1 }
    state.agreements.terms.put(code, Frozen.of(terms))
    http.json_of(200, reply(state, code))
  })
}

fn delete(officer: Officer, request: Request, code: Code) -> Response {
  database.write(request, officer, (state, _) => {
    if not state.agreements.has(code) { fail error.not_found() }
    if state.is_in_use(code) {
      fail error.conflict("a draft or a release still names it", code: "in_use")
    }

    state.agreements.terms.remove(code)
    state.agreements.suspended.remove(code)
    http.empty(204)
  })
}

// Like a withdrawal, it only takes things down, so it needn't wait for an officer or disk space.
fn suspend(cataloger: Cataloger, request: Request, code: Code) -> Response {
  database.write(request, cataloger, (state, tx) => {
    tx.allow_when_full()
    if not state.agreements.has(code) { fail error.not_found() }
    state.agreements.suspend(code)
    http.json_of(200, reply(state, code))
  })
}

fn lift(officer: Officer, request: Request, code: Code) -> Response {
  database.write(request, officer, (state, _) => {
    state.agreements.suspended.remove(code)
    http.json_of(200, reply(state, code))
  })
}
