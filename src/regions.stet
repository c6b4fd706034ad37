// The routes for regions and their protection periods.
import error
import json { Json }
import server/http { Anyone, Request, Response }
import server/verbs { Verbs }
import ./access { Officer }
import ./names { Code, Line }
import ./protection { Period }
import ./revisions
import ./state { database, Region, State }

pub fn add_routes(edit router: http.Router<Text>) {
  router.read("GET /regions", list)
  router.write("PUT /regions/:code", put)
  router.write("DELETE /regions/:code", delete)
}

// `revision` is the one that it replaces, or 0 if it's new.
data RegionInput is Json { name: Line, periods: List<Period>, revision: Int = 0 }
  where periods.size <= 50

data RegionReply is Json { code: Text, name: Text, periods: List<Period>, revision: Int }

fn reply(code: Str, region: Region) -> RegionReply {
  RegionReply { code, name: region.name, periods: region.periods, revision: region.revision }
}

data ListReply is Json { regions: List<RegionReply> }

// Visitors need the codes, and the periods are only what the law says.
fn list(_: Anyone, request: Request) -> ListReply {
  database.read(request, state => {
    ListReply { regions: state.regions.all().map(row => reply(row.key(), row.value())) }
  })
}

fn put(officer: Officer, request: Request, code: Code, input: RegionInput) -> Response {
  database.write(request, officer, (state, _) => {
    http.json_of(200, reply(code, save(edit state, code, input)))
  })
}

// **A save replaces only the revision that it names,** so nobody undoes periods they haven't seen.
fn save(edit state: State, code: Code, input: RegionInput) -> Region {
  claim succeeds == (input.revision == ((old state).regions.row(code)?.revision else 0))
  claim if succeeds {
    result.name == input.name and result.periods == input.periods
  }

  claim if succeeds { state.regions.row(code) == some(result) }
  claim state.regions.differs_only_at((old state).regions, code)
  claim if fails { identical(state, old state) }

  revisions.check_is_latest(:region, input.revision, state.regions.get(code)?.revision)
  region = Region { name: input.name, periods: input.periods, revision: input.revision + 1 }
  state.regions.put(code, region)
  region
}

fn delete(officer: Officer, request: Request, code: Code) -> Response {
  database.write(request, officer, (state, _) => {
    if not state.regions.has(code) { fail error.not_found() }
    state.regions.remove(code)
    http.empty(204)
  })
}
