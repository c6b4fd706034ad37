// The routes for regions and their protection periods.
import error
import json { Json }
import server/http { Anyone, Request, Response }
import server/verbs { Verbs }
import ./access { Officer }
import ./names { Code, Line }
import ./protection { Period }
import ./state { database, Region }

pub fn add_routes(edit router: http.Router<Text>) {
  router.read("GET /regions", list)
  router.write("PUT /regions/:code", put)
  router.write("DELETE /regions/:code", delete)
}

data RegionInput is Json { name: Line, periods: List<Period> } where periods.size <= 50
data RegionReply is Json { code: Text, name: Text, periods: List<Period> }

fn reply(code: Str, region: Region) -> RegionReply {
  RegionReply { code, name: region.name, periods: region.periods }
}

data ListReply is Json { regions: List<RegionReply> }

// Visitors need the codes, and the periods are only what the law says.
fn list(_: Anyone, request: Request) -> ListReply {
  database.read(request, state => {
    ListReply { regions: state.regions.all().map(row => reply(row.key(), row.value())) }
  })
}

fn put(officer: Officer, request: Request, code: Code, input: RegionInput) -> Response {
  database.write(request, officer, (state, _) => {
    region = Region { name: input.name, periods: input.periods }
    state.regions.put(code, region)
    http.json_of(200, reply(code, region))
  })
}

fn delete(officer: Officer, request: Request, code: Code) -> Response {
  database.write(request, officer, (state, _) => {
    if not state.regions.has(code) { fail error.not_found() }
    state.regions.remove(code)
    http.empty(204)
  })
}
