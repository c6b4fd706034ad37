// The routes for regions and their protection periods.
import json { Json }
import server/http { Request, Response }
import server/verbs { Verbs }
import ./access { Officer }
import ./names { Code, Line }
import ./protection { Period }
import ./state { database, Region }

pub fn add_routes(edit router: http.Router<Text>) { router.write("PUT /regions/:code", put) }

data RegionInput is Json { name: Line, periods: List<Period> } where periods.size <= 50
data RegionReply is Json { code: Text, name: Text, periods: List<Period> }

fn reply(code: Str, region: Region) -> RegionReply {
  RegionReply { code, name: region.name, periods: region.periods }
}

fn put(officer: Officer, request: Request, code: Code, input: RegionInput) -> Response {
  database.write(request, officer, (state, _) => {
    region = Region { name: input.name, periods: input.periods }
    state.regions.put(code, region)
    http.json_of(200, reply(code, region))
  })
}
