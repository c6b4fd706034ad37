// The routes for visitors. They read only releases, and decide afresh on each request.
import error
import json { Json }
import time { Date }
import server/http { Anyone, Request, Response }
import server/verbs { Verbs }
import ./names { Code, PageSize }
import ./publication { ShownCaption, ShownPhotograph }
import ./rights { Occasion, Use }
import ./state { database, Version }

pub fn add_routes(edit router: http.Router<Text>) {
  router.read("GET /collection", list)
  router.read("GET /collection/:id", show)
}

data Purpose is http.Query { region: Code, use: Use }
data Wanted is http.Query { from: Text = "", limit: PageSize = 50 }

data RecordReply is Json {
  id: Text,
  title: Text,
  photographs: List<ShownPhotograph>,
  captions: List<ShownCaption>,
  credits: List<Text>,
}

data ListReply is Json { records: List<RecordReply>, next: Text? }

// Returns none if no part may be shown.
fn reply(id: Str, version: Version, occasion: Occasion) -> RecordReply? {
  shown = publication.publish(version.record, occasion)
  if shown.is_empty() { return none }
  RecordReply {
    id,
    title: version.record.title,
    photographs: shown.photographs,
    captions: shown.captions,
    credits: shown.credits,
  }
}

fn list(_: Anyone, request: Request, purpose: Purpose, wanted: Wanted) -> Response {
  day = time.date(Clock.now())
  page = database.read(request, state => {
    periods = state.periods_in(purpose.region)
    occasion = Occasion { region: purpose.region, periods, use: purpose.use, day }
    state.releases.all()
      .page(wanted.from, wanted.limit, (id, release) => reply(id, release.version, occasion))
  })

  uncached(http.json_of(200, ListReply { records: page.items, next: page.next }))
}

// A record that's withheld gets the same 404 as one that doesn't exist.
fn show(_: Anyone, request: Request, id: Str, purpose: Purpose) -> Response {
  day = time.date(Clock.now())
  record = database.read(request, state => {
    periods = state.periods_in(purpose.region)
    occasion = Occasion { region: purpose.region, periods, use: purpose.use, day }
    release = error.found(state.releases.get(id))
    error.found(reply(id, release.version, occasion))
  })

  uncached(http.json_of(200, record))
}

// A cached copy would outlive an expired permission.
fn uncached(take response: Response) -> Response { response.header("cache-control", "no-store") }
