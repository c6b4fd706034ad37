// The route that shows staff the openings and expirations ahead for released records.
import time { Date }
import server/http { Request }
import server/verbs { Verbs }
import ./access { Cataloger }
import ./events { Event, Page, Soonest, search_after }
import ./names { Code, PageSize }
import ./record { Record }
import ./rights { Occasion, Use }
import ./schedule
import ./state { database, State }

pub fn add_routes(edit router: http.Router<Text>) { router.read("GET /upcoming", list) }

// With no region or use, it covers them all. With no `through`, it covers a year.
data Wanted is http.Query {
  region: Code?,
  use: Use?,
  through: Date?,
  from: Text = "",
  limit: PageSize = 50,
}

fn list(_: Cataloger, request: Request, wanted: Wanted) -> Page {
  today = time.date(Clock.now())
  through = wanted.through else today.plus_months(12) else panic("the clock is past the year 9998")
  database.read(request, state => {
    regions = if wanted.region is some(code) { [copy code] } else { state.regions.all().keys() }
    laws = regions.map(code => (code, state.periods_in(code)))
    var occasions = List<Occasion>()
    for (region, periods) in laws {
      for use in Use.all {
        if wanted.use is none or wanted.use == use {
          occasions.push(Occasion { region, periods, use, day: search_after(wanted.from, today) })
        }
      }
    }

    var soonest = Soonest(wanted.from, wanted.limit)
    for row in state.releases.all() {
      search(edit soonest, row.key(), row.value().version.record, occasions, through)
    }

    soonest.page()
  })
}

fn search(edit soonest: Soonest, id: Str, record: Record, occasions: [Occasion], through: Date) {
  for (part, layers) in record.parts() {
    for occasion in occasions {
      for change in schedule.changes(layers, occasion, soonest.last_day(through)) {
        soonest.offer(Event {
          on: change.day,
          kind: if change.is_opening() { :opening } else { :expiration },
          record: id,
          title: record.title,
          part,
          region: occasion.region,
          use: occasion.use,
          before: change.before,
          after: change.after,
        })
      }
    }
  }
}
