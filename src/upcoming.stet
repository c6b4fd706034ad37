// The route that shows staff the openings and expirations ahead for released records.
import json { Json }
import time { Date }
import server/http { Request }
import server/verbs { Verbs }
import ./access { Cataloger }
import ./names { Code, PageSize }
import ./record { Record }
import ./rights { Allowance, Layer, Occasion, Use }
import ./schedule
import ./state { database, State }

pub fn add_routes(edit router: http.Router<Text>) { router.read("GET /upcoming", list) }

// With no region or use, it covers them all. With no `through`, it covers a year.
data Wanted is http.Query {
  region: Code?,
  use: Use?,
  through: Date?,
  from: Text = "",
  limit: PageSize = 50,
}

type EventKind = opening | expiration

data Event {
  on: Date,
  kind: EventKind,
  record: Text,
  title: Text,
  part: Text,
  region: Text,
  use: Use,
  before: Allowance,
  after: Allowance,
}

data ListReply is Json { events: List<Event>, next: Text? }

// Events are sorted by this, so the last one on a page is the cursor for the next.
fn Event.position(self) -> Text { "{@on}.{@record}.{@part}.{@region}.{@use.name}" }

// The soonest events after a cursor. It keeps one more than a page, to know if another follows.
type Soonest { cursor: Text, limit: PageSize, kept: List<(Text, Event)> = [] }

fn Soonest.offer(edit self, take event: Event) {
  position = event.position()
  at = @kept.partition_point(((other, _)) => other < position)
  if position <= @cursor or at > @limit { return }
  @kept.insert(at, (position, event))
  @kept.truncate(@limit + 1)
}

// Once the page is full, no later day is worth searching.
fn Soonest.last_day(self, through: Date) -> Date {
  if @kept.size > @limit { @kept[@limit].1.on } else { through }
}

fn Soonest.page(self) -> ListReply {
  next = if @kept.size > @limit { some(@kept[@limit - 1].0) } else { none }
  ListReply { events: @kept.first_items(@limit).map(((_, event)) => event), next }
}

// A cursor begins with its event's day, and the days before that were on earlier pages.
fn search_after(cursor: Str, today: Date) -> Date {
  eve = Date.parse(cursor.cut('.').0)?.plus_days(-1) else return today
  if eve > today { eve } else { today }
}

fn list(_: Cataloger, request: Request, wanted: Wanted) -> ListReply {
  today = time.date(Clock.now())
  through = wanted.through else today.plus_months(12) else panic("the clock is past the year 9998")
  database.read(request, state => {
    regions = if wanted.region is some(code) { [copy code] } else { state.regions.all().keys() }
    laws = regions.map(code => (code, state.periods_in(code)))
    var occasions = List<Occasion>()
    for (region, periods) in laws {
      for use in Use.all {
        if wanted.use is none or wanted.use == use {
          occasions.push(Occasion { region, periods, use, day: search_after(wanted.from, today) })
        }
      }
    }

    var soonest = Soonest { cursor: wanted.from, limit: wanted.limit }
    for row in state.releases.all() {
      soonest.search(row.key(), row.value().version.record, occasions, through)
    }

    soonest.page()
  })
}

fn Soonest.search(edit self, id: Str, record: Record, occasions: [Occasion], through: Date) {
  for (part, layers) in record.parts() {
    for occasion in occasions {
      for change in schedule.changes(layers, occasion, @last_day(through)) {
        @offer(Event {
          on: change.day,
          kind: if change.is_opening() { :opening } else { :expiration },
          record: id,
          title: record.title,
          part,
          region: occasion.region,
          use: occasion.use,
          before: change.before,
          after: change.after,
        })
      }
    }
  }
}
