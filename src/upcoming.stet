// The route that shows staff the openings and expirations ahead for released records.
part proofs/upcoming

import format { Flat }
import time { Date }
import server/http { Request }
import server/verbs { Verbs }
import ./access { Cataloger }
import ./causes { are_the_causes }
import ./events { Event, Page, Soonest, position_of, search_after }
import ./names { Code }
import ./paging { Paging }
import ./record { PartKind, Record }
import ./rights { Layer, Occasion, Use }
import ./schedule { is_true }
import ./timeline { Change, gains }
import ./state { database, State, unknown_agreement }

pub fn add_routes(edit router: http.Router<Text>) { router.read("GET /upcoming", list) }

// With no region, use or agreement, it covers them all. With no `through`, it covers a year.
data Wanted is http.Query {
  region: Code?,
  use: Use?,
  agreement: Code?,
  through: Date?,
  paging: Flat<Paging>,
}

// ## The rule, as the claims state it

// True if the event happens to the layers as it says, after the occasion's day and by `through`.
spec fn happens(
  event: Event,
  layers: [Layer],
  kind: PartKind,
  occasion: Occasion,
  through: Date,
) -> Bool {
  event.region == occasion.region
    and event.use == occasion.use
    and occasion.day < event.on <= through
    and is_true(
      Change { day: event.on, before: event.before, after: event.after },
      layers,
      kind,
      occasion,
    )
    and (event.kind is :opening) == gains(event.before, event.after)
}

// True if it happens to the part that it names, which for a photograph includes the object.
spec fn happens_to(event: Event, record: Record, occasion: Occasion, through: Date) -> Bool {
  event.title == record.title
    and are_the_causes(event.agreements, event.part, record, Occasion { ..occasion, day: event.on })
    and ((any photograph in record.photographs {
      event.part == photograph.name
        and happens(event, photograph.layers + record.object, :photograph, occasion, through)
    })
      or any caption in record.captions {
        event.part == caption.name and happens(event, caption.layers, :caption, occasion, through)
      })
}

spec fn Wanted.has_region(self, code: Str) -> Bool { @region is not some(only) or only == code }
spec fn Wanted.has_use(self, use: Use) -> Bool { @use is not some(only) or only == use }

spec fn Wanted.has_agreement(self, event: Event) -> Bool {
  @agreement is not some(only) or event.agreements.has(only)
}

// True if it's still to happen to a released record, in a region and for a use that are wanted.
spec fn is_upcoming(
  event: Event,
  state: State,
  wanted: Wanted,
  today: Date,
  through: Date,
) -> Bool {
  wanted.has_region(event.region)
    and wanted.has_use(event.use)
    and state.releases.row(event.record) is some(release)
    and state.regions.row(event.region) is some(region)
    and happens_to(
      event,
      release.version.record,
      state.occasion_under(region.periods, event.region, event.use, today),
      through,
    )
}

// ## Working it out

fn list(_: Cataloger, request: Request, wanted: Wanted) -> Page {
  today = time.date(Clock.now())
  through = wanted.through else today.plus_months(12) else panic("the clock is past the year 9998")
  database.read(request, state => find_page(state, wanted, today, through))
}

fn find_page(state: State, wanted: Wanted, today: Date, through: Date) -> Page {
  claim fails
    == ((wanted.region is some(region) and state.regions.row(region) is none)
      or (wanted.agreement is some(code) and state.agreements.terms.row(code) is none))

  // **No surprises.** Each event is on this page, unless it's before the cursor or after `next`.
  claim if succeeds {
    every event: Event {
      if is_upcoming(event, state, wanted, today, through) and wanted.has_agreement(event) {
        result.accounts_for(position_of(event), wanted.paging.value.from)
      }
    }
  }

  // **No false alarms.** Each one that's listed happens as it's described.
  claim if succeeds {
    every event in result.events {
      is_upcoming(event, state, wanted, today, through) and wanted.has_agreement(event)
    }
  }

  // **Soonest first, and none twice.**
  claim if succeeds {
    result.is_in_order(wanted.paging.value.from, wanted.paging.value.limit)
  }

  start = search_after(wanted.paging.value.from, today)
  regions: List<Text> = if wanted.region is some(only) {
    [only]
  } else {
    state.regions.all().keys()
  }

  occasions = occasions_in(regions, state, wanted, start)
  if wanted.agreement is some(code) and not state.agreements.has(code) { fail unknown_agreement() }

  soonest = search_releases(state, wanted, occasions, through)
  prove every event: Event {
    is_of_release(event, state, occasions, through)
      == (start < event.on and is_upcoming(event, state, wanted, today, through))
  } by {
    searches_what_is_wanted(event, state, wanted, regions, occasions, today, start, through)
  }

  soonest.page()
}

fn occasions_in(regions: [Text], state: State, wanted: Wanted, day: Date) -> List<Occasion> {
  claim succeeds == every code in regions { state.regions.row(code) is not none }
  claim if succeeds { are_the_occasions(result, regions, state, wanted, day) }

  var occasions = List<Occasion>()
  for region in regions {
    occasion = state.occasion(region, :display, day)
    for use in Use.all {
      if wanted.use is none or wanted.use == use { occasions.push(Occasion { ..occasion, use }) }
    }
  }

  occasions
}

fn search_releases(state: State, wanted: Wanted, occasions: [Occasion], through: Date) -> Soonest {
  claim result.cursor == wanted.paging.value.from and result.limit == wanted.paging.value.limit
  claim every event: Event {
    if is_of_release(event, state, occasions, through) and wanted.has_agreement(event) {
      result.accounts_for(position_of(event))
    }
  }

  claim every (_, event) in result.kept {
    is_of_release(event, state, occasions, through) and wanted.has_agreement(event)
  }

  var soonest = Soonest(wanted.paging.value.from, wanted.paging.value.limit)
  for row in state.releases.all() {
    invariant every event: Event {
      if is_of_release(event, state, occasions, through)
          and wanted.has_agreement(event)
          and not _rest.rows_left().has(event.record) {
        soonest.accounts_for(position_of(event))
      }
    }

    search(edit soonest, row.key(), row.value().version.record, wanted, occasions, through)
  }

  soonest
}

fn search(
  edit soonest: Soonest,
  id: Str,
  record: Record,
  wanted: Wanted,
  occasions: [Occasion],
  through: Date,
) {
  proved require every (_, event) in soonest.kept { event.on <= through }
  claim every event: Event {
    if (old soonest).accounts_for(position_of(event))
        or (is_of_record(event, id, record, occasions, through) and wanted.has_agreement(event)) {
      soonest.accounts_for(position_of(event))
    }
  }

  claim every entry in soonest.kept {
    (old soonest.kept).has(entry)
      or (is_of_record(entry.1, id, record, occasions, through) and wanted.has_agreement(entry.1))
  }

  if wanted.agreement is some(code) and not record.codes().has(code) { return }
  for at, occasion in occasions {
    // Each occasion adds its own events, and none that was accounted for is lost.
    invariant every event: Event {
      if (old soonest).accounts_for(position_of(event))
          or (is_of_record(event, id, record, occasions[..at], through)
            and wanted.has_agreement(event)) {
        soonest.accounts_for(position_of(event))
      }
    }

    search_occasion(edit soonest, id, record, wanted, occasion, through)
  }
}

fn search_occasion(
  edit soonest: Soonest,
  id: Str,
  record: Record,
  wanted: Wanted,
  occasion: Occasion,
  through: Date,
) {
  proved require every (_, event) in soonest.kept { event.on <= through }
  claim every event: Event {
    if (old soonest).accounts_for(position_of(event))
        or (event.record == id
          and happens_to(event, record, occasion, through)
          and wanted.has_agreement(event)) {
      soonest.accounts_for(position_of(event))
    }
  }

  claim every entry in soonest.kept {
    (old soonest.kept).has(entry)
      or (entry.1.record == id
        and happens_to(entry.1, record, occasion, through)
        and wanted.has_agreement(entry.1))
  }

  changes = schedule.changes(record, occasion, soonest.last_day(through))
  for at, (part, change) in changes {
    invariant every event: Event {
      if (old soonest).accounts_for(position_of(event)) { soonest.accounts_for(position_of(event)) }
    }

    invariant every (name, earlier) in changes[..at], event: Event {
      if event.on == earlier.day
          and event.part == name
          and event.record == id
          and event.region == occasion.region
          and event.use == occasion.use
          and (wanted.agreement is not some(only)
            or causes.is_cause(only, name, record, Occasion { ..occasion, day: earlier.day })) {
        soonest.accounts_for(position_of(event))
      }
    }

    if change.day > soonest.last_day(through) { continue }  // The page has filled up since.
    then = Occasion { ..occasion, day: change.day }
    if wanted.agreement is some(code) and not causes.is_behind(code, part, record, then) {
      continue
    }

    soonest.offer(Event {
      on: change.day,
      kind: if change.is_opening() { :opening } else { :expiration },
      record: id,
      title: record.title,
      part,
      region: occasion.region,
      use: occasion.use,
      before: change.before,
      after: change.after,
      agreements: causes.agreements_behind(part, record, then),
    })
  }
}
