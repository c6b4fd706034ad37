// The terms in which each level of the search says what it has covered, and the lemmas that join
// them up.
part of upcoming

// True if `laws` has each region that's wanted, with its stored periods, and no other.
spec fn are_the_laws(laws: [Law], state: State, wanted: Wanted) -> Bool {
  (every law in laws {
    wanted.has_region(law.region)
      and state.regions.row(law.region) is some(region)
      and region.periods == law.periods
  })
    and every code: Code {
      if wanted.has_region(code) and state.regions.row(code) is not none {
        any law in laws { law.region == code }
      }
    }
}

// True if `occasions` pairs each of the laws with each use that's wanted, and has nothing else.
spec fn are_the_occasions(
  occasions: [Occasion],
  laws: [Law],
  state: State,
  wanted: Wanted,
  day: Date,
) -> Bool {
  (every occasion in occasions {
    wanted.has_use(occasion.use) and any law in laws {
      identical(occasion, state.occasion(law.region, law.periods, occasion.use, day))
    }
  })
    and every law in laws, use: Use {
      if wanted.has_use(use) {
        any occasion in occasions {
          identical(occasion, state.occasion(law.region, law.periods, use, day))
        }
      }
    }
}

spec fn is_of_release(event: Event, state: State, occasions: [Occasion], through: Date) -> Bool {
  state.releases.row(event.record) is some(release)
    and is_of_record(event, event.record, release.version.record, occasions, through)
}

spec fn is_of_record(
  event: Event,
  id: Str,
  record: Record,
  occasions: [Occasion],
  through: Date,
) -> Bool {
  event.record == id and any occasion in occasions { happens_to(event, record, occasion, through) }
}

proof fn searches_what_is_wanted(
  event: Event,
  state: State,
  wanted: Wanted,
  laws: [Law],
  occasions: [Occasion],
  today: Date,
  start: Date,
  through: Date,
) {
  require are_the_laws(laws, state, wanted),
    are_the_occasions(occasions, laws, state, wanted, start),
    today <= start
  claim is_of_release(event, state, occasions, through)
    == (start < event.on and is_upcoming(event, state, wanted, today, through))

  if state.releases.row(event.record) is some(release)
      and state.regions.row(event.region) is some(region) {
    now = state.occasion(event.region, region.periods, event.use, today)
    starting_later(event, release.version.record, now, start, through)
  }
}

// A search that starts later finds the same events, apart from those on the days that it skips.
proof fn starting_later(event: Event, record: Record, now: Occasion, start: Date, through: Date) {
  require now.day <= start
  claim happens_to(event, record, Occasion { ..now, day: start }, through)
    == (start < event.on and happens_to(event, record, now, through))
}
