// The terms in which each level of the search says what it has covered, and the lemmas that join
// them up.
part of upcoming

// True if `regions` has the code of each region that's wanted, and no other.
spec fn are_the_regions(regions: [Text], state: State, wanted: Wanted) -> Bool {
  (every code in regions { wanted.has_region(code) }) and every code: Code {
    if wanted.has_region(code) and state.regions.row(code) is not none { regions.has(code) }
  }
}

// True if `occasions` pairs each of the regions with each use that's wanted, and has nothing else.
spec fn are_the_occasions(
  occasions: [Occasion],
  regions: [Text],
  state: State,
  wanted: Wanted,
  day: Date,
) -> Bool {
  (every occasion in occasions {
    wanted.has_use(occasion.use)
      and any code in regions { is_stored(occasion, state, code, occasion.use, day) }
  })
    and every code in regions, use: Use {
      if wanted.has_use(use) {
        any occasion in occasions { is_stored(occasion, state, code, use, day) }
      }
    }
}

// True if it's the occasion for that region, use and day, under the stored periods and agreements.
spec fn is_stored(occasion: Occasion, state: State, code: Str, use: Use, day: Date) -> Bool {
  state.regions.row(code) is some(region)
    and identical(occasion, state.occasion_under(region.periods, code, use, day))
}

spec fn is_of_release(event: Event, state: State, occasions: [Occasion], through: Date) -> Bool {
  state.releases.row(event.record) is some(release)
    and is_of_record(event, event.record, release.version.record, occasions, through)
}

spec fn is_of_record(
  event: Event,
  id: Str,
  record: Record,
  occasions: [Occasion],
  through: Date,
) -> Bool {
  event.record == id and any occasion in occasions { happens_to(event, record, occasion, through) }
}

proof fn searches_what_is_wanted(
  event: Event,
  state: State,
  wanted: Wanted,
  regions: [Text],
  occasions: [Occasion],
  today: Date,
  start: Date,
  through: Date,
) {
  require are_the_regions(regions, state, wanted),
    are_the_occasions(occasions, regions, state, wanted, start),
    today <= start
  claim is_of_release(event, state, occasions, through)
    == (start < event.on and is_upcoming(event, state, wanted, today, through))

  if state.releases.row(event.record) is some(release)
      and state.regions.row(event.region) is some(region) {
    now = state.occasion_under(region.periods, event.region, event.use, today)
    starting_later(event, release.version.record, now, start, through)
  }
}

// A search that starts later finds the same events, apart from those on the days that it skips.
proof fn starting_later(event: Event, record: Record, now: Occasion, start: Date, through: Date) {
  require now.day <= start
  claim happens_to(event, record, Occasion { ..now, day: start }, through)
    == (start < event.on and happens_to(event, record, now, through))
}
