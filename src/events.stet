// The openings and expirations that staff are shown, and how they're put in pages.
import json { Json }
import time { Date }
import ./names { Code }
import ./paging { PageSize }
import ./rights { Allowance, Use }

pub type EventKind = opening | expiration

pub data Event {
  on: Date,
  kind: EventKind,
  record: Text,
  title: Text,
  part: Code,
  region: Code,
  use: Use,
  before: Allowance,
  after: Allowance,
  agreements: List<Code>,
}

pub data Page is Json { events: List<Event>, next: Text? }

// ## Their order

pub spec fn position(on: Date, record: Str, part: Str, region: Str, use: Use) -> [u8] {
  time.date_text(on) + ".{record}.{part}.{region}.{use.name}".bytes
}

pub spec fn position_of(event: Event) -> [u8] {
  position(event.on, event.record, event.part, event.region, event.use)
}

// Events are sorted by this, so the last one on a page is the cursor for the next.
fn Event.position(self) -> Text {
  claim result.bytes == position_of(self)

  "{@on}.{@record}.{@part}.{@region}.{@use.name}"
}

spec fn begins_with_day(text: [u8], day: Date) -> Bool {
  text.size >= 10 and text[..10] == time.date_text(day)
}

proof fn days_decide_the_order(one: [u8], earlier: Date, other: [u8], later: Date) {
  require begins_with_day(one, earlier), begins_with_day(other, later), earlier < later
  claim one < other

  // The days' texts sort as the days do, and they settle the order in the first ten bytes.
  time.date_texts_sort_by_date(earlier, later)
  less_before(one, other, 10)
}

proof fn begins_with_its_day(event: Event) { claim begins_with_day(position_of(event), event.on) }

// **Soonest first.**
pub proof fn earlier_days_come_first(one: Event, other: Event) {
  require one.on < other.on
  claim position_of(one) < position_of(other)

  // Each position begins with its day.
  days_decide_the_order(position_of(one), one.on, position_of(other), other.on)
}

// **No event hides another.** A cursor that stood for two would skip one of them.
pub proof fn positions_are_unique(one: Event, other: Event) {
  require position_of(one) == position_of(other)
  claim (one.on, one.record, one.part, one.region, one.use)
    == (other.on, other.record, other.part, other.region, other.use)

  codes_have_no_dots(one)
  codes_have_no_dots(other)
}

proof fn codes_have_no_dots(event: Event) {
  claim not event.part.bytes.has('.')
    and not event.region.bytes.has('.')
    and not event.use.name.bytes.has('.')
}

// A cursor begins with its event's day, and the days before that were on earlier pages.
pub fn search_after(cursor: Str, today: Date) -> Date {
  claim result >= today
  claim every event: Event {
    if today < event.on <= result { position_of(event) < cursor.bytes }
  }

  day = Date.parse(cursor.cut('.').0) else return today
  prove every event: Event {
    if event.on < day { position_of(event) < cursor.bytes }
  } by {
    begins_with_its_day(event)
  }

  eve = day.plus_days(-1) else return today
  if eve > today { eve } else { today }
}

// ## Filling a page

// The soonest events after a cursor. It keeps one more than a page, to know if another follows.
pub type Soonest {
  pub readonly cursor: Text,
  pub readonly limit: PageSize,
  pub readonly kept: List<(Text, Event)> = [],
}
  claim @kept.size <= @limit + 1
  claim every (place, event) in @kept { place.bytes == position_of(event) and place > @cursor }
  claim every later in 0..@kept.size, earlier in 0..later { @kept[earlier].0 < @kept[later].0 }

pub fn Soonest.new(cursor: Str, limit: PageSize) -> Soonest { Soonest { cursor, limit } }

// True if the position is on an earlier page, is kept, or is left for a later page.
pub spec fn Soonest.accounts_for(self, place: [u8]) -> Bool {
  place <= @cursor.bytes
    or (any (other, _) in @kept { other.bytes == place })
    or (@kept.size > @limit and @kept[@limit].0.bytes < place)
}

pub fn Soonest.offer(edit self, take event: Event) {
  claim @accounts_for(position_of(event))
  claim every other: Event {
    if (old self).accounts_for(position_of(other)) { @accounts_for(position_of(other)) }
  }

  claim every entry in @kept { entry.1 == event or (old @kept).has(entry) }

  place = event.position()
  at = @kept.partition_point(((other, _)) => other < place)
  is_kept = at < @kept.size and @kept[at].0 == place
  if place <= @cursor or at > @limit or is_kept { return }
  @kept.insert(at, (place, event))
  @kept.truncate(@limit + 1)
}

// Once the page is full, no later day is worth searching.
pub fn Soonest.last_day(self, through: Date) -> Date {
  claim result == through or any (_, event) in @kept { result == event.on }
  claim every event: Event {
    if result < event.on <= through { @accounts_for(position_of(event)) }
  }

  if @kept.size <= @limit { return through }
  last = @kept[@limit].1
  prove every event: Event {
    if last.on < event.on { position_of(last) < position_of(event) }
  }

  last.on
}

// True if the page goes on from the cursor in order, with no event twice. If it names a next page,
// it's full, and that one goes on from its last event.
pub spec fn Page.is_in_order(self, cursor: Str, limit: PageSize) -> Bool {
  @events.size <= limit
    and (every event in @events { cursor.bytes < position_of(event) })
    and (every later in 0..@events.size, earlier in 0..later {
      position_of(@events[earlier]) < position_of(@events[later])
    })
    and (@next is not some(next)
      or (@events.size == limit and next.bytes == position_of(@events[limit - 1])))
}

// True if the position is on an earlier page, on this one or on a later one.
pub spec fn Page.accounts_for(self, place: [u8], cursor: Str) -> Bool {
  place <= cursor.bytes
    or (any event in @events { position_of(event) == place })
    or (@next is some(next) and next.bytes < place)
}

pub fn Soonest.page(self) -> Page {
  claim result.is_in_order(@cursor, @limit)
  claim every event in result.events {
    any (_, kept) in @kept { kept == event }
  }

  claim every event: Event {
    if @accounts_for(position_of(event)) { result.accounts_for(position_of(event), @cursor) }
  }

  next = if @kept.size > @limit { some(@kept[@limit - 1].0) } else { none }
  Page { events: @kept.first_items(@limit).map(((_, event)) => event), next }
}
