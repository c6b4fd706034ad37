// The coming days on which a record's parts will allow more, or less.
import time { Date }
import ./agreement { grants }
import ./names { Code }
import ./record { Record }
import ./rights { Allowance, Layer, Occasion, Permission, Length, fits, permits, surely_covers }
import ./timeline { Change, Timeline, in_order, is_eve_of }

// ## The rule, as the claims state it

spec fn allows(layers: [Layer], occasion: Occasion, day: Date, pixels: Int) -> Bool {
  every layer in layers { permits(layer, Occasion { ..occasion, day }, pixels) }
}

pub spec fn is_true(change: Change, layers: [Layer], occasion: Occasion) -> Bool {
  change.before != change.after and every eve: Date, pixels: Length {
    if is_eve_of(eve, change.day) {
      fits(pixels, change.before) == allows(layers, occasion, eve, pixels)
        and fits(pixels, change.after) == allows(layers, occasion, change.day, pixels)
    }
  }
}

// True if it happens to the layers after the occasion's day, and by `last`.
pub spec fn is_coming(change: Change, layers: [Layer], occasion: Occasion, last: Date) -> Bool {
  occasion.day < change.day <= last and is_true(change, layers, occasion)
}

// True if it happens to the part of that name, which for a photograph includes the object.
pub spec fn is_coming_to(
  part: Str,
  change: Change,
  record: Record,
  occasion: Occasion,
  last: Date,
) -> Bool {
  (any photograph in record.photographs {
    part == photograph.name and is_coming(change, photograph.layers + record.object, occasion, last)
  })
    or any caption in record.captions {
      part == caption.name and is_coming(change, caption.layers, occasion.for_caption(), last)
    }
}

// True if the timeline gives what the layers allow, from the occasion's day through `last`.
spec fn follows(allowed: Timeline, layers: [Layer], occasion: Occasion, last: Date) -> Bool {
  (every change in allowed.changes { occasion.day < change.day <= last })
    and every day: Date, pixels: Length {
      if occasion.day <= day <= last {
        fits(pixels, allowed.on(day)) == allows(layers, occasion, day, pixels)
      }
    }
}

// ## Working it out

// Returns each change after the occasion's day, up to and including `last`, with its part's name.
pub fn changes(record: Record, occasion: Occasion, last: Date) -> List<(Code, Change)> {
  // **No surprises, and no false alarms.**
  claim every part: Code, change: Change {
    result.has((part, change)) == is_coming_to(part, change, record, occasion, last)
  }

  object = timeline_of(record.object, occasion, last)
  var found = List<(Code, Change)>()
  for at, photograph in record.photographs {
    invariant every part: Code, change: Change {
      found.has((part, change)) == any done in record.photographs[..at] {
        part == done.name and is_coming(change, done.layers + record.object, occasion, last)
      }
    }

    allowed = timeline_of(photograph.layers, occasion, last).narrowed_by(object)
    proof has_what_is_coming(allowed, photograph.layers + record.object, occasion, last)
    found.append(allowed.changes.map(change => (photograph.name, change)))
  }

  as_text = occasion.for_caption()
  spec of_photographs = found
  for at, caption in record.captions {
    invariant every part: Code, change: Change {
      found.has((part, change))
        == (of_photographs.has((part, change)) or any done in record.captions[..at] {
          part == done.name and is_coming(change, done.layers, as_text, last)
        })
    }

    allowed = timeline_of(caption.layers, as_text, last)
    proof has_what_is_coming(allowed, caption.layers, as_text, last)
    found.append(allowed.changes.map(change => (caption.name, change)))
  }

  found
}

proof fn has_what_is_coming(allowed: Timeline, layers: [Layer], occasion: Occasion, last: Date) {
  require follows(allowed, layers, occasion, last)
  claim every change: Change {
    allowed.changes.has(change) == is_coming(change, layers, occasion, last)
  } by {
    has_it_if_coming(change, allowed, layers, occasion, last)
  }
}

proof fn has_it_if_coming(
  change: Change,
  allowed: Timeline,
  layers: [Layer],
  occasion: Occasion,
  last: Date,
) {
  require follows(allowed, layers, occasion, last)
  claim allowed.changes.has(change) == is_coming(change, layers, occasion, last)

  if change.day.plus_days(-1) is some(eve) {
    timeline.lists_its_changes(allowed, change, eve)
    same_sizes_are_equal(change.before, allowed.on(eve))
    same_sizes_are_equal(change.after, allowed.on(change.day))
  }
}

proof fn same_sizes_are_equal(one: Allowance, other: Allowance) {
  claim (one == other) == every pixels: Length { fits(pixels, one) == fits(pixels, other) }

  timeline.exceeding_is_gaining(one, other)
  timeline.exceeding_is_gaining(other, one)
}

fn timeline_of(layers: [Layer], occasion: Occasion, last: Date) -> Timeline {
  claim follows(result, layers, occasion, last)

  var allowed = Timeline.always(:any_size)
  for at, layer in layers {
    invariant follows(allowed, layers[..at], occasion, last)

    allowed = allowed.narrowed_by(timeline_of_layer(layer, occasion, last))
  }

  allowed
}

fn timeline_of_layer(layer: Layer, occasion: Occasion, last: Date) -> Timeline {
  claim every change in result.changes { occasion.day < change.day <= last }
  claim every day: Date, pixels: Length {
    if occasion.day <= day <= last {
      fits(pixels, result.on(day)) == permits(layer, Occasion { ..occasion, day }, pixels)
    }
  }

  turns = turning_days(layer, occasion)
  days = in_order(turns.filter(day => occasion.day < day <= last))
  prove every turn in turns {
    if occasion.day < turn <= last { days.has(turn) and days[0] <= turn }
  }

  // Nothing turns before the first of those days, or between one and the next.
  prove every day: Date {
    if occasion.day <= day <= last and (days.size == 0 or day < days[0]) {
      is_quiet(occasion.day, day, turns)
    }
  }

  var allowed = Timeline.always(layer.allowance(occasion))
  for at, turn in days {
    invariant every change in allowed.changes { days[..at].has(change.day) }
    invariant every day: Date, pixels: Length {
      if occasion.day <= day <= last and (at == days.size or day < days[at]) {
        fits(pixels, allowed.on(day)) == permits(layer, Occasion { ..occasion, day }, pixels)
      }
    }

    prove every day: Date {
      if turn <= day <= last and (at + 1 == days.size or day < days[at + 1]) {
        is_quiet(turn, day, turns)
      }
    }

    allowed.allow_from(turn, layer.allowance(Occasion { ..occasion, day: turn }))
  }

  allowed
}

// The layer allows the same from one of these days until the next.
fn turning_days(layer: Layer, occasion: Occasion) -> List<Date> {
  claim every since: Date, day: Date, pixels: Length {
    if is_quiet(since, day, result) {
      permits(layer, Occasion { ..occasion, day: since }, pixels)
        == permits(layer, Occasion { ..occasion, day }, pixels)
    }
  }

  var days = all_edges(layer.permissions, occasion)
  for code in layer.codes() {
    if occasion.agreements.current(code) is some(terms) {
      days.append(all_edges(terms.permissions, occasion))
    }
  }

  if layer.work.free_from(occasion.periods) is some(day) { days.push(day) }
  days
}

fn all_edges(permissions: [Permission], occasion: Occasion) -> List<Date> {
  claim every permission in permissions { turns_only_on(result, permission, occasion) }

  var days = List<Date>()
  for at, permission in permissions {
    invariant every earlier in permissions[..at] { turns_only_on(days, earlier, occasion) }

    days.append(edges(permission, occasion))
  }

  days
}

// True if none of the turns comes after `since`, and by `day`.
spec fn is_quiet(since: Date, day: Date, turns: [Date]) -> Bool {
  since <= day and every turn in turns { turn <= since or day < turn }
}

spec fn turns_only_on(turns: [Date], permission: Permission, occasion: Occasion) -> Bool {
  every since: Date, day: Date {
    if is_quiet(since, day, turns) {
      surely_covers(permission, Occasion { ..occasion, day: since })
        == surely_covers(permission, Occasion { ..occasion, day })
    }
  }
}

// The first day that the permission covers, and the first that it no longer does.
fn edges(permission: Permission, occasion: Occasion) -> List<Date> {
  claim turns_only_on(result, permission, occasion)

  first = permission.starts.latest()
  if permission.lasts is :through(end) and end.earliest().plus_days(1) is some(over) {
    [first, over]
  } else {
    [first]
  }
}
