// The coming days on which a record's parts will allow more, or less.
import time { Date }
import ./grant { Grant, is_in_force }
import ./names { Code }
import ./record { Part, PartKind, Record }
import ./rights { Allowance, Layer, Occasion, Span, Length, fits, permits }
import ./shared_terms { grants }
import ./timeline { Change, Timeline, is_eve_of }

// ## The rule, as the claims state it

spec fn allows(
  layers: [Layer],
  kind: PartKind,
  occasion: Occasion,
  day: Date,
  pixels: Int,
) -> Bool {
  every layer in layers { permits(layer, kind, Occasion { ..occasion, day }, pixels) }
}

pub spec fn is_true(change: Change, layers: [Layer], kind: PartKind, occasion: Occasion) -> Bool {
  change.before != change.after and every eve: Date, pixels: Length {
    if is_eve_of(eve, change.day) {
      fits(pixels, change.before) == allows(layers, kind, occasion, eve, pixels)
        and fits(pixels, change.after) == allows(layers, kind, occasion, change.day, pixels)
    }
  }
}

// True if it happens to the layers after the occasion's day, and by `last`.
pub spec fn is_coming(
  change: Change,
  layers: [Layer],
  kind: PartKind,
  occasion: Occasion,
  last: Date,
) -> Bool {
  occasion.day < change.day <= last and is_true(change, layers, kind, occasion)
}

// True if it happens to the part of that name, which for a photograph includes the object.
pub spec fn is_coming_to(
  part: Str,
  change: Change,
  record: Record,
  occasion: Occasion,
  last: Date,
) -> Bool {
  (any photograph in record.photographs {
    part == photograph.name
      and is_coming(change, photograph.layers + record.object, :photograph, occasion, last)
  })
    or any caption in record.captions {
      part == caption.name and is_coming(change, caption.layers, :caption, occasion, last)
    }
}

// True if the timeline gives what the layers allow, from the occasion's day through `last`.
spec fn follows(
  allowed: Timeline,
  layers: [Layer],
  kind: PartKind,
  occasion: Occasion,
  last: Date,
) -> Bool {
  (every change in allowed.changes { occasion.day < change.day <= last })
    and every day: Date, pixels: Length {
      if occasion.day <= day <= last {
        fits(pixels, allowed.on(day)) == allows(layers, kind, occasion, day, pixels)
      }
    }
}

// ## Working it out

// Returns each change after the occasion's day, up to and including `last`, with its part's name.
pub fn changes(record: Record, occasion: Occasion, last: Date) -> List<(Code, Change)> {
  // **No surprises, and no false alarms.**
  claim every part: Code, change: Change {
    result.has((part, change)) == is_coming_to(part, change, record, occasion, last)
  }

  var known = nothing_known()
  object = timeline_of(record.object, :photograph, occasion, last, edit known)
  spec parts = record.parts().remaining()
  spec var at = 0
  var found = List<(Code, Change)>()
  for part in record.parts() {
    invariant 0 <= at <= parts.size and _rest.remaining() == parts[at..]
    invariant every name: Code, change: Change {
      found.has((name, change)) == any done in parts[..at] {
        name == done.name and is_coming(change, layers_in(done, record), done.kind, occasion, last)
      }
    }

    var allowed = timeline_of(part.layers, part.kind, occasion, last, edit known)
    if part.kind.shows_object { allowed = allowed.narrowed_by(object) }
    proof has_what_is_coming(allowed, layers_in(part, record), part.kind, occasion, last)
    found.append(allowed.changes.map(change => (part.name, change)))
    spec at += 1
  }

  found
}

spec fn layers_in(part: Part, record: Record) -> [Layer] {
  if part.kind is :photograph { part.layers + record.object } else { part.layers }
}

proof fn has_what_is_coming(
  allowed: Timeline,
  layers: [Layer],
  kind: PartKind,
  occasion: Occasion,
  last: Date,
) {
  require follows(allowed, layers, kind, occasion, last)
  claim every change: Change {
    allowed.changes.has(change) == is_coming(change, layers, kind, occasion, last)
  } by {
    has_it_if_coming(change, allowed, layers, kind, occasion, last)
  }
}

proof fn has_it_if_coming(
  change: Change,
  allowed: Timeline,
  layers: [Layer],
  kind: PartKind,
  occasion: Occasion,
  last: Date,
) {
  require follows(allowed, layers, kind, occasion, last)
  claim allowed.changes.has(change) == is_coming(change, layers, kind, occasion, last)

  if change.day.plus_days(-1) is some(eve) {
    timeline.lists_its_changes(allowed, change, eve)
    same_sizes_are_equal(change.before, allowed.on(eve))
    same_sizes_are_equal(change.after, allowed.on(change.day))
  }
}

proof fn same_sizes_are_equal(one: Allowance, other: Allowance) {
  claim (one == other) == every pixels: Length { fits(pixels, one) == fits(pixels, other) }

  timeline.exceeding_is_gaining(one, other)
  timeline.exceeding_is_gaining(other, one)
}

// What's allowed by each agreement, and each list of them, that has been met so far. A thousand
// layers may name the same ones. There's a map for each kind of part, as a caption may get less.
type Known = [Map<List<Code>, Timeline>; 2]

fn nothing_known() -> Known { [Map(), Map()] }

spec fn is_right(known: Known, occasion: Occasion, last: Date) -> Bool {
  every kind: PartKind {
    every codes, allowed in known[Int(kind)] { follows_terms(allowed, codes, kind, occasion, last) }
  }
}

// True if the timeline gives what any of the agreements allow.
spec fn follows_terms(
  allowed: Timeline,
  codes: [Code],
  kind: PartKind,
  occasion: Occasion,
  last: Date,
) -> Bool {
  (every change in allowed.changes { occasion.day < change.day <= last })
    and every day: Date, pixels: Length {
      if occasion.day <= day <= last {
        fits(pixels, allowed.on(day))
          == any code in codes { grants(code, kind, Occasion { ..occasion, day }, pixels) }
      }
    }
}

fn timeline_of(
  layers: [Layer],
  kind: PartKind,
  occasion: Occasion,
  last: Date,
  edit known: Known,
) -> Timeline {
  proved require is_right(known, occasion, last)
  claim is_right(known, occasion, last)
  claim follows(result, layers, kind, occasion, last)

  var allowed = Timeline.always(:any_size)
  for at, layer in layers {
    invariant follows(allowed, layers[..at], kind, occasion, last)
    invariant is_right(known, occasion, last)

    allowed = allowed.narrowed_by(timeline_of_layer(layer, kind, occasion, last, edit known))
  }

  allowed
}

fn timeline_of_layer(
  layer: Layer,
  kind: PartKind,
  occasion: Occasion,
  last: Date,
  edit known: Known,
) -> Timeline {
  proved require is_right(known, occasion, last)
  claim is_right(known, occasion, last)
  claim every change in result.changes { occasion.day < change.day <= last }
  claim every day: Date, pixels: Length {
    if occasion.day <= day <= last {
      fits(pixels, result.on(day)) == permits(layer, kind, Occasion { ..occasion, day }, pixels)
    }
  }

  var allowed = Timeline.always(:nothing)
  if layer.work.free_from(occasion.periods) is some(first) {
    allowed = timeline_of_span(Span { first }, :any_size, occasion.day, last)
  }

  widen(edit allowed, layer.permissions, kind, occasion, last)
  if layer.codes().is_empty() { return allowed }
  allowed.widened_by(timeline_of_codes(layer.codes(), kind, occasion, last, edit known))
}

fn timeline_of_codes(
  codes: [Code],
  kind: PartKind,
  occasion: Occasion,
  last: Date,
  edit known: Known,
) -> Timeline {
  proved require is_right(known, occasion, last)
  claim is_right(known, occasion, last)
  claim follows_terms(result, codes, kind, occasion, last)

  edit timelines = known[Int(kind)]
  if timelines.get(codes) is some(found) { return found }
  var allowed = Timeline.always(:nothing)
  for at, code in codes {
    invariant is_right(known, occasion, last)
    invariant follows_terms(allowed, codes[..at], kind, occasion, last)

    alone: List<Code> = [code]
    if not timelines.has(alone) {
      timelines[alone] = timeline_of_agreement(code, kind, occasion, last)
    }

    allowed = allowed.widened_by(timelines[alone])
  }

  // If every layer has another list, keeping them all would double the time.
  if timelines.size < 100 { timelines[codes] = allowed }
  allowed
}

fn timeline_of_agreement(code: Code, kind: PartKind, occasion: Occasion, last: Date) -> Timeline {
  claim follows_terms(result, [code], kind, occasion, last)

  var allowed = Timeline.always(:nothing)
  terms = occasion.agreements.current(code) else return allowed
  widen(edit allowed, terms.clauses, kind, occasion, last)
  allowed
}

// Adds what the permissions allow, from the occasion's day through `last`.
fn widen(
  edit allowed: Timeline,
  given: [any Grant],
  kind: PartKind,
  occasion: Occasion,
  last: Date,
) {
  proved require every change in allowed.changes { occasion.day < change.day <= last }
  claim every change in allowed.changes { occasion.day < change.day <= last }
  claim every day: Date, pixels: Length {
    if occasion.day <= day <= last {
      fits(pixels, allowed.on(day))
        == (fits(pixels, (old allowed).on(day)) or any grant in given {
          is_in_force(grant.permission(), kind, Occasion { ..occasion, day })
            and fits(pixels, grant.permission().size)
        })
    }
  }

  for grant in given {
    if not grant.is_for(kind, occasion) { continue }
    during = timeline_of_span(grant.span(), grant.permission().size, occasion.day, last)
    allowed = allowed.widened_by(during)
  }
}

// Allows the size during the span, and nothing on the other days from `today` through `last`.
fn timeline_of_span(span: Span, size: Allowance, today: Date, last: Date) -> Timeline {
  claim every change in result.changes { today < change.day <= last }
  claim every day: Date {
    if today <= day <= last {
      result.on(day) == if span.has(day) { size } else { :nothing }
    }
  }

  var allowed = Timeline.always(if span.has(today) { size } else { :nothing })
  if not span.has(span.first) { return allowed }
  if today < span.first <= last { allowed.allow_from(span.first, size) }
  if span.last?.plus_days(1) is some(over) and today < over <= last {
    allowed.allow_from(over, :nothing)
  }

  allowed
}
