// The coming days on which a record's parts will allow more, or less.
import time { Date }
import ./grant { Grant, is_in_force }
import ./names { Code }
import ./record { Record }
import ./rights { Allowance, Layer, Occasion, Span, Length, fits, permits }
import ./shared_terms { grants }
import ./timeline { Change, Timeline, is_eve_of }

// ## The rule, as the claims state it

spec fn allows(layers: [Layer], occasion: Occasion, day: Date, pixels: Int) -> Bool {
  every layer in layers { permits(layer, Occasion { ..occasion, day }, pixels) }
}

pub spec fn is_true(change: Change, layers: [Layer], occasion: Occasion) -> Bool {
  change.before != change.after and every eve: Date, pixels: Length {
    if is_eve_of(eve, change.day) {
      fits(pixels, change.before) == allows(layers, occasion, eve, pixels)
        and fits(pixels, change.after) == allows(layers, occasion, change.day, pixels)
    }
  }
}

// True if it happens to the layers after the occasion's day, and by `last`.
pub spec fn is_coming(change: Change, layers: [Layer], occasion: Occasion, last: Date) -> Bool {
  occasion.day < change.day <= last and is_true(change, layers, occasion)
}

// True if it happens to the part of that name, which for a photograph includes the object.
pub spec fn is_coming_to(
  part: Str,
  change: Change,
  record: Record,
  occasion: Occasion,
  last: Date,
) -> Bool {
  (any photograph in record.photographs {
    part == photograph.name and is_coming(change, photograph.layers + record.object, occasion, last)
  })
    or any caption in record.captions {
      part == caption.name and is_coming(change, caption.layers, occasion.for_caption(), last)
    }
}

// True if the timeline gives what the layers allow, from the occasion's day through `last`.
spec fn follows(allowed: Timeline, layers: [Layer], occasion: Occasion, last: Date) -> Bool {
  (every change in allowed.changes { occasion.day < change.day <= last })
    and every day: Date, pixels: Length {
      if occasion.day <= day <= last {
        fits(pixels, allowed.on(day)) == allows(layers, occasion, day, pixels)
      }
    }
}

// ## Working it out

// Returns each change after the occasion's day, up to and including `last`, with its part's name.
pub fn changes(record: Record, occasion: Occasion, last: Date) -> List<(Code, Change)> {
  // **No surprises, and no false alarms.**
  claim every part: Code, change: Change {
    result.has((part, change)) == is_coming_to(part, change, record, occasion, last)
  }

  var known = Known()
  object = timeline_of(record.object, occasion, last, edit known)
  var found = List<(Code, Change)>()
  for at, photograph in record.photographs {
    invariant every part: Code, change: Change {
      found.has((part, change)) == any done in record.photographs[..at] {
        part == done.name and is_coming(change, done.layers + record.object, occasion, last)
      }
    }

    allowed = timeline_of(photograph.layers, occasion, last, edit known).narrowed_by(object)
    proof has_what_is_coming(allowed, photograph.layers + record.object, occasion, last)
    found.append(allowed.changes.map(change => (photograph.name, change)))
  }

  known.clear()  // An agreement may allow less in a caption.
  as_text = occasion.for_caption()
  spec of_photographs = found
  for at, caption in record.captions {
    invariant every part: Code, change: Change {
      found.has((part, change))
        == (of_photographs.has((part, change)) or any done in record.captions[..at] {
          part == done.name and is_coming(change, done.layers, as_text, last)
        })
    }

    allowed = timeline_of(caption.layers, as_text, last, edit known)
    proof has_what_is_coming(allowed, caption.layers, as_text, last)
    found.append(allowed.changes.map(change => (caption.name, change)))
  }

  found
}

proof fn has_what_is_coming(allowed: Timeline, layers: [Layer], occasion: Occasion, last: Date) {
  require follows(allowed, layers, occasion, last)
  claim every change: Change {
    allowed.changes.has(change) == is_coming(change, layers, occasion, last)
  } by {
    has_it_if_coming(change, allowed, layers, occasion, last)
  }
}

proof fn has_it_if_coming(
  change: Change,
  allowed: Timeline,
  layers: [Layer],
  occasion: Occasion,
  last: Date,
) {
  require follows(allowed, layers, occasion, last)
  claim allowed.changes.has(change) == is_coming(change, layers, occasion, last)

  if change.day.plus_days(-1) is some(eve) {
    timeline.lists_its_changes(allowed, change, eve)
    same_sizes_are_equal(change.before, allowed.on(eve))
    same_sizes_are_equal(change.after, allowed.on(change.day))
  }
}

proof fn same_sizes_are_equal(one: Allowance, other: Allowance) {
  claim (one == other) == every pixels: Length { fits(pixels, one) == fits(pixels, other) }

  timeline.exceeding_is_gaining(one, other)
  timeline.exceeding_is_gaining(other, one)
}

// What's allowed by each agreement, and each list of them, that has been met so far. A thousand
// layers may name the same ones.
type Known = Map<List<Code>, Timeline>

spec fn is_right(known: Known, occasion: Occasion, last: Date) -> Bool {
  every codes, allowed in known { follows_terms(allowed, codes, occasion, last) }
}

// True if the timeline gives what any of the agreements allow.
spec fn follows_terms(allowed: Timeline, codes: [Code], occasion: Occasion, last: Date) -> Bool {
  (every change in allowed.changes { occasion.day < change.day <= last })
    and every day: Date, pixels: Length {
      if occasion.day <= day <= last {
        fits(pixels, allowed.on(day))
          == any code in codes { grants(code, Occasion { ..occasion, day }, pixels) }
      }
    }
}

fn timeline_of(layers: [Layer], occasion: Occasion, last: Date, edit known: Known) -> Timeline {
  proved require is_right(known, occasion, last)
  claim is_right(known, occasion, last)
  claim follows(result, layers, occasion, last)

  var allowed = Timeline.always(:any_size)
  for at, layer in layers {
    invariant follows(allowed, layers[..at], occasion, last)
    invariant is_right(known, occasion, last)

    allowed = allowed.narrowed_by(timeline_of_layer(layer, occasion, last, edit known))
  }

  allowed
}

fn timeline_of_layer(layer: Layer, occasion: Occasion, last: Date, edit known: Known) -> Timeline {
  proved require is_right(known, occasion, last)
  claim is_right(known, occasion, last)
  claim every change in result.changes { occasion.day < change.day <= last }
  claim every day: Date, pixels: Length {
    if occasion.day <= day <= last {
      fits(pixels, result.on(day)) == permits(layer, Occasion { ..occasion, day }, pixels)
    }
  }

  var allowed = Timeline.always(:nothing)
  if layer.work.free_from(occasion.periods) is some(first) {
    allowed = timeline_of_span(Span { first }, :any_size, occasion.day, last)
  }

  widen(edit allowed, layer.permissions, occasion, last)
  if layer.codes().is_empty() { return allowed }
  allowed.widened_by(timeline_of_codes(layer.codes(), occasion, last, edit known))
}

fn timeline_of_codes(codes: [Code], occasion: Occasion, last: Date, edit known: Known) -> Timeline {
  proved require is_right(known, occasion, last)
  claim is_right(known, occasion, last)
  claim follows_terms(result, codes, occasion, last)

  if known.get(codes) is some(found) { return found }
  var allowed = Timeline.always(:nothing)
  for at, code in codes {
    invariant is_right(known, occasion, last)
    invariant follows_terms(allowed, codes[..at], occasion, last)

    alone: List<Code> = [code]
    if not known.has(alone) { known[alone] = timeline_of_agreement(code, occasion, last) }
    allowed = allowed.widened_by(known[alone])
  }

  // If every layer has another list, keeping them all would double the time.
  if known.size < 100 { known[codes] = allowed }
  allowed
}

fn timeline_of_agreement(code: Code, occasion: Occasion, last: Date) -> Timeline {
  claim follows_terms(result, [code], occasion, last)

  var allowed = Timeline.always(:nothing)
  terms = occasion.agreements.current(code) else return allowed
  widen(edit allowed, terms.clauses, occasion, last)
  allowed
}

// Adds what the permissions allow, from the occasion's day through `last`.
fn widen(edit allowed: Timeline, given: [any Grant], occasion: Occasion, last: Date) {
  proved require every change in allowed.changes { occasion.day < change.day <= last }
  claim every change in allowed.changes { occasion.day < change.day <= last }
  claim every day: Date, pixels: Length {
    if occasion.day <= day <= last {
      fits(pixels, allowed.on(day))
        == (fits(pixels, (old allowed).on(day)) or any grant in given {
          is_in_force(grant.permission(), Occasion { ..occasion, day })
            and fits(pixels, grant.permission().size)
        })
    }
  }

  for at, grant in given {
    invariant every change in allowed.changes { occasion.day < change.day <= last }
    invariant every day: Date, pixels: Length {
      if occasion.day <= day <= last {
        fits(pixels, allowed.on(day))
          == (fits(pixels, (old allowed).on(day)) or any done in given[..at] {
            is_in_force(done.permission(), Occasion { ..occasion, day })
              and fits(pixels, done.permission().size)
          })
      }
    }

    if not grant.is_for(occasion) { continue }
    during = timeline_of_span(grant.span(), grant.permission().size, occasion.day, last)
    allowed = allowed.widened_by(during)
  }
}

// Allows the size during the span, and nothing on the other days from `today` through `last`.
fn timeline_of_span(span: Span, size: Allowance, today: Date, last: Date) -> Timeline {
  claim every change in result.changes { today < change.day <= last }
  claim every day: Date {
    if today <= day <= last {
      result.on(day) == if span.has(day) { size } else { :nothing }
    }
  }

  var allowed = Timeline.always(if span.has(today) { size } else { :nothing })
  if not span.has(span.first) { return allowed }
  if today < span.first <= last { allowed.allow_from(span.first, size) }
  if span.last?.plus_days(1) is some(over) and today < over <= last {
    allowed.allow_from(over, :nothing)
  }

  allowed
}
