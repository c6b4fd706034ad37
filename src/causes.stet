// The agreements that an event lists: those whose permissions start or end on its day.
import ./grant { Grant, is_in_force }
import ./names { Code }
import ./record { PartKind, Record }
import ./rights { Layer, Occasion, any_names }

// ## The rule, as the claims state it

// True if one of the agreement's permissions comes into or goes out of force on the occasion's day.
spec fn turns(code: Str, kind: PartKind, occasion: Occasion) -> Bool {
  occasion.agreements.standing(code) is some(terms)
    and occasion.day.plus_days(-1) is some(eve)
    and any clause in terms.clauses {
      is_in_force(clause.permission, kind, Occasion { ..occasion, day: eve })
        != is_in_force(clause.permission, kind, occasion)
    }
}

// True if it turns for a layer that the part depends on, whether or not that layer is protected.
pub spec fn is_cause(code: Code, part: Str, record: Record, occasion: Occasion) -> Bool {
  (turns(code, :photograph, occasion) and any photograph in record.photographs {
    photograph.name == part
      and (any_names(photograph.layers, code) or any_names(record.object, code))
  })
    or (turns(code, :caption, occasion) and any caption in record.captions {
      caption.name == part and any_names(caption.layers, code)
    })
}

// True if `codes` has each of those once, in order, and no other.
pub spec fn are_the_causes(codes: [Code], part: Str, record: Record, occasion: Occasion) -> Bool {
  (every code: Code { codes.has(code) == is_cause(code, part, record, occasion) })
    and every later in 0..codes.size, earlier in 0..later { codes[earlier] < codes[later] }
}

// ## Working it out

// The agreements that an event lists, if it happens to the named part on the occasion's day.
pub fn agreements_behind(name: Str, record: Record, occasion: Occasion) -> List<Code> {
  claim are_the_causes(result, name, record, occasion)

  part = record.part(name) else return []
  found = record.codes_for(part).keys().filter(code => is_turning(code, part.kind, occasion))
  prove every code: Code { found.has(code) == is_cause(code, name, record, occasion) }
  in_order(found)
}

// True if it's one of those. This is quicker than listing them all.
pub fn is_behind(code: Code, name: Str, record: Record, occasion: Occasion) -> Bool {
  claim result == is_cause(code, name, record, occasion)

  part = record.part(name) else return false
  (is_named(code, part.layers) or (part.kind.shows_object and is_named(code, record.object)))
    and is_turning(code, part.kind, occasion)
}

fn in_order(codes: [Code]) -> List<Code> {
  claim every code: Code { result.has(code) == codes.has(code) }
  claim every later in 0..result.size, earlier in 0..later { result[earlier] < result[later] }

  var ordered = codes.sorted()
  ordered.dedup()
  ordered
}

fn is_named(code: Code, layers: [Layer]) -> Bool {
  claim result == any_names(layers, code)

  layers.any(layer => layer.codes().has(code))
}

fn is_turning(code: Str, kind: PartKind, occasion: Occasion) -> Bool {
  claim result == turns(code, kind, occasion)

  terms = occasion.agreements.current(code) else return false
  eve = occasion.day.plus_days(-1) else return false
  terms.clauses.any(clause => {
    clause.span.has(eve) != clause.span.has(occasion.day) and clause.is_for(kind, occasion)
  })
}
