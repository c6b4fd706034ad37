// The agreements that an event lists: those whose permissions start or end on its day.
import ./grant { Grant, is_in_force }
import ./names { Code }
import ./record { Record }
import ./rights { Layer, Occasion, any_names }

// ## The rule, as the claims state it

// True if one of the agreement's permissions comes into or goes out of force on the occasion's day.
spec fn turns(code: Str, occasion: Occasion) -> Bool {
  occasion.agreements.standing(code) is some(terms)
    and occasion.day.plus_days(-1) is some(eve)
    and any clause in terms.clauses {
      is_in_force(clause.permission, Occasion { ..occasion, day: eve })
        != is_in_force(clause.permission, occasion)
    }
}

// True if it turns for a layer that the part depends on, whether or not that layer is protected.
pub spec fn is_cause(code: Code, part: Str, record: Record, occasion: Occasion) -> Bool {
  (turns(code, occasion) and any photograph in record.photographs {
    photograph.name == part
      and (any_names(photograph.layers, code) or any_names(record.object, code))
  })
    or (turns(code, occasion.for_caption()) and any caption in record.captions {
      caption.name == part and any_names(caption.layers, code)
    })
}

// True if `codes` has each of those once, in order, and no other.
pub spec fn are_the_causes(codes: [Code], part: Str, record: Record, occasion: Occasion) -> Bool {
  (every code: Code { codes.has(code) == is_cause(code, part, record, occasion) })
    and every later in 0..codes.size, earlier in 0..later { codes[earlier] < codes[later] }
}

// ## Working it out

pub fn of(part: Str, record: Record, occasion: Occasion) -> List<Code> {
  claim are_the_causes(result, part, record, occasion)

  named = record.codes_of(name => name == part)
  found = named.keys().filter(code => include(code, part, record, occasion))
  prove every code: Code { found.has(code) == is_cause(code, part, record, occasion) }
  in_order(found)
}

fn in_order(codes: [Code]) -> List<Code> {
  claim every code: Code { result.has(code) == codes.has(code) }
  claim every later in 0..result.size, earlier in 0..later { result[earlier] < result[later] }

  var ordered = codes.sorted()
  ordered.dedup()
  ordered
}

pub fn include(code: Code, part: Str, record: Record, occasion: Occasion) -> Bool {
  claim result == is_cause(code, part, record, occasion)

  is_pictured = record.photographs.any(photograph => {
    photograph.name == part and (is_named(code, photograph.layers) or is_named(code, record.object))
  })

  is_quoted =
    record.captions.any(caption => caption.name == part and is_named(code, caption.layers))
  (is_pictured and is_turning(code, occasion))
    or (is_quoted and is_turning(code, occasion.for_caption()))
}

fn is_named(code: Code, layers: [Layer]) -> Bool {
  claim result == any_names(layers, code)

  layers.any(layer => layer.codes().has(code))
}

fn is_turning(code: Str, occasion: Occasion) -> Bool {
  claim result == turns(code, occasion)

  terms = occasion.agreements.current(code) else return false
  eve = occasion.day.plus_days(-1) else return false
  terms.clauses.any(clause => {
    clause.span.has(eve) != clause.span.has(occasion.day) and clause.is_for(occasion)
  })
}
