// When a permission is in force, whether it's a layer's own or one of an agreement's.
import time { Date }
import ./record { PartKind }
import ./rights { Allowance, Length, Occasion, Permission, Span, Use, fits }

// A layer keeps a Permission as it was written, and an agreement keeps a Clause, which is quicker
// to ask for its days and whether it lists a region and a use.
pub trait Grant {
  permission(self) -> read Permission
  span(self) -> Span
  lists(self, region: Str, use: Use) -> Bool
}

// ## The rule, as the claims state it

// True if the permission covers the occasion however its dates are read.
spec fn surely_covers(permission: Permission, occasion: Occasion) -> Bool {
  (permission.regions is not :only(codes) or any code in codes { code == occasion.region })
    and permission.uses.has(occasion.use)
    and (every first: Date {
      if permission.starts.could_be(first) { first <= occasion.day }
    })
    and (permission.lasts is not :through(end) or every last: Date {
      if end.could_be(last) { occasion.day <= last }
    })
}

pub spec fn is_in_force(permission: Permission, kind: PartKind, occasion: Occasion) -> Bool {
  surely_covers(permission, occasion) and not (kind is :caption and permission.size is :up_to(_))
}

// ## Working it out

pub fn Grant.covers(self, kind: PartKind, occasion: Occasion) -> Bool {
  claim result == is_in_force(@permission(), kind, occasion)

  @span().has(occasion.day) and @is_for(kind, occasion)
}

// True if it would cover the occasion on a day in its span.
pub fn Grant.is_for(self, kind: PartKind, occasion: Occasion) -> Bool {
  claim every day: Date {
    is_in_force(@permission(), kind, Occasion { ..occasion, day }) == (result and @span().has(day))
  }

  (@permission().size is :any_size or kind.has_pixels) and @lists(occasion.region, occasion.use)
}

// The most that any of them allows.
pub fn widest(grants: [any Grant], kind: PartKind, occasion: Occasion) -> Allowance {
  claim every pixels: Length {
    fits(pixels, result) == any grant in grants {
      is_in_force(grant.permission(), kind, occasion) and fits(pixels, grant.permission().size)
    }
  }

  var allowed = Allowance.nothing
  for grant in grants {
    size = grant.permission().size
    if size.exceeds(allowed) and grant.covers(kind, occasion) { allowed = size }
  }

  allowed
}
