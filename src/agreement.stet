// Permissions that are kept once, for all of the layers that name them.
import server/store
import ./names { Line }
import ./rights { Allowance, Length, Occasion, Permission, fits, surely_covers }

pub data Agreement { name: Line, permissions: List<Permission>, revision: Int }

// Every agreement, by code.
pub data Agreements {
  // These are read for each layer that names them, and a Frozen row isn't copied.
  terms: store.Table<Text, Frozen<Agreement>> = store.Table(),
  // These are kept apart so that suspending a large agreement is still a small write.
  suspended: store.Table<Text, ()> = store.Table(),
}

pub Agreements is store.Tables

// ## The rule, as the claims state it

// The terms that layers follow now. A suspended agreement has none.
pub spec fn Agreements.standing(self, code: Str) -> Frozen<Agreement>? {
  if @suspended.row(code) is none { @terms.row(code) } else { none }
}

// True if an agreement's permission counts on the occasion.
pub spec fn is_in_force(permission: Permission, occasion: Occasion) -> Bool {
  surely_covers(permission, occasion) and not (occasion.is_caption and permission.size is :up_to(_))
}

pub spec fn grants(code: Str, occasion: Occasion, pixels: Int) -> Bool {
  occasion.agreements.standing(code) is some(terms) and any permission in terms.permissions {
    is_in_force(permission, occasion) and fits(pixels, permission.size)
  }
}

// ## Working it out

pub fn Agreements.current(self, code: Str) -> Frozen<Agreement>? {
  claim result == @standing(code)

  if @suspended.has(code) { return none }
  @terms.get(code)
}

pub fn allowance(code: Str, occasion: Occasion) -> Allowance {
  claim every pixels: Length { fits(pixels, result) == grants(code, occasion, pixels) }

  terms = occasion.agreements.current(code) else return :nothing
  var widest = Allowance.nothing
  for permission in terms.permissions {
    if permission.size.exceeds(widest) and applies(permission, occasion) {
      widest = permission.size
    }
  }

  widest
}

pub fn applies(permission: Permission, occasion: Occasion) -> Bool {
  claim result == is_in_force(permission, occasion)

  (permission.size is :any_size or not occasion.is_caption) and permission.covers(occasion)
}
