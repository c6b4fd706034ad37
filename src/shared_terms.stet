// Permissions that are kept once, for all of the layers that name them.
import server/store
import ./grant { Grant, is_in_force }
import ./names { Code, Line }
import ./record { PartKind }
import ./rights { Layer, Length, Occasion, Permission, Span, Use, fits, permits }

// One of an agreement's permissions. It's checked for every layer that names the agreement, so it
// keeps its days, regions and uses in a form that's quick however long their lists were.
pub type Clause {
  pub readonly permission: Permission,
  pub readonly span: Span,
  regions: Set<Code>?,  // none for everywhere
  uses: List<Use>,
}
  claim @span == @permission.span()
  claim match @permission.regions {
    :everywhere => @regions is none
    :only(codes) => @regions is some(set) and every code: Code { set.has(code) == codes.has(code) }
  }
  claim every use: Use { @uses.has(use) == @permission.uses.has(use) }

pub fn Clause.new(take permission: Permission) -> Clause {
  regions = if permission.regions is :only(codes) { some(Set.of(codes)) } else { none }
  uses = Use.all.filter(use => permission.uses.has(use))
  Clause { span: permission.span(), regions, uses, permission }
}

pub Clause is Grant {
  fn permission(self) -> read Permission { @permission }
  fn span(self) -> Span { @span }

  fn lists(self, region: Str, use: Use) -> Bool {
    @uses.has(use) and (@regions is not some(codes) or codes.has(region))
  }
}

// It's saved and sent as just its permission.
pub Clause is StandIn {
  fn stand_in(self) -> Permission { @permission }
  fn from_stand_in(take permission: Permission) -> Clause? { Clause(permission) }
}

pub data Agreement { name: Line, clauses: List<Clause>, revision: Int }

// Every agreement, by code.
pub data Agreements {
  // These are read for each layer that names them, and a Frozen row isn't copied.
  terms: store.Table<Text, Frozen<Agreement>> = store.Table(),
  // These are kept apart so that suspending a large agreement is still a small write.
  suspended: store.Table<Text, ()> = store.Table(),
}

pub Agreements is store.Tables

// ## The rule, as the claims state it

// The terms that layers follow now. A suspended agreement has none.
pub spec fn Agreements.standing(self, code: Str) -> Frozen<Agreement>? {
  if @suspended.row(code) is none { @terms.row(code) } else { none }
}

pub spec fn grants(code: Str, kind: PartKind, occasion: Occasion, pixels: Int) -> Bool {
  occasion.agreements.standing(code) is some(terms) and any clause in terms.clauses {
    is_in_force(clause.permission, kind, occasion) and fits(pixels, clause.permission.size)
  }
}

// ## Working it out

pub fn Agreements.has(self, code: Str) -> Bool {
  claim result == (@terms.row(code) is not none)

  @terms.has(code)
}

pub fn Agreements.current(self, code: Str) -> Frozen<Agreement>? {
  claim identical(result, @standing(code))

  if @suspended.has(code) { return none }
  @terms.get(code)
}

pub fn Agreements.suspend(edit self, code: Str) {
  claim @standing(code) is none

  // **It opens nothing,** so a cataloger can be trusted with it.
  claim every layer: Layer, kind: PartKind, occasion: Occasion, pixels: Length {
    if permits(layer, kind, Occasion { ..occasion, agreements: self }, pixels) {
      permits(layer, kind, Occasion { ..occasion, agreements: old self }, pixels)
    }
  }

  @suspended.put(code, ())
}
