// What a stack of layered rights allows.
import json { Json }
import time { Date }
import ./dates { UncertainDate }
import ./grant { Grant, is_in_force }
import ./names { Code, Line }
import ./protection { Period, Work, could_be_protected }
import ./record { PartKind }
import ./shared_terms { Agreements, grants }

pub type Use = display | education | editorial | commercial
pub Use is Json

// Where, why and when something would be shown. `periods` are the region's.
pub data Occasion {
  region: Str,
  periods: Frozen<List<Period>>,  // so that a copy for another use or day shares them
  agreements: read Agreements,
  use: Use,
  day: Date,
}

// The length of a picture's longer side.
pub type Pixels = Int where 1 <= it <= 1_000_000

// Claims range over these, since only a size beyond Pixels tells the largest limit from none.
pub type Length = Int where it >= 1

pub type Allowance = nothing | up_to(Pixels) | any_size
pub Allowance is Json

pub type Territory = everywhere | only(List<Code>)
pub type Term = indefinitely | through(UncertainDate)

// No field that grants anything has a default, so nothing is granted by leaving one out.
pub data Permission {
  grantor: Line,
  regions: Territory,
  uses: List<Use>,
  size: Allowance,
  starts: UncertainDate,
  lasts: Term,
  credit: Line? = none,
}
  where not uses.is_empty() and size is not :nothing, "a permission has to allow something",
    lasts is not :through(end) or starts.earliest <= end.latest, "it ends before it starts"

pub Permission is Grant {
  fn permission(self) -> read Permission { self }

  // The days that it covers however its dates are read.
  fn span(self) -> Span {
    Span { first: @starts.latest, last: if @lasts is :through(end) { end.earliest } else { none } }
  }

  fn lists(self, region: Str, use: Use) -> Bool {
    @uses.has(use) and (@regions is not :only(codes) or codes.any(code => code == region))
  }
}

pub type AgreementCodes = List<Code>
  where it.size <= 5 and Set.of(it).size == it.size, "must be at most five different codes"

// One work in which someone may have rights, and the permissions that they've given.
pub data Layer {
  name: Line,
  work: Work,
  credit: Line? = none,
  permissions: List<Permission> = [],
  // A default of [] would be sent back, and could take a stored record over its size limit.
  agreements: AgreementCodes? = none,
} where permissions.size <= 20, "a layer has at most 20 permissions"

pub Layer is Json

pub fn Layer.codes(self) -> [Code] {
  if @agreements is some(codes) { codes } else { [] }
}

// ## The rule, as the claims state it

pub spec fn any_names(layers: [Layer], code: Code) -> Bool {
  any layer in layers { layer.codes().has(code) }
}

pub spec fn fits(pixels: Int, allowance: Allowance) -> Bool {
  match allowance {
    :nothing => false
    :up_to(limit) => pixels <= limit
    :any_size => true
  }
}

// `kind` is that of the part that the layer would be shown in.
pub spec fn permits(layer: Layer, kind: PartKind, occasion: Occasion, pixels: Int) -> Bool {
  not could_be_protected(layer.work, occasion.periods, occasion.day)
    or any permission in layer.permissions {
      is_in_force(permission, kind, occasion) and fits(pixels, permission.size)
    }
    or any code in layer.codes() { grants(code, kind, occasion, pixels) }
}

// ## Working it out

pub fn allowance(layers: [Layer], kind: PartKind, occasion: Occasion) -> Allowance {
  // **Every layer has a say.** A size is allowed exactly when each of the layers permits it.
  claim every pixels: Length {
    fits(pixels, result) == every layer in layers { permits(layer, kind, occasion, pixels) }
  }

  var narrowest = Allowance.any_size
  for layer in layers {
    narrowest = narrowest.narrowed_by(layer.allowance(kind, occasion))
  }

  narrowest
}

pub fn Layer.allowance(self, kind: PartKind, occasion: Occasion) -> Allowance {
  claim every pixels: Length {
    fits(pixels, result) == permits(self, kind, occasion, pixels)
  }

  if not @work.is_protected(occasion.periods, occasion.day) { return :any_size }
  var widest = grant.widest(@permissions, kind, occasion)
  for code in @codes() {
    terms = occasion.agreements.current(code) else continue
    widest = widest.widened_by(grant.widest(terms.clauses, kind, occasion))
  }

  widest
}

// The days from `first` through `last`, or without end. There are none if `last` is the earlier.
pub data Span { first: Date, last: Date? = none }

pub fn Span.has(self, day: Date) -> Bool {
  @first <= day and (@last is not some(last) or day <= last)
}

pub fn Allowance.admits(self, pixels: Pixels) -> Bool {
  claim result == fits(pixels, self)

  not Allowance.up_to(pixels).exceeds(self)
}

pub fn Allowance.narrowed_by(self, other: Allowance) -> Allowance {
  claim every pixels: Length {
    fits(pixels, result) == (fits(pixels, self) and fits(pixels, other))
  }

  if @exceeds(other) { other } else { self }
}

pub fn Allowance.widened_by(self, other: Allowance) -> Allowance {
  claim every pixels: Length {
    fits(pixels, result) == (fits(pixels, self) or fits(pixels, other))
  }

  if other.exceeds(self) { other } else { self }
}

pub fn Allowance.exceeds(self, other: Allowance) -> Bool {
  match (self, other) {
    (:nothing, _) | (_, :any_size) => false
    (:any_size, _) | (_, :nothing) => true
    (:up_to(mine), :up_to(theirs)) => mine > theirs
  }
}

spec fn may_have_ended(permission: Permission, day: Date) -> Bool {
  permission.lasts is :through(end) and any last: Date { end.could_be(last) and last < day }
}

// **An expired permission opens nothing.** Once all of a protected layer's permissions may have run
// out, and its agreements' too, nothing that contains the layer is shown, whatever the other layers
// allow.
pub proof fn expiry_stops_access(
  layers: [Layer],
  layer: Layer,
  kind: PartKind,
  occasion: Occasion,
) {
  require layers.has(layer), could_be_protected(layer.work, occasion.periods, occasion.day)
  require every permission in layer.permissions { may_have_ended(permission, occasion.day) }
  require every code in layer.codes() {
    if occasion.agreements.standing(code) is some(terms) {
      every clause in terms.clauses { may_have_ended(clause.permission, occasion.day) }
    }
  }

  claim allowance(layers, kind, occasion) is :nothing
}
