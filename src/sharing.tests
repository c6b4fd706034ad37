// A small generated record whose layers share agreements, and a plain model of what that means.
import ./agreement { Agreement, Agreements, Clause }
import ./names { Code }
import ./record { Caption, Photograph, Record }
import ./rights { Allowance, Layer, Permission }
import ./samples { DayOfMarch, about, layer, march, permission }

pub type Estate = roy | lind | coast

type Limit = none_at_all | small | large
type Quirk = plain | credited | shouted | elsewhere | for_education | starts_vaguely
data Grant { first: DayOfMarch, last: DayOfMarch, limit: Limit, quirk: Quirk }
type Grants = List<Grant> where it.size <= 3

data Licence { grants: Grants, is_suspended: Bool }
data Stratum { is_free: Bool, own: Grant?, estates: List<Estate> }
type Strata = List<Stratum> where 1 <= it.size <= 2

pub type Sharing {
  licences: [Licence; 3],
  object: Stratum,
  photographs: [Strata; 2],
  caption: Strata,
}

fn Grant.permission(self, grantor: Str) -> Permission {
  (first, last) = (march(min(@first, @last)), march(max(@first, @last)))
  size: Allowance = match @limit {
    :none_at_all => :any_size
    :small => :up_to(100)
    :large => :up_to(1_000_000)
  }

  var given = Permission {
    ..permission(size, last),
    starts: about(first),
    credit: "{grantor} {@limit}",
  }

  match @quirk {
    :plain => {}
    :credited => given.credit = "An estate"
    :shouted => given.credit = "AN ESTATE"
    :elsewhere => given.regions = :only(["us"])
    :for_education => given.uses = [:education]
    :starts_vaguely => given.starts = about("{first}..2027-04-01")  // so it never applies
  }

  given
}

fn Stratum.layer(self, is_caption: Bool) -> Layer {
  var made = layer(if @is_free { "1900" } else { "1990" })
  if @own is some(grant) and (grant.limit is :none_at_all or not is_caption) {
    made.permissions = [grant.permission("own")]
  }

  var codes = List<Code>()
  for estate in @estates { codes.push_unique(estate.name) }

  made.agreements = codes
  made
}

fn Sharing.permissions(self, estate: Estate) -> List<Permission> {
  @licences[Int(estate)].grants.map(grant => grant.permission(estate.name))
}

pub fn Sharing.agreements(self) -> Agreements {
  var agreements = Agreements {}
  for estate in Estate.all {
    clauses = @permissions(estate).map(given => Clause(given))
    terms = Agreement { name: "A licence", clauses, revision: 1 }
    agreements.terms.put(estate.name, Frozen.of(terms))
    if @licences[Int(estate)].is_suspended { agreements.suspended.put(estate.name, ()) }
  }

  agreements
}

pub fn Sharing.record(self) -> Record {
  @record_by((stratum, is_caption) => stratum.layer(is_caption))
}

fn Sharing.record_by(self, to_layer: fn(Stratum, Bool) -> Layer) -> Record {
  Record {
    title: "A poster",
    object: [to_layer(@object, false)],
    photographs: [
      Photograph { name: "back", layers: @photographs[0].map(stratum => to_layer(stratum, false)) },
      Photograph {
        name: "front",
        layers: @photographs[1].map(stratum => to_layer(stratum, false)),
      },
    ],
    captions: [
      Caption {
        name: "label",
        text: "A label",
        layers: @caption.map(stratum => to_layer(stratum, true)),
      },
    ],
  }
}

// ## The model

// The permissions that the agreement gives to a layer that names it.
pub fn Sharing.given(self, estate: Estate, is_caption: Bool) -> List<Permission> {
  if @licences[Int(estate)].is_suspended { return [] }
  @permissions(estate).filter(given => not (is_caption and given.size is :up_to(_)))
}

// The record with no agreements, but with their permissions written after each layer's own.
pub fn Sharing.written_out(self) -> Record {
  @record_by((stratum, is_caption) => {
    named = stratum.layer(is_caption)
    given = Set.of(stratum.estates).keys().flat_map(estate => @given(estate, is_caption))
    Layer { ..named, permissions: named.permissions + given, agreements: none }
  })
}
