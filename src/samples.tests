// Values that several modules' tests start from.
import time { Date }
import ./dates { UncertainDate }
import ./protection { Author, Period, Work }
import ./record { Caption, Photograph, Record }
import ./rights { Allowance, Layer, Occasion, Permission }
import ./shared_terms { Agreements }
import ./state { Release, Version }

pub fn on(text: Str) -> Date { Date.parse(text) else panic("that isn't a date") }

pub type DayOfMarch = Int where 1 <= it <= 6

pub fn march(day: Int) -> Text { "2027-03-0{day}" }

pub fn about(text: Str) -> UncertainDate {
  UncertainDate.read(text) else panic("that isn't a date")
}

pub const life_plus_70: List<Period> = [Period { kind: :artwork, years: 70, after: :death }]

pub fn painting(deaths: [Str]) -> Work {
  Work {
    kind: :artwork,
    authors: deaths.map(died => Author { name: "A painter", died: about(died) }),
  }
}

const no_agreements = Agreements {}

// For display in Europe.
pub fn occasion(day: Str) -> Occasion {
  Occasion {
    region: "eu",
    periods: Frozen.of(life_plus_70),
    agreements: no_agreements,
    use: :display,
    day: on(day),
  }
}

// For display anywhere, from 2020.
pub fn permission(size: Allowance, through: Str) -> Permission {
  Permission {
    grantor: "An estate",
    regions: :everywhere,
    uses: [:display],
    size,
    starts: about("2020-01-01"),
    lasts: :through(about(through)),
  }
}

pub fn layer(died: Str, take permissions: List<Permission> = []) -> Layer {
  Layer { name: "A painting", work: painting([died]), permissions }
}

pub fn approved(take record: Record) -> Release {
  Release {
    version: Version { revision: 1, record },
    approved_by: "olga",
    approved_at: Moment.epoch(),
  }
}

// In 2027, the front is free, the back is allowed up to 400 pixels, and the rest is withheld.
pub fn vase() -> Record {
  Record {
    title: "A vase",
    object: [layer("1900")],
    photographs: [
      Photograph { name: "base", layers: [layer("1990")] },
      Photograph { name: "front", layers: [layer("1900")] },
      Photograph { name: "back", layers: [layer("1990", [permission(:up_to(400), "2029-06-30")])] },
    ],
    captions: [Caption { name: "essay", text: "An essay", layers: [layer("1990")] }],
  }
}

// Its parts open and expire in the first days of March 2027, and then the whole object does.
pub fn loan() -> Record {
  later = Permission { ..permission(:any_size, "2040"), starts: about("2027-03-03") }
  brief = Permission { ..permission(:any_size, "2027-03-02"), starts: about("2027-03-02") }
  shrinking: List<Permission> = [
    permission(:any_size, "2027-03-01"),
    permission(:up_to(400), "2040"),
  ]
  Record {
    title: "A loan",
    object: [layer("1990", [permission(:up_to(900), "2027-03-04")])],
    photographs: [
      Photograph { name: "front", layers: [layer("1990", shrinking)] },
      Photograph { name: "front-2", layers: [layer("1990", [later])] },
      Photograph { name: "base", layers: [layer("1990", [permission(:any_size, "2027-02-28")])] },
    ],
    captions: [
      Caption { name: "label", text: "A label", layers: [layer("1900")] },
      Caption { name: "essay", text: "An essay", layers: [layer("1990", [brief])] },
    ],
  }
}
