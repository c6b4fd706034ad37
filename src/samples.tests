// Values that several modules' tests start from.
import time { Date }
import ./dates { UncertainDate }
import ./protection { Author, Period, Work }

pub fn on(text: Str) -> Date { Date.parse(text) else panic("that isn't a date") }

pub fn about(text: Str) -> UncertainDate {
  UncertainDate.read(text) else panic("that isn't a date")
}

pub const life_plus_70: List<Period> = [Period { kind: :artwork, years: 70, after: :death }]

pub fn painting(deaths: [Str]) -> Work {
  Work {
    kind: :artwork,
    authors: deaths.map(died => Author { name: "A painter", died: about(died) }),
  }
}
