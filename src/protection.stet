// How long the law of a region protects a work.
import json { Json }
import time { Date }
import ./dates { UncertainDate }
import ./names { Line }

pub type WorkKind = artwork | design | photograph | text

// What a period counts from.
pub type Milestone = death | creation | publication

pub type Years = Int where 0 <= it <= 1_000

// Protects one kind of work for some years after a milestone, and then to the end of that year. A
// period is either for works with named authors or for anonymous ones.
pub data Period { kind: WorkKind, years: Years, after: Milestone, anonymous: Bool = false }
  where not (anonymous and after is :death), "an anonymous work has no author's death to count from"

pub Period is Json

// An author who is alive has an unknown date of death.
pub data Author { name: Line, died: UncertainDate = dates.unknown }

// A work with no authors is anonymous.
pub data Work {
  kind: WorkKind,
  authors: List<Author>,
  created: UncertainDate = dates.unknown,
  published: UncertainDate = dates.unknown,
}

pub Work is Json

// ## The rule, as the claims state it

pub spec fn governs(period: Period, work: Work) -> Bool {
  period.kind == work.kind and period.anonymous == (work.authors.size == 0)
}

pub spec fn could_happen_on(work: Work, milestone: Milestone, day: Date) -> Bool {
  match milestone {
    :death => any author in work.authors { author.died.could_be(day) }
    :creation => work.created.could_be(day)
    :publication => work.published.could_be(day)
  }
}

// True if any way of reading the work's dates leaves it protected on `day`. If the officer has
// given no period for such a work, nobody can say that it's free.
pub spec fn could_be_protected(work: Work, periods: [Period], day: Date) -> Bool {
  (every period in periods { not governs(period, work) })
    or any period in periods { could_protect(period, work, day) }
}

spec fn could_protect(period: Period, work: Work, day: Date) -> Bool {
  governs(period, work) and any start: Date {
    could_happen_on(work, period.after, start) and day.year <= start.year + period.years
  }
}

// ## Working it out

pub fn Work.is_protected(self, periods: [Period], day: Date) -> Bool {
  claim result == could_be_protected(self, periods, day)

  day.year <= @last_protected_year(periods)
}

// Returns the first day on which the work is certainly free, or none if there's no such day.
pub fn Work.free_from(self, periods: [Period]) -> Date? {
  claim every day: Date {
    could_be_protected(self, periods, day) == (result is not some(first) or day < first)
  }

  Date.of(@last_protected_year(periods) + 1, 1, 1)
}

const last_year = 9999

fn Work.last_protected_year(self, periods: [Period]) -> Int {
  claim result >= 0
  claim every day: Date {
    could_be_protected(self, periods, day) == (day.year <= result)
  }

  // A work can have thousands of authors, so they aren't searched again for each period.
  last_death = @last_death()
  var longest: Int? = none
  for at, period in periods {
    invariant (longest is none) == every earlier in periods[..at] { not governs(earlier, self) }
    invariant every day: Date {
      (longest is some(year) and day.year <= year)
        == any earlier in periods[..at] { could_protect(earlier, self, day) }
    }

    if period.kind != @kind or period.anonymous != @authors.is_empty() { continue }
    start = match period.after {
      :death => last_death else panic("only a work with authors has such a period")
      :creation => @created.latest
      :publication => @published.latest
    }

    longest = max(longest else 0, start.year + period.years)
  }

  longest else last_year
}

// Periods count whole years, so any death in the last of those will do.
fn Work.last_death(self) -> Date? {
  claim (result is none) == (@authors.size == 0)
  claim if result is some(last) {
    could_happen_on(self, :death, last) and every day: Date {
      if could_happen_on(self, :death, day) { day.year <= last.year }
    }
  }

  @authors.max_by(author => author.died.latest.year)?.died.latest
}
