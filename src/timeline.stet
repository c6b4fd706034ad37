// What's allowed from day to day, kept as the days on which that changes.
import time { Date }
import ./rights { Allowance, Length, fits }

// `after` applies from the start of `day`.
pub data Change { day: Date, before: Allowance, after: Allowance }

pub fn Change.is_opening(self) -> Bool {
  claim result == gains(@before, @after)

  // **No loss passes for good news.**
  claim if result { not gains(@after, @before) }

  proof exceeding_is_gaining(@before, @after)
  @after.exceeds(@before)
}

// True if some size is allowed after that wasn't before.
pub spec fn gains(before: Allowance, after: Allowance) -> Bool {
  any pixels: Length { fits(pixels, after) and not fits(pixels, before) }
}

pub proof fn exceeding_is_gaining(before: Allowance, after: Allowance) {
  claim after.exceeds(before) == gains(before, after)

  smallest_refused = if before is :up_to(limit) { limit + 1 } else { 1 }
  prove if after.exceeds(before) {
    fits(smallest_refused, after) and not fits(smallest_refused, before)
  }
}

pub type Timeline { first: Allowance, pub readonly changes: List<Change> = [] }
  claim every later in 0..@changes.size, earlier in 0..later {
    @changes[earlier].day < @changes[later].day
  }
  claim every at, change in @changes {
    change.before != change.after
      and change.before == if at == 0 { @first } else { @changes[at - 1].after }
  }

pub fn Timeline.always(allowed: Allowance) -> Timeline {
  claim result.changes.size == 0
  claim every day: Date { result.on(day) == allowed }

  Timeline { first: allowed }
}

pub fn Timeline.on(self, day: Date) -> Allowance {
  claim every past in 0..=@changes.size {
    if @has_passed(past, day) {
      result == if past == 0 { @first } else { @changes[past - 1].after }
    }
  }

  claim if (every change in @changes { day < change.day }) { result == @first }
  claim any past in 0..=@changes.size { @has_passed(past, day) }

  @after(@changes.partition_point(change => change.day <= day))
}

// True if just that many of the changes have happened by the day.
spec fn Timeline.has_passed(self, count: Int, day: Date) -> Bool {
  every at, change in @changes { (change.day <= day) == (at < count) }
}

pub fn Timeline.allow_from(edit self, start: Date, allowed: Allowance) {
  proved require every change in @changes { change.day < start }
  claim every day: Date {
    @on(day) == if day < start { (old self).on(day) } else { allowed }
  }

  claim every change in @changes { change.day == start or (old @changes).has(change) }

  before = @changes.last()?.after else @first
  if allowed != before { @changes.push(Change { day: start, before, after: allowed }) }
}

pub spec fn Timeline.turns_on(self, day: Date) -> Bool {
  any change in @changes { change.day == day }
}

pub fn Timeline.narrowed_by(self, other: Timeline) -> Timeline {
  claim every day: Date { result.on(day) == @on(day).narrowed_by(other.on(day)) }
  claim every change in result.changes { @turns_on(change.day) or other.turns_on(change.day) }

  if self == other { self } else { @merged(other, :narrower) }
}

pub fn Timeline.widened_by(self, other: Timeline) -> Timeline {
  claim every day: Date { result.on(day) == @on(day).widened_by(other.on(day)) }
  claim every change in result.changes { @turns_on(change.day) or other.turns_on(change.day) }

  if self == Timeline.always(:nothing) { other } else { @merged(other, :wider) }
}

type Choice = narrower | wider

fn Choice.of(self, one: Allowance, other: Allowance) -> Allowance {
  match self {
    :narrower => one.narrowed_by(other)
    :wider => one.widened_by(other)
  }
}

fn Timeline.merged(self, other: Timeline, choice: Choice) -> Timeline {
  claim every day: Date { result.on(day) == choice.of(@on(day), other.on(day)) }
  claim every change in result.changes { @turns_on(change.day) or other.turns_on(change.day) }

  var both = Timeline.always(choice.of(@first, other.first))
  var mine: Size = 0, theirs: Size = 0  // how many of each one's changes have passed
  while mine < @changes.size or theirs < other.changes.size {
    invariant mine <= @changes.size and theirs <= other.changes.size
    invariant mine == 0 or other.is_before(theirs, @changes[mine - 1].day)
    invariant theirs == 0 or @is_before(mine, other.changes[theirs - 1].day)
    invariant every change in both.changes {
      @is_before(mine, change.day) and other.is_before(theirs, change.day)
    }

    invariant every day: Date {
      if @is_before(mine, day) and other.is_before(theirs, day) {
        both.on(day) == choice.of(@on(day), other.on(day))
      }
    }

    is_mine_next = theirs == other.changes.size
      or (mine < @changes.size and @changes[mine].day <= other.changes[theirs].day)
    turn = if is_mine_next { @changes[mine].day } else { other.changes[theirs].day }
    if is_mine_next { mine += 1 }
    if theirs < other.changes.size and other.changes[theirs].day == turn { theirs += 1 }
    both.allow_from(turn, choice.of(@after(mine), other.after(theirs)))
  }

  both
}

// What's allowed once that many of the changes have happened.
fn Timeline.after(self, count: Size) -> Allowance {
  if count == 0 { @first } else { @changes[count - 1].after }
}

// True if the day comes before the change at that position, or there's none left.
spec fn Timeline.is_before(self, next: Size, day: Date) -> Bool {
  next >= @changes.size or day < @changes[next].day
}

pub spec fn is_eve_of(eve: Date, day: Date) -> Bool { time.days_between(eve, day) == 1 }

// **Just the days that differ** from the day before are listed.
pub proof fn lists_its_changes(timeline: Timeline, change: Change, eve: Date) {
  require is_eve_of(eve, change.day)
  claim timeline.changes.has(change)
    == (change.before != change.after
      and timeline.on(eve) == change.before
      and timeline.on(change.day) == change.after)
}
