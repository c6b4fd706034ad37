// The coming days on which a stack of layers will allow more, or less.
import time { Date }
import ./protection { could_be_protected }
import ./rights { Allowance, Layer, Occasion, Permission, Length, fits, permits, surely_covers }

// `after` applies from the start of `day`.
pub data Change { day: Date, before: Allowance, after: Allowance }

pub fn Change.is_opening(self) -> Bool {
  claim result == gains(@before, @after)

  // **No loss passes for good news.**
  claim if result { not gains(@after, @before) }

  proof exceeding_is_gaining(@before, @after)
  @after.exceeds(@before)
}

// True if some size is allowed after that wasn't before.
pub spec fn gains(before: Allowance, after: Allowance) -> Bool {
  any pixels: Length { fits(pixels, after) and not fits(pixels, before) }
}

proof fn exceeding_is_gaining(before: Allowance, after: Allowance) {
  claim after.exceeds(before) == gains(before, after)

  smallest_refused = if before is :up_to(limit) { limit + 1 } else { 1 }
  prove if after.exceeds(before) {
    fits(smallest_refused, after) and not fits(smallest_refused, before)
  }
}

spec fn allows(layers: [Layer], occasion: Occasion, day: Date, pixels: Int) -> Bool {
  every layer in layers { permits(layer, Occasion { ..occasion, day }, pixels) }
}

spec fn is_eve_of(eve: Date, day: Date) -> Bool { time.days_between(eve, day) == 1 }

// True if the layers allow something on `day` that they didn't the day before, or the reverse.
spec fn differs_on(day: Date, layers: [Layer], occasion: Occasion) -> Bool {
  any eve: Date, pixels: Length {
    is_eve_of(eve, day)
      and allows(layers, occasion, eve, pixels) != allows(layers, occasion, day, pixels)
  }
}

pub spec fn is_true(change: Change, layers: [Layer], occasion: Occasion) -> Bool {
  change.before != change.after and every eve: Date, pixels: Length {
    if is_eve_of(eve, change.day) {
      fits(pixels, change.before) == allows(layers, occasion, eve, pixels)
        and fits(pixels, change.after) == allows(layers, occasion, change.day, pixels)
    }
  }
}

// A change can't be true of a day that allows just what the day before did.
pub proof fn a_true_change_differs(change: Change, layers: [Layer], occasion: Occasion) {
  require occasion.day < change.day, is_true(change, layers, occasion)
  claim differs_on(change.day, layers, occasion)

  exceeding_is_gaining(change.before, change.after)
  exceeding_is_gaining(change.after, change.before)
  prove change.day.plus_days(-1) is some(eve) and is_eve_of(eve, change.day)
}

// Returns the changes after the occasion's day, up to and including `last`, in no particular order.
pub fn changes(layers: [Layer], occasion: Occasion, last: Date) -> List<Change> {
  // **No surprises.** Each day that allows something other than the day before is listed.
  claim every day: Date {
    if occasion.day < day <= last and differs_on(day, layers, occasion) {
      any change in result { change.day == day }
    }
  }

  // **No false alarms.** Each one that's listed happens on its day, as it's described.
  claim every change in result {
    occasion.day < change.day <= last and is_true(change, layers, occasion)
  }

  // **No day twice.**
  claim result.all_distinct(change => change.day)

  days = days_to_check(layers, occasion, last)
  var found = List<Change>()
  for at, day in days {
    invariant every earlier in days[..at] {
      if differs_on(earlier, layers, occasion) {
        any change in found { change.day == earlier }
      }
    }

    invariant every change in found { days[..at].has(change.day) }

    if change_on(day, layers, occasion) is some(change) { found.push(change) }
  }

  found
}

fn change_on(day: Date, layers: [Layer], occasion: Occasion) -> Change? {
  claim if result is some(change) {
    change.day == day and is_true(change, layers, occasion)
  } else {
    not differs_on(day, layers, occasion)
  }

  eve = day.plus_days(-1) else panic("the day comes after today")
  before = rights.allowance(layers, Occasion { ..occasion, day: eve })
  after = rights.allowance(layers, Occasion { ..occasion, day })
  if before == after { none } else { Change { day, before, after } }
}

fn days_to_check(layers: [Layer], occasion: Occasion, last: Date) -> List<Date> {
  claim result.all_distinct(day => day)
  claim every day in result { occasion.day < day <= last }
  claim every day: Date {
    if occasion.day < day <= last and differs_on(day, layers, occasion) { result.has(day) }
  }

  var days = Set<Date>()
  for at, layer in layers {
    invariant every earlier in layers[..at], day: Date {
      if occasion.day < day <= last and layer_differs_on(day, earlier, occasion) { days.has(day) }
    }

    days.extend(turning_days(layer, occasion).filter(day => occasion.day < day <= last))
  }

  days.keys()
}

spec fn layer_differs_on(day: Date, layer: Layer, occasion: Occasion) -> Bool {
  any eve: Date, pixels: Length {
    is_eve_of(eve, day)
      and permits(layer, Occasion { ..occasion, day: eve }, pixels)
        != permits(layer, Occasion { ..occasion, day }, pixels)
  }
}

// The only days on which the layer can allow something other than it did the day before.
fn turning_days(layer: Layer, occasion: Occasion) -> List<Date> {
  claim every day: Date {
    if layer_differs_on(day, layer, occasion) { result.has(day) }
  }

  var days = List<Date>()
  for at, permission in layer.permissions {
    invariant every earlier in layer.permissions[..at], day: Date {
      if cover_differs_on(day, earlier, occasion) { days.has(day) }
    }

    days.append(edges(permission, occasion))
  }

  if layer.work.free_from(occasion.periods) is some(day) { days.push(day) }
  prove every eve: Date, day: Date {
    if is_eve_of(eve, day) and not days.has(day) {
      could_be_protected(layer.work, occasion.periods, eve)
        == could_be_protected(layer.work, occasion.periods, day)
    }
  }

  days
}

spec fn cover_differs_on(day: Date, permission: Permission, occasion: Occasion) -> Bool {
  any eve: Date {
    is_eve_of(eve, day)
      and surely_covers(permission, Occasion { ..occasion, day: eve })
        != surely_covers(permission, Occasion { ..occasion, day })
  }
}

// The first day that the permission covers, and the first that it no longer does.
fn edges(permission: Permission, occasion: Occasion) -> List<Date> {
  claim every day: Date {
    if cover_differs_on(day, permission, occasion) { result.has(day) }
  }

  first = permission.starts.latest
  if permission.lasts is :through(end) and end.earliest.plus_days(1) is some(over) {
    [first, over]
  } else {
    [first]
  }
}
