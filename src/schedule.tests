import ./rights { Permission }
import ./samples { about, layer, march, occasion, on, permission }

fn changes_to(layers: [Layer], today: Str, last: Str) -> List<Change> {
  var known = nothing_known()
  timeline_of(layers, :photograph, occasion(today), on(last), edit known).changes
}

fn listed(layers: [Layer], today: Str, last: Str) -> List<Text> {
  changes_to(layers, today, last).map(change => "{change.day} {change.is_opening()}").sorted()
}

test "a permission's end and the end of protection are both listed, on the first day they apply" {
  layers = [layer("1960", [permission(:any_size, "2027-06-30")])]
  expect listed(layers, "2027-06-30", "2031-01-01") == ["2027-07-01 false", "2031-01-01 true"]
  expect listed(layers, "2027-07-01", "2030-12-31") == []
}

test "a change that another layer hides isn't listed" {
  expect listed([layer("1960"), layer("1970")], "2027-03-01", "9999-12-31") == ["2041-01-01 true"]
}

test "a permission that's renewed without a gap doesn't expire" {
  renewal = Permission { ..permission(:any_size, "9999-12-31"), starts: about("2027-07-01") }
  layers = [layer("unknown", [permission(:any_size, "2027-06-30"), renewal])]
  expect listed(layers, "2027-03-01", "9999-12-31") == []
}

test "a drop to a smaller size is an expiration, and is listed once" {
  permissions = [permission(:any_size, "2027-06-30"), permission(:up_to(400), "2040")]
  layers = [layer("unknown", permissions), layer("unknown", permissions)]
  expect changes_to(layers, "2027-03-01", "2028-01-01")
    == [Change { day: on("2027-07-01"), before: :any_size, after: :up_to(400) }]
}

test "a rise to a larger size is an opening, even from the largest limit" {
  larger = Permission { ..permission(:any_size, "2040"), starts: about("2027-07-01") }
  layers = [layer("unknown", [permission(:up_to(each(400, 1_000_000)), "2040"), larger])]
  expect listed(layers, "2027-03-01", "2028-01-01") == ["2027-07-01 true"]
}

// A day of March, on either side of those that are compared or among them.
type Day = Int where 1 <= it <= 8
type Tier = Int where 1 <= it <= 3
data Stint { first: Day, last: Day, tier: Tier }
type Stints = List<Stint> where it.size <= 20

fn Stint.permission(self) -> Permission {
  Permission {
    ..permission(:up_to(@tier * 100), march(max(@first, @last))),
    starts: about(march(min(@first, @last))),
  }
}

test "the changes are those found by asking about each day" (stack: List<Stints>) {
  layers = stack.map(stints => layer("unknown", stints.map(stint => stint.permission())))
  var expected = List<Change>()
  for day in 3..=7 {
    before = rights.allowance(layers, :photograph, occasion(march(day - 1)))
    after = rights.allowance(layers, :photograph, occasion(march(day)))
    if before != after { expected.push(Change { day: on(march(day)), before, after }) }
  }

  expect changes_to(layers, march(2), march(7)) == expected
}
