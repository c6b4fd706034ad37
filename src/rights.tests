import ./samples { about, layer, occasion, permission }

fn allowed(take permissions: List<Permission>, day: Str) -> Allowance {
  allowance([layer("1990", permissions)], :photograph, occasion(day))
}

test "the most restrictive layer decides" {
  (free, closed) = (layer("1900"), layer("1990"))
  small = layer("1990", [permission(:up_to(400), "2040")])
  large = layer("1990", [permission(:up_to(2000), "2040")])
  today = occasion("2027-03-01")
  expect allowance([free], :photograph, today) == :any_size
  expect allowance([free, large], :photograph, today) == :up_to(2000)
  expect allowance([large, small, free], :photograph, today) == :up_to(400)
  expect allowance([large, closed, free], :photograph, today) == :nothing
}

test "within a layer, the most generous permission in force decides" {
  permissions = [permission(:any_size, "2027-06-30"), permission(:up_to(400), "2028-06-30")]
  expect allowed(permissions, "2027-06-30") == :any_size
  expect allowed(permissions, "2027-07-01") == :up_to(400)
  expect allowed(permissions, "2028-07-01") == :nothing
  expect allowed(permissions, "2061-01-01") == :any_size
}

test "an uncertain permission starts as late and ends as early as it could" {
  vague = Permission { ..permission(:any_size, "2030"), starts: about("2027-03") }
  expect allowed([vague], each("2027-03-30", "2030-01-02")) == :nothing
  expect allowed([vague], each("2027-03-31", "2030-01-01")) == :any_size
  expect allowed([permission(:any_size, "unknown")], "2027-03-01") == :nothing
}

test "a region from one permission and a use from another don't add up" {
  base = permission(:any_size, "2040")
  wrong_region = Permission { ..base, regions: :only(["us"]) }
  wrong_use = Permission { ..base, regions: :only(["eu"]), uses: [:education] }
  expect allowed([wrong_region, wrong_use], "2027-03-01") == :nothing
  expect allowed([Permission { ..base, regions: :only(["us", "eu"]) }], "2027-03-01") == :any_size
}

// The date is an author's death, a permission's start, and a permission's end.
fn layers_dated(date: Str) -> List<Layer> {
  lasting = Permission { ..permission(:any_size, "9999"), starts: about("0000") }
  [
    layer(date),
    layer("unknown", [Permission { ..lasting, starts: about(date) }]),
    layer("unknown", [Permission { ..lasting, lasts: :through(about(date)) }]),
  ]
}

test "a date that's a month or a range allows just what both of those would" {
  for first in 2000..2012 {
    for last in first + 1..=2012 {
      typed = "{first}-{(last - 2000).zero_pad(2)}"
      (as_month, as_years) = (layers_dated("{typed}..{typed}"), layers_dated("{first}..{last}"))
      for at, dated in layers_dated(typed) {
        for year in 1999..=2083 {
          for day in ["01-01", "01-02", "12-30", "12-31"] {
            then = occasion("{year}-{day}")
            expect dated.allowance(:photograph, then)
              == as_month[at].allowance(:photograph, then)
                .narrowed_by(as_years[at].allowance(:photograph, then))
          }
        }
      }
    }
  }
}
