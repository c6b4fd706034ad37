import ./samples { life_plus_70, loan, on, vase }
import ./state { Release }

type Holding = vase | loan | nothing_to_show
type Limit = Int where 1 <= it <= 4
type DayOfMarch = Int where 1 <= it <= 6

fn Holding.release(self) -> Release {
  record = match self {
    :vase => vase()
    :loan => Record { ..loan(), captions: [] }  // wholly withheld from the 5th
    :nothing_to_show => Record { title: "A fossil", object: [] }
  }

  Release {
    version: Version { revision: 1, record },
    approved_by: "olga",
    approved_at: Moment.epoch(),
  }
}

test "the pages add up to the records that can be asked for by id" (
  holdings: List<Holding>,
  limit: Limit,
  use: Use,
  march: DayOfMarch,
) {
  (purpose, day) = (Purpose { region: "eu", use }, on("2027-03-0{march}"))
  var stored = State {}
  stored.regions.put("eu", Region { name: "Europe", periods: life_plus_70 })
  for id, holding in holdings { stored.releases.put("{id}", holding.release()) }

  var expected = List<RecordReply>()
  for id in stored.releases.all().keys() {
    record = find_record(stored, id, purpose, day) catch error.Error { status: 404, .. } {
      continue
    }

    expected.push(record)
  }

  var page = find_page(stored, Wanted { limit }, purpose, day)
  while page.next is some(from) {
    expect expected.size > limit and page.records == expected[..limit]
    expected.remove_range(0, limit)
    page = find_page(stored, Wanted { from, limit }, purpose, day)
  }

  expect expected.size <= limit and page.records == expected
}
