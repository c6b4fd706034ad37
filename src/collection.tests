import ./samples { DayOfMarch, approved, life_plus_70, loan, march, on, vase }
import ./state { Release }

type Holding = vase | loan | nothing_to_show
type Limit = Int where 1 <= it <= 4
type Term = vase | loan | fossil | essay | painter

fn Holding.release(self) -> Release {
  record = match self {
    :vase => vase()
    :loan => Record { ..loan(), captions: [] }  // wholly withheld from the 5th
    :nothing_to_show => Record { title: "A fossil", object: [] }
  }

  approved(record)
}

// This goes by what the visitor is sent. Every layer of every holding is by "A painter".
fn Term.is_in(self, sent: RecordReply) -> Bool {
  self is :painter
    or sent.title.contains(@name)
    or sent.captions.any(caption => caption.text.contains(@name))
}

test "the pages add up to the records that can be asked for by id, and that a search finds" (
  holdings: List<Holding>,
  limit: Limit,
  use: Use,
  day_of_march: DayOfMarch,
) {
  term: Term? = each(none, :vase, :loan, :fossil, :essay, :painter)
  (purpose, day) = (Purpose { region: "eu", use }, on(march(day_of_march)))
  var stored = State {}
  stored.regions.put("eu", Region { name: "Europe", periods: life_plus_70 })
  for id, holding in holdings { stored.releases.put("{id}", holding.release()) }

  var expected = List<RecordReply>()
  for id in stored.releases.all().keys() {
    record = find_record(stored, id, purpose, day) catch error.Error { status: 404, .. } {
      continue
    }

    if term is not some(wanted) or wanted.is_in(record) { expected.push(record) }
  }

  q = term?.name else ""
  var page = find_page(stored, Wanted { limit, q }, purpose, day)
  while page.next is some(from) {
    expect expected.size > limit and page.records == expected[..limit]
    expected.remove_range(0, limit)
    page = find_page(stored, Wanted { from, limit, q }, purpose, day)
  }

  expect expected.size <= limit and page.records == expected
}
