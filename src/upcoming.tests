import ./samples { approved, life_plus_70, occasion, on }
import ./sharing { Estate, Sharing }
import ./state { Region }

type Limit = Int where 1 <= it <= 3

fn released(world: Sharing) -> State {
  var stored = State { agreements: world.agreements() }
  for code in ["eu", "us"] {
    stored.regions.put(code, Region { name: "A region", periods: life_plus_70 })
  }

  stored.releases.put("a", approved(world.record()))
  stored
}

fn all_pages(stored: State, limit: PageSize, agreement: Code? = none) -> List<Event> {
  var wanted = Wanted { region: none, use: none, agreement, through: none, limit }
  var found = List<Event>()
  loop {
    page = find_page(stored, wanted, on("2027-02-28"), on("2100-01-01"))
    found.extend(page.events)
    wanted.from = page.next else return found
  }
}

// A plain model of the agreements that an event lists.
fn expected_codes(event: Event, world: Sharing) -> List<Text> {
  (record, is_caption) = (world.record(), event.part == "label")
  layers = match event.part {
    "back" => record.photographs[0].layers + record.object
    "front" => record.photographs[1].layers + record.object
    else => copy record.captions[0].layers[..]
  }

  day = Occasion { ..occasion("{event.on}"), region: event.region, use: event.use }
  eve = Occasion { ..day, day: event.on.plus_days(-1) else panic("it's after today") }
  var codes = List<Text>()
  for estate in Estate.all {
    if layers.any(layer => layer.codes().has(estate.name))
        and world.given(estate, is_caption).any(given => given.covers(eve) != given.covers(day)) {
      codes.push(estate.name)
    }
  }

  codes.sorted()
}

test "an event lists the agreements that start or end with it, and each one's pages have just those" (
  world: Sharing,
  limit: Limit,
) {
  stored = released(world)
  whole = all_pages(stored, 200)
  for event in whole {
    expect event.agreements.join(" ") == expected_codes(event, world).join(" ")
  }

  expect all_pages(stored, limit) == whole
  for estate in Estate.all {
    expect all_pages(stored, limit, estate.name)
      == whole.filter(event => event.agreements.has(estate.name))
  }
}
