import server/scenarios { kill, start }
import ./samples { about }
import ./scenes {
  draft, events_in, log_in, poster, release, revised, save_europe, visit, with_server,
  with_server_in_january,
}

fn range(text: Str) -> Text {
  date = UncertainDate.read(text) else return "refused"
  expect "{date}" == text
  "{date.earliest} {date.latest}"
}

test "each way of writing a date covers every day that it could mean" {
  expect range("1923-05-17") == "1923-05-17 1923-05-17"
  expect range("1924-02") == "1924-02-01 1924-02-29"
  expect range("1923") == "1923-01-01 1923-12-31"
  expect range("192X") == "1920-01-01 1929-12-31"
  expect range("19XX") == "1900-01-01 1999-12-31"
  expect range("1920-06..193X") == "1920-06-01 1939-12-31"
  expect range("1920-06..1920") == "1920-06-01 1920-12-31"
  expect range("..0079") == "0000-01-01 0079-12-31"
  expect range("1920..") == "1920-01-01 9999-12-31"
  expect range("unknown") == "0000-01-01 9999-12-31"
}

test "a month that could be a later year in the same hundred covers those years, if it's alone" {
  expect range("1905-07") == range("1905..1907")
  expect range("1900-01") == "1900-01-01 1901-12-31"
  expect range("1911-12") == "1911-01-01 1912-12-31"
  expect range("1905-05") == "1905-05-01 1905-05-31"
  expect range("1899-01") == "1899-01-01 1899-01-31"
  expect range("1905-07..1905-07") == "1905-07-01 1905-07-31"
  expect range("1905-07..") == "1905-07-01 9999-12-31"
  expect range("..1905-07") == "0000-01-01 1905-07-31"
  expect range(each("1920-25", "1905-13", "1999-00", "1905-7")) == "refused"
}

test "a date that would take a guess is refused" {
  text = each("", "..", "c. 1920", "1920s", "1920?", "23", "19X3", "1XXX", "-192", "1923-02-29")
  expect range(text) == "refused"
}

test "a range that's backward or malformed is refused" {
  expect range(each("1935..1920", "1920...1935", "1920..1930..1940", "unknown..1920")) == "refused"
}

test "any text is read or refused" (text: Str) { _ = range(text) }

// A day, and its month, year, decade and century.
fn ways_to_write(day: Date) -> List<Text> {
  full = "{day}"
  [full, full[..7], full[..4], "{full[..3]}X", "{full[..2]}XX"]
}

// By itself, a month could be a range of years too.
fn read_one_period(text: Str) -> UncertainDate {
  could_be_years = text.size == 7 and text[5..] > text[2..4]
  if could_be_years { about("{text}..{text}") } else { about(text) }
}

// A date could mean the days that begin with its digits.
test "a date covers all of the days that it could mean, and no more" (day: Date) {
  for text in ways_to_write(day) {
    (date, digits) = (read_one_period(text), text.replace("X", ""))
    expect date.earliest <= day <= date.latest
    expect "{date.earliest}".starts_with(digits) and "{date.latest}".starts_with(digits)
    for beyond in [date.earliest.plus_days(-1), date.latest.plus_days(1)] {
      expect beyond is not some(outside) or not "{outside}".starts_with(digits)
    }
  }
}

test "a range reaches the far side of each of its ends" (one: Date, other: Date) {
  (first, last) = if one <= other { (one, other) } else { (other, one) }
  for start in ways_to_write(first) {
    for end in ways_to_write(last) {
      expect range("{start}..{end}")
        == "{read_one_period(start).earliest} {read_one_period(end).latest}"
      expect range("{start}..") == "{read_one_period(start).earliest} 9999-12-31"
      expect range("..{end}") == "0000-01-01 {read_one_period(end).latest}"
    }
  }
}

// ## Through the server

// An anonymous artwork, with a photograph that may be displayed from `starts` on.
fn artwork(created: Str, starts: Str = "2020") -> Text {
  `
    {"title": "A print",
     "object": [{"name": "Print", "work": {"kind": "artwork", "authors": [], "created": "CREATED"}}],
     "photographs": [{"name": "front", "layers": [
      {"name": "Photograph", "work": {"kind": "photograph", "authors": []}, "permissions": [
        {"grantor": "Museum", "regions": "everywhere", "uses": ["display"], "size": {"up_to": 800},
         "starts": "STARTS", "lasts": "indefinitely"}]}]}]}
    `
    .replace("CREATED", created)
    .replace("STARTS", starts)
}

// Releases it in Europe, which then protects it for 120 years after its creation.
fn release_artwork(created: Str, starts: Str = "2020") -> Text {
  id = release(artwork(created, starts))
  region = `{"name": "Europe", "periods": [{"kind": "artwork", "years": 120, "after": "creation", "anonymous": true}]}`
  expect save_europe(log_in("ada"), region).status() == 200
  id
}

test "a short range of years protects a work as the long one would, even after a restart"
    with scenarios {
  with_server_in_january(() => {
    id = release_artwork("1905-07")
    for _ in 0..2 {
      ada = log_in("ada")
      expect visit(id).status() == 404
      expect events_in(ada.get("/upcoming")) == ["2028-01-01 opening front eu display"]
      for path in ["/records/{id}", "/records/{id}/release"] {
        expect ada.get(path).text_at("record.object.0.work.created") == "1905-07"
      }

      kill()
      start([])
    }
  })
}

test "only a date that could be a short range is read as one" with scenarios {
  with_server_in_january(() => {
    for created in ["1905-07..1905-07", "1905-07-14", "1905-05", "1905-06", "1906-06", "1899-01"] {
      expect visit(release_artwork(created)).status() == 200
    }

    expect visit(release_artwork("1906-07")).status() == 404
    ada = log_in("ada")
    expect ada.post("/records", artwork("1920-25")).status() == 400
    expect ada.put("/records/{draft(ada, poster)}", revised(1, artwork("1920-25"))).status() == 400
  })
}

test "a permission that starts in a short range waits for its last day" with scenarios {
  with_server(() => {
    (id, ada) = (release_artwork("1800", starts: "2005-06"), log_in("ada"))
    path = "/records/{id}/preview?region=eu&use=display"
    expect ada.get("{path}&on=2006-12-30").int_at("shown.photographs.size") == 0
    expect ada.get("{path}&on=2006-12-31").int_at("shown.photographs.0.size.up_to") == 800
  })
}
