import ./samples { about }

fn range(text: Str) -> Text {
  date = UncertainDate.read(text) else return "refused"
  expect "{date}" == text
  "{date.earliest()} {date.latest()}"
}

test "each way of writing a date covers every day that it could mean" {
  expect range("1923-05-17") == "1923-05-17 1923-05-17"
  expect range("1924-02") == "1924-02-01 1924-02-29"
  expect range("1923") == "1923-01-01 1923-12-31"
  expect range("192X") == "1920-01-01 1929-12-31"
  expect range("19XX") == "1900-01-01 1999-12-31"
  expect range("1920-06..193X") == "1920-06-01 1939-12-31"
  expect range("1920-06..1920") == "1920-06-01 1920-12-31"
  expect range("..0079") == "0000-01-01 0079-12-31"
  expect range("1920..") == "1920-01-01 9999-12-31"
  expect range("unknown") == "0000-01-01 9999-12-31"
}

test "a month that could be a later year in the same hundred covers those years, if it's alone" {
  expect range("1905-07") == range("1905..1907")
  expect range("1900-01") == "1900-01-01 1901-12-31"
  expect range("1911-12") == "1911-01-01 1912-12-31"
  expect range("1905-05") == "1905-05-01 1905-05-31"
  expect range("1899-01") == "1899-01-01 1899-01-31"
  expect range("1905-07..1905-07") == "1905-07-01 1905-07-31"
  expect range("1905-07..") == "1905-07-01 9999-12-31"
  expect range("..1905-07") == "0000-01-01 1905-07-31"
  expect range(each("1920-25", "1905-13", "1999-00", "1905-7")) == "refused"
}

test "a date that would take a guess is refused" {
  text = each("", "..", "c. 1920", "1920s", "1920?", "23", "19X3", "1XXX", "-192", "1923-02-29")
  expect range(text) == "refused"
}

test "a range that's backward or malformed is refused" {
  expect range(each("1935..1920", "1920...1935", "1920..1930..1940", "unknown..1920")) == "refused"
}

test "any text is read or refused" (text: Str) { _ = range(text) }

// A day, and its month, year, decade and century.
fn ways_to_write(day: Date) -> List<Text> {
  full = "{day}"
  [full, full[..7], full[..4], "{full[..3]}X", "{full[..2]}XX"]
}

// By itself, a month could be a range of years too.
fn read_one_period(text: Str) -> UncertainDate {
  could_be_years = text.size == 7 and text[5..] > text[2..4]
  if could_be_years { about("{text}..{text}") } else { about(text) }
}

// A date could mean the days that begin with its digits.
test "a date covers all of the days that it could mean, and no more" (day: Date) {
  for text in ways_to_write(day) {
    (date, digits) = (read_one_period(text), text.replace("X", ""))
    expect date.earliest() <= day <= date.latest()
    expect "{date.earliest()}".starts_with(digits) and "{date.latest()}".starts_with(digits)
    for beyond in [date.earliest().plus_days(-1), date.latest().plus_days(1)] {
      expect beyond is not some(outside) or not "{outside}".starts_with(digits)
    }
  }
}

test "a range reaches the far side of each of its ends" (one: Date, other: Date) {
  (first, last) = if one <= other { (one, other) } else { (other, one) }
  for start in ways_to_write(first) {
    for end in ways_to_write(last) {
      expect range("{start}..{end}")
        == "{read_one_period(start).earliest()} {read_one_period(end).latest()}"
      expect range("{start}..") == "{read_one_period(start).earliest()} 9999-12-31"
      expect range("..{end}") == "0000-01-01 {read_one_period(end).latest()}"
    }
  }
}
