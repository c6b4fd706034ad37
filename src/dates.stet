// Dates that are only partly known.
import time { Date }

const first_day = Date { year: 0, month: 1, day: 1 }
const last_day = Date { year: 9999, month: 12, day: 31 }

// A day somewhere from `earliest` to `latest`. An open side reaches the calendar's end. Only
// `written` is saved or sent, and the two days are worked out again whenever it's read.
pub type UncertainDate { written: Text, pub readonly earliest: Date, pub readonly latest: Date }
  claim @earliest <= @latest

pub const unknown = UncertainDate { written: "unknown", earliest: first_day, latest: last_day }

pub spec fn UncertainDate.could_be(self, day: Date) -> Bool { @earliest <= day <= @latest }

pub UncertainDate is Shown {
  fn text(self) -> Text { @written }
}

pub UncertainDate is FromText {
  misfit = "must be a date such as 1923-05-17, 1923-05, 1923, 192X, 1920..1935, ..1935 or unknown"

  fn read(text: Str) -> UncertainDate? {
    (earliest, latest) = read_short_range(text) else try read_range(text)
    if earliest > latest { return none }
    UncertainDate { written: text, earliest, latest }
  }
}

// Catalogers write 1905-07 both for July 1905 and for 1905 to 1907. Returns the first and last days
// of such a range, which include the month, or none if the text can't be one.
fn read_short_range(text: Str) -> (Date, Date)? {
  typed = try time.YearMonth.parse(text)
  last_year = typed.year / 100 * 100 + typed.month
  if last_year <= typed.year { return none }
  (Date { year: typed.year, month: 1, day: 1 }, Date { year: last_year, month: 12, day: 31 })
}

fn read_range(text: Str) -> (Date, Date)? {
  if text == "unknown" { return (first_day, last_day) }
  (start, rest) = text.cut_text("..")
  end = rest else return read_period(text)
  if start.is_empty() and end.is_empty() { return none }
  earliest = if start.is_empty() { first_day } else { (try read_period(start)).0 }
  latest = if end.is_empty() { last_day } else { (try read_period(end)).1 }
  (earliest, latest)
}

// Returns the first and last days of a day, a month, a year, a decade (192X) or a century (19XX).
fn read_period(text: Str) -> (Date, Date)? {
  if Date.parse(text) is some(day) { return (day, day) }
  if time.YearMonth.parse(text) is some(month) { return (month.first_day(), month.last_day()) }

  digits = text.trim_suffix("X").trim_suffix("X")
  if text.size != 4 or not digits.bytes.all(byte => byte.is_digit()) { return none }
  (
    try Date.parse("{digits.pad_end(4, '0')}-01-01"),
    try Date.parse("{digits.pad_end(4, '9')}-12-31"),
  )
}

// **Neither meaning of YYYY-MM is left out.** It covers the month, and the years from YYYY to a
// later one in the same hundred that ends in MM. It covers no other day.
pub proof fn covers_month_and_years(text: Str, typed: time.YearMonth, day: Date) {
  require time.YearMonth.parse(text) == some(typed)

  spec is_in_month = day.year == typed.year and day.month == typed.month
  spec is_in_years = typed.month > typed.year % 100
    and day.year / 100 == typed.year / 100
    and typed.year % 100 <= day.year % 100 <= typed.month
  claim UncertainDate.read(text) is some(date)
    and date.could_be(day) == (is_in_month or is_in_years)
}
