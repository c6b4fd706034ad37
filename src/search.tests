import sim

fn finds(query: Str, title: Str) -> Bool { Search(query).finds(Record { title, object: [] }) }

test "a query is split at any white space, and every term has to be found" {
  space = each(" ", "  ", "\t", "\n", "\u{a0}", "\u{3000}")
  expect finds("{space}rail{space}coast{space}", "Coast Railway")
  expect not finds("rail{space}lake", "Coast Railway")
  expect finds(space, "Coast Railway")
}

test "an accent by itself is ignored" {
  expect finds("\u{301}", "Coast") and finds("coast \u{301}", "Coast")
  expect not finds("lake \u{301}", "Coast")
}

test "capitals, accents and curly quotes make no difference, in the query or the record" {
  for (one, other) in [
    ("Dürer", "DU\u{308}RER"),
    ("Nguyễn", "nguyen"),
    ("İzmir", "izmir"),
    ("Αθήνας", "ΑΘΗΝΑΣ"),
    ("ᾠδή", "ωδη"),  // Its first accent, U+0345, would become a letter if it were folded first.
    ("Weiß", "WEIẞ"),
    ("Søren", "SØREN"),
    ("‘Lind’s’", "'lind's'"),
    ("“Dusk”", `"dusk"`),
    ("が", "か\u{3099}"),
  ] {
    expect finds(one, other) and finds(other, one)
  }
}

test "every other sign stands for itself" {
  for (one, other) in [
    ("Søren", "Soren"),
    ("Weiß", "Weiss"),
    ("Işık", "IŞIK"),
    ("Ofﬁce", "Office"),
    ("Of\u{ad}fice", "Office"),
    ("m²", "m2"),
    ("„Dusk", `"Dusk`),
    ("c*t", "coast"),
    ("c.t", "cat"),
    ("が", "か"),
    ("한", "하"),
  ] {
    expect not finds(one, other) and not finds(other, one)
  }
}

test "a letter is found without its separate mark, however that was typed" {
  title = each("\u{95b}मीन", "ज\u{93c}मीन")
  expect finds("ज", title) and finds("\u{95b}", title)
  expect not finds("\u{95b}", "जमीन")
}

test "only the marks U+0300 to U+036F are ignored, and only curly quotes count as straight ones" {
  for code in 0..0x2_0000 {
    sign = Char.of(u32(code)) else continue
    expect finds("12", "1{sign}2") == (0x300 <= code <= 0x36f or "12".contains("{sign}"))
    expect finds("'", "1{sign}") == "'‘’".contains("{sign}")
    expect finds(`"`, "1{sign}") == `"“”`.contains("{sign}")
  }
}

// Each is a different sign, with three ways to type it.
table Sign | typed: [Str; 3] {
  e        | ["e", "É", "e\u{300}\u{323}"]
  o        | ["o", "O", "ö"]
  o_slash  | ["ø", "Ø", "ǿ"]
  s        | ["s", "S", "š"]
  sharp_s  | ["ß", "ẞ", "ß"]
  sigma    | ["σ", "Σ", "ς"]
  single   | ["'", "‘", "’"]
  ka       | ["か", "か", "か"]
  ga       | ["が", "か\u{3099}", "か\u{301}\u{3099}"]
}

type Title = List<Sign> where 1 <= it.size <= 40
type Term = List<Sign> where 1 <= it.size <= 2

fn type_out(signs: [Sign]) -> Text { signs.map(sign => sim.one_of(sign.typed)).join("") }

// This knows what's in the title from how it made it, and not from `fold`.
test "however they're typed, a term finds just the titles that it's part of" (
  title: Title,
  term: Term,
) {
  is_part = any at in 0..title.size { title[at..].first_items(term.size) == term }
  expect finds(type_out(term), type_out(title)) == is_part
}
