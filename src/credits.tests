import json
import sim
import server/scenarios
import ./names { Line }
import ./record { Record }
import ./rights { Permission }
import ./samples { layer, occasion, permission, vase }
import ./scenes { poster, release, visit, with_server }

test "a credit that's typed in several ways appears once, as it was first written" {
  lines: List<Text> = ["Musée Lind", "City Museum", " musée  LIND ", "Muse\u{301}e Lind"]
  expect once_each(lines) == ["Musée Lind", "City Museum"]
}

test "a credit that's pasted from a web page or a PDF is the one that it looks like" {
  pasted = each("Post Office\u{200b}", "\u{feff}Post Of\u{ad}fice", "Post Ofﬁce")
  lines: List<Text> = ["Post Office", pasted]
  expect once_each(lines) == ["Post Office"]
}

test "a credit that's part of another still appears" {
  lines: List<Text> = ["Lind Estate", "Lind", "Lind Estate, Oslo"]
  expect once_each(lines) == lines
}

test "credits that could be for different people or works stay apart" {
  pairs: List<List<Text>> = [
    ["Foto: Anna Weiß", "Foto: Anna Weiss"],
    ["Jan Müller", "Jan Muller"],
    ["Jan Müller", "Jan Mueller"],
    ["Ann Lee", "Lee Ann"],
    ["Jo Anne Roy", "Joanne Roy"],
    ["Li Li Wang", "Li Wang"],
    ["© 2019 City Museum", "© 2020 City Museum"],
    ["© City Museum", "City Museum"],
    ["the artist's estate", "the artists' estate"],
    ["Tate", "© Tate"],
    ["De Vries", "Devries"],
    ["Weiß", "Weiss"],
    ["IŞIK", "Işık"],
    ["ΑΘΗΝΑ", "Αθήνα"],
    ["Lind, Roy", "Lind Roy"],
    ["東京国立博物館", "京都国立博物館"],
    ["葛城", "葛\u{e0100}城"],     // The selector picks another form of the name's first character.
    ["نامهای", "نامه\u{200c}ای"],  // The non-joiner makes it another word.
    ["a".repeat(499) + "b", "a".repeat(499) + "c"],
    ["a ".repeat(249) + "b", "a ".repeat(249) + "c"],
  ]
  for lines in pairs { expect once_each(lines) == lines }
}

// Each is a different sign, with three ways to type it.
table Sign | typed: [Str; 3] {
  e        | ["e", "E", "e"]
  e_acute  | ["é", "É", "e\u{301}"]
  e_grave  | ["è", "È", "E\u{300}"]
  s        | ["s", "S", "s"]
  sharp_s  | ["ß", "ẞ", "ß"]
  ffi      | ["ffi", "ﬃ", "Fﬁ"]
  sigma    | ["σ", "Σ", "ς"]
  two      | ["2", "2", "2"]
  squared  | ["²", "²", "²"]
  hyphen   | ["-", "-", "-"]
  single   | ["'", "‘", "’"]
  double   | [`"`, "“", "”"]
}

type Signs = List<Sign> where 1 <= it.size <= 3
type Word = signs(Signs) | copyright
type Credit = List<Word> where 1 <= it.size <= 3

// Marks that come along with pasted text, and that a reader doesn't see.
fn stray_mark() -> Str {
  sim.one_of([
    "",
    "",
    "\u{ad}",
    "\u{200b}",
    "\u{200e}",
    "\u{202c}",
    "\u{2060}",
    "\u{2069}",
    "\u{fe0f}",
    "\u{feff}",
  ])
}

fn type_out(credit: Credit) -> Text {
  var line = stray_mark() + sim.one_of(["", " "])
  for at, word in credit {
    match word {
      :signs(signs) => for sign in signs { line.add(sim.one_of(sign.typed) + stray_mark()) }
      :copyright => line.add("©" + stray_mark())
    }

    is_space_optional = word is :copyright or credit.get(at + 1) is some(:copyright)
    if is_space_optional and sim.one_of([true, false]) { continue }
    line.add(sim.one_of([" ", "  ", "\n", "\u{a0}"]))
  }

  line
}

// This knows which lines are one credit from how it made them, and not from `key`.
test "however credits are typed, each appears once" (credits: List<Credit>) {
  twice = credits + credits
  lines = twice.map(credit => type_out(credit))
  var firsts = List<Text>()
  for at, credit in twice {
    if twice.find(credit) == at { firsts.push(lines[at]) }
  }

  expect once_each(lines) == firsts
}

test "no two words of up to three signs are taken for one credit" {
  signs = Sign.all.map(sign => "{sign.typed[0]}")
  pairs = signs.flat_map(first => signs.map(last => first + last))
  lines = signs + pairs + pairs.flat_map(start => signs.map(last => start + last))
  expect once_each(lines) == lines
}

test "no character that a reader can see is ignored" {
  for code in 0..0x2_0000 {
    sign = Char.of(u32(code)) else continue
    if not sign.is_space() and not unicode.is_default_ignorable(sign) {
      lines: List<Text> = ["a", "a{sign}"]
      expect once_each(lines) == lines
    }
  }
}

fn is_one_credit(one: Str, other: Str) -> Bool {
  lines: List<Text> = [one, other]
  once_each(lines).size == 1
}

test "only the curly quotes count as straight ones, and only © makes the space beside it optional" {
  for code in 0..0x2_0000 {
    sign = Char.of(u32(code)) else continue
    if sign.is_space() or unicode.is_default_ignorable(sign) { continue }
    expect is_one_credit("{sign}", "'") == "'‘’".contains("{sign}")
    expect is_one_credit("{sign}", `"`) == `"“”`.contains("{sign}")
    expect is_one_credit("a{sign}", "a {sign}") == (sign == '©')
    expect is_one_credit("{sign}a", "{sign} a") == (sign == '©')
  }
}

// These are invisible themselves, but change how the signs around them are drawn, or take up room.
fn can_change_a_name(mark: Char) -> Bool {
  is_joiner = mark is '\u{200c}' | '\u{200d}'
  is_selector = mark is '\u{180b}'..='\u{180f}' | '\u{fe00}'..='\u{fe0d}'
  is_tag_or_kanji_selector = mark is '\u{e0001}'..='\u{e01ef}'
  reverses_letters = mark == '\u{202e}'
  is_filler = mark is '\u{115f}' | '\u{1160}' | '\u{17b4}' | '\u{17b5}' | '\u{3164}' | '\u{ffa0}'
  is_for_notation = mark is '\u{1bca0}'..='\u{1bca3}' | '\u{1d173}'..='\u{1d17a}'
  is_joiner
    or is_selector
    or is_tag_or_kanji_selector
    or reverses_letters
    or is_filler
    or is_for_notation
}

test "every invisible mark in Unicode is ignored, unless it can change a name" {
  for code in 0..0x11_0000 {
    mark = Char.of(u32(code)) else continue
    if not unicode.is_default_ignorable(mark) or unicode.category(mark) is :unassigned { continue }
    for marked in ["{mark}Tate", "Ta{mark}te", "Tate{mark}"] {
      expect is_one_credit("Tate", marked) != can_change_a_name(mark)
    }
  }
}

fn is_cased_letter(sign: Char) -> Bool {
  unicode.category(sign) is :uppercase_letter | :lowercase_letter | :titlecase_letter
}

test "of the signs that Unicode spells out, just the ligatures of cased letters are evened out" {
  for code in 0..0x11_0000 {
    sign = Char.of(u32(code)) else continue
    spelled = unicode.nfkd("{sign}")
    if spelled.char_count() == unicode.nfd("{sign}").char_count() { continue }
    letters = spelled.char_list().count(letter => is_cased_letter(letter))
    expect is_one_credit("{sign}", spelled) == (is_cased_letter(sign) and letters > 1)
  }
}

test "signs that Unicode counts as equivalent make one credit" {
  for code in 0..0x11_0000 {
    sign = Char.of(u32(code)) else continue
    parts = unicode.nfd("{sign}")
    if parts != "{sign}" { expect is_one_credit("a{sign}", "a{parts}") }
  }
}

test "a permission is credited only while it's needed and in force" {
  first = Permission { ..permission(:any_size, "2029-12-31"), credit: "First" }
  second = Permission { ..permission(:up_to(400), "2070"), credit: "Second" }
  layers = [Layer { ..layer("1990", [first, second]), credit: "Painter" }]
  expect due_for(layers, :photograph, occasion("2029-12-31")) == ["Painter", "First", "Second"]
  expect due_for(layers, :photograph, occasion("2030-01-01")) == ["Painter", "Second"]
  expect due_for(layers, :photograph, occasion("2061-01-01")) == ["Painter"]
}

// ## Through the server

test "a visitor gets a typed credit or its pasted twin, whichever comes first" with scenarios {
  with_server(() => {
    lines: List<Text> = [
      "Courtesy of the artist's estate",
      "Courtesy of the artist’s estate",
      "Photo©Tate",
      "Photo © Tate",
      "“Harbor”",
      `"Harbor"`,
    ]
    object = lines.map(line => Layer { ..layer("1900"), credit: line })
    id = release(json.encode(Record { ..vase(), object }))
    expect json.decode<List<Text>>(visit(id).json_at("credits")) == [lines[0], lines[2], lines[4]]
  })
}

// The credits that a visitor gets, if the poster's photograph and caption have these.
fn credits_with(photograph: Line, caption: Line) -> List<Text> {
  var record = json.decode<Record>(poster)
  record.photographs[0].layers[0].credit = photograph
  record.captions[0].layers[0].credit = caption
  json.decode<List<Text>>(visit(release(json.encode(record))).json_at("credits"))
}

test "a caption's credit isn't repeated for an unseen mark, a ligature or an equivalent sign"
    with scenarios {
  twins: List<(Line, Line)> = [
    ("City Museum", "\u{202d}City Museum\u{202c}"),
    ("Tate", "Ta\u{34f}te"),
    ("Tate", "Ta\u{2063}te"),
    ("Rijksmuseum", "R\u{133}ksmuseum"),
    ("\u{585a}本 一", "\u{fa10}本 一"),
    ("Θρᾴκη", "Θράικη"),
  ]
  with_server(() => {
    for (typed, pasted) in twins {
      expect credits_with(typed, pasted)
        == [typed, "Design: Coast Railway", "Courtesy of the Lind Estate"]
    }

    expect credits_with("Weiß", "Weiss").size == 4
  })
}
