// The credit lines that go with what's shown.
import unicode
import ./grant { Grant, is_in_force }
import ./names { Code }
import ./protection { could_be_protected }
import ./record { PartKind }
import ./rights { Layer, Occasion }

// A layer's own credit is always due. A permission's is due while the work is used under it.
pub spec fn is_due(line: Text, layer: Layer, kind: PartKind, occasion: Occasion) -> Bool {
  layer.credit == some(line)
    or (could_be_protected(layer.work, occasion.periods, occasion.day)
      and ((any permission in layer.permissions {
        permission.credit == some(line) and is_in_force(permission, kind, occasion)
      }) or any code in layer.codes() { is_due_under(line, code, kind, occasion) }))
}

spec fn is_due_under(line: Text, code: Str, kind: PartKind, occasion: Occasion) -> Bool {
  occasion.agreements.standing(code) is some(terms) and any clause in terms.clauses {
    clause.permission.credit == some(line) and is_in_force(clause.permission, kind, occasion)
  }
}

pub fn due_for(layers: [Layer], kind: PartKind, occasion: Occasion) -> List<Text> {
  claim every line: Text {
    result.has(line) == any layer in layers { is_due(line, layer, kind, occasion) }
  }

  var lines = List<Text>(), credited = Set<Code>()
  for layer in layers {
    invariant every line: Text {
      if is_credited(line, credited, kind, occasion) { lines.has(line) }
    }

    lines.append(due_for_layer(layer, kind, occasion, edit credited))
  }

  lines
}

spec fn is_credited(line: Text, credited: Set<Code>, kind: PartKind, occasion: Occasion) -> Bool {
  any code: Code {
    credited.has(code) and is_due_under(line, code, kind, occasion)
  }
}

// It skips the agreements that are already credited, since a thousand layers may name one.
fn due_for_layer(
  layer: Layer,
  kind: PartKind,
  occasion: Occasion,
  edit credited: Set<Code>,
) -> List<Text> {
  claim every line in result { is_due(line, layer, kind, occasion) }
  claim every line: Text {
    if is_due(line, layer, kind, occasion) {
      result.has(line) or is_credited(line, credited, kind, occasion)
    }
  }

  claim every line: Text {
    if is_credited(line, credited, kind, occasion) {
      result.has(line) or is_credited(line, old credited, kind, occasion)
    }
  }

  var lines = List<Text>()
  if layer.credit is some(line) { lines.push(line) }
  if not layer.work.is_protected(occasion.periods, occasion.day) { return lines }
  add_due_under(edit lines, layer.permissions, kind, occasion)

  spec own = lines
  prove every line: Text {
    if is_due(line, layer, kind, occasion) {
      own.has(line) or any code in layer.codes() { is_due_under(line, code, kind, occasion) }
    }
  }

  for at, code in layer.codes() {
    invariant every line in lines { is_due(line, layer, kind, occasion) }
    invariant every done in layer.codes()[..at] { credited.has(done) }

    if credited.add(code) and occasion.agreements.current(code) is some(terms) {
      add_due_under(edit lines, terms.clauses, kind, occasion)
    }
  }

  lines
}

fn add_due_under(edit lines: List<Text>, grants: [any Grant], kind: PartKind, occasion: Occasion) {
  claim every line: Text {
    lines.has(line)
      == ((old lines).has(line) or any grant in grants {
        grant.permission().credit == some(line) and is_in_force(grant.permission(), kind, occasion)
      })
  }

  for grant in grants {
    if grant.permission().credit is some(line) and grant.covers(kind, occasion) { lines.push(line) }
  }
}

// Two lines are the same credit if they differ only in capitals, spacing, stray marks or how a
// sign was typed. `unicode.name_key` won't do, since it makes one name of Weiß and Weiss.
pub fn key(line: Str) -> List<Text> {
  unicode.words(plain(line)).map(word => unicode.fold_simple(unicode.nfd(word)))
}

// The line without its stray marks, and with each ligature spelled out, each quote straight, and
// each © a word by itself.
fn plain(line: Str) -> Text {
  var letters = ""
  for sign in line.chars {
    match sign {
      'Ĳ' | 'ĳ' | 'Ǆ'..='ǌ' | 'Ǳ'..='ǳ' | 'ﬀ'..='ﬆ' | 'և' | 'ﬓ'..='ﬗ' => {
        letters.add(unicode.nfkd("{sign}"))
      }
      '‘' | '’' => letters.add("'")
      '“' | '”' => letters.add(`"`)
      '©' => letters.add(" © ")
      else => if not is_stray_mark(sign) { letters.push_char(sign) }
    }
  }

  letters
}

// These come along unseen with pasted text. Joiners and the selectors of a letter's form are
// invisible too, but they can tell two names apart, and U+202E shows a name backwards.
fn is_stray_mark(sign: Char) -> Bool {
  is_break_hint = sign is '\u{ad}' | '\u{200b}' | '\u{2060}' | '\u{feff}'
  is_direction_hint =
    sign is '\u{61c}' | '\u{200e}' | '\u{200f}' | '\u{202a}'..='\u{202d}' | '\u{2066}'..='\u{2069}'
  is_sorting_hint = sign is '\u{34f}'
  is_math_hint = sign is '\u{2061}'..='\u{2064}'
  is_obsolete = sign is '\u{206a}'..='\u{206f}'
  is_emoji_style = sign is '\u{fe0e}' | '\u{fe0f}'  // as a phone adds to ©
  is_break_hint
    or is_direction_hint
    or is_sorting_hint
    or is_math_hint
    or is_obsolete
    or is_emoji_style
}

// **No credit is lost in another.** Lines share a key only if they match word for word.
// - What `plain` changes, and how the Unicode library finds and compares words, is only tested.
pub proof fn only_spellings_share_a_key(one: Str, other: Str) {
  spec ones = unicode.words(plain(one))
  spec others = unicode.words(plain(other))
  claim (key(one) == key(other))
    == (ones.size == others.size and every at, word in ones {
      unicode.equals_no_case(unicode.nfd(word), unicode.nfd(others[at]))
    })
}

// Keeps the first spelling of each credit.
pub fn once_each(lines: [Text]) -> List<Text> {
  claim every line in lines { result.count(kept => key(kept) == key(line)) == 1 }
  claim every kept in result { lines.has(kept) }

  var kept = List<Text>(), seen = Set<List<Text>>()
  for at, line in lines {
    invariant every name: List<Text> {
      kept.count(each => key(each) == name) == if seen.has(name) { 1 } else { 0 }
    }

    invariant every earlier in lines[..at] { seen.has(key(earlier)) }

    if seen.add(key(line)) { kept.push(line) }
  }

  kept
}
