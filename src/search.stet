// Looks for the words that someone typed in a record's texts.
import unicode
import ./record { Record }
import ./rights { Layer }

pub type Query = Text where it.char_count() <= 100, "must be at most 100 characters"

// The terms are folded. A search with none finds every record.
pub data Search { terms: List<Text> }

pub fn Search.new(query: Str) -> Search {
  Search { terms: unicode.words(query).map(word => fold(word)) }
}

pub fn Search.finds(self, record: Record) -> Bool {
  @terms.is_empty() or @is_found_in(texts_of(record))
}

fn Search.is_found_in(self, texts: [Str]) -> Bool {
  folded = texts.map(text => fold(text))
  @terms.all(term => folded.any(text => text.contains(term)))
}

fn texts_of(record: Record) -> List<Str> {
  var texts: List<Str> = [record.title]
  texts.append(authors_of(record.object))
  for photograph in record.photographs { texts.append(authors_of(photograph.layers)) }
  for caption in record.captions {
    texts.push(caption.text)
    texts.append(authors_of(caption.layers))
  }

  texts
}

fn authors_of(layers: [Layer]) -> List<Str> {
  var names = List<Str>()
  for layer in layers {
    for author in layer.work.authors { names.push(author.name) }
  }

  names
}

// The text without its capitals and accents, and with each quote straight. `credits.key` won't do,
// since it also evens out ligatures and invisible marks, which here stand for themselves.
fn fold(text: Str) -> Text {
  if text.bytes.is_ascii() { return text.lower_ascii() }
  var letters = ""
  for sign in unicode.nfd(text).chars {
    match sign {
      '\u{300}'..='\u{36f}' => {}
      '‘' | '’' => letters.add("'")
      '“' | '”' => letters.add(`"`)
      else => letters.push_char(unicode.fold_char(sign))
    }
  }

  // NFD also took apart signs that have no accent, and か would be found in が.
  unicode.nfc(letters)
}
