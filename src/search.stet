// Looks for the words that someone typed in a record's texts.
import format { Flat }
import unicode
import server/http
import ./paging { Paging }
import ./record { Caption, Photograph, Record }
import ./rights { Layer }

pub type Query = Text where it.char_count() <= 100, "must be at most 100 characters"

// How a client asks for a page of the records that match. `q` is Flat too, since a plain field
// would be checked first, and a 400 names just the first bad value.
pub type Searching { paging: Flat<Paging>, query: Flat<QueryField> }
pub Searching is http.Query

data QueryField is http.Query { q: Query = "" }

pub fn Searching.split(self) -> (Paging, Query) { (@paging.value, @query.value.q) }

// The terms are folded. A search with none finds every record.
pub data Search { terms: List<Text> }

pub fn Search.new(query: Str) -> Search {
  Search { terms: unicode.words(query).map(word => fold(word)) }
}

// ## The rule, as the claims state it

pub spec fn is_in_text(term: Str, text: Str) -> Bool { fold(text).contains(term) }

pub spec fn is_in_authors(term: Str, layers: [Layer]) -> Bool {
  any layer in layers, author in layer.work.authors { is_in_text(term, author.name) }
}

pub spec fn is_in_caption(term: Str, caption: Caption) -> Bool {
  is_in_text(term, caption.text) or is_in_authors(term, caption.layers)
}

pub spec fn is_in_record(term: Str, record: Record) -> Bool {
  is_in_text(term, record.title)
    or is_in_authors(term, record.object)
    or (any photograph in record.photographs { is_in_authors(term, photograph.layers) })
    or any caption in record.captions { is_in_caption(term, caption) }
}

// ## Working it out

pub fn Search.finds(self, record: Record) -> Bool {
  claim result == every term in @terms { is_in_record(term, record) }

  if @terms.is_empty() { return true }
  texts = folded_texts(record)
  @terms.all(term => is_in_any(term, texts))
}

fn is_in_any(term: Str, texts: [Text]) -> Bool { texts.any(text => text.contains(term)) }

fn folded_texts(record: Record) -> List<Text> {
  claim every term: Text { is_in_any(term, result) == is_in_record(term, record) }

  var texts: List<Text> = [fold(record.title)]
  texts.append(folded_authors(record.object))
  texts.append(folded_photographs(record.photographs))
  texts.append(folded_captions(record.captions))
  texts
}

fn folded_photographs(photographs: [Photograph]) -> List<Text> {
  claim every term: Text {
    is_in_any(term, result)
      == any photograph in photographs { is_in_authors(term, photograph.layers) }
  }

  photographs.flat_map(photograph => folded_authors(photograph.layers))
}

fn folded_captions(captions: [Caption]) -> List<Text> {
  claim every term: Text {
    is_in_any(term, result) == any caption in captions { is_in_caption(term, caption) }
  }

  captions.flat_map(caption => folded_authors(caption.layers) + [fold(caption.text)])
}

fn folded_authors(layers: [Layer]) -> List<Text> {
  claim every term: Text { is_in_any(term, result) == is_in_authors(term, layers) }

  var names = List<Text>()
  for layer in layers {
    for author in layer.work.authors { names.push(fold(author.name)) }
  }

  names
}

// The text without its capitals and accents, and with each quote straight. `credits.key` won't do,
// since it also evens out ligatures and invisible marks, which here stand for themselves.
fn fold(text: Str) -> Text {
  if text.bytes.is_ascii() { return text.lower_ascii() }
  var letters = ""
  for sign in unicode.nfd(text).chars {
    match sign {
      '\u{300}'..='\u{36f}' => {}
      '‘' | '’' => letters.add("'")
      '“' | '”' => letters.add(`"`)
      else => letters.push_char(unicode.fold_char(sign))
    }
  }

  // NFD also took apart signs that have no accent, and か would be found in が.
  unicode.nfc(letters)
}
