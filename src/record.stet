// A museum's record of one object, as a cataloger drafts it.
import json { Json }
import unicode
import ./names { Code, Line }
import ./rights { Layer, any_names }

// A part with no layers would be open to everyone, so even the museum's own work has to be listed.
pub type OwnLayers = List<Layer> where 1 <= it.size <= 20, "must have 1 to 20 layers"

pub type CaptionText = Text
  where not unicode.trim(it).is_empty() and it.char_count() <= 10_000,
    "must be 1 to 10,000 characters"

pub data Photograph { name: Code, layers: OwnLayers }

pub data Caption { name: Code, text: CaptionText, layers: OwnLayers }
  where layers.all(layer => layer.permissions.all(permission => permission.size is :any_size)),
    "text has no pixels, so a caption's permissions have to be for any_size"

// `object` is the works in the object itself, such as a poster's design and a painting within it.
// It's empty for a thing that nobody authored, such as a fossil.
pub data Record {
  title: Line,
  object: List<Layer>,
  photographs: List<Photograph> = [],
  captions: List<Caption> = [],
}
  where object.size <= 20, "an object has at most 20 layers",
    photographs.size <= 50 and captions.size <= 50,
    "a record has at most 50 photographs and 50 captions",
    are_distinct(photographs.map(part => part.name) + captions.map(part => part.name)),
    "each photograph and caption needs a name of its own"

pub Record is Json

pub fn Record.has_photograph(self, name: Str) -> Bool {
  @photographs.any(photograph => photograph.name == name)
}

pub fn Record.photograph_names(self) -> List<Code> {
  claim result.size == @photographs.size
  claim every at, photograph in @photographs { result[at] == photograph.name }

  @photographs.map(photograph => photograph.name)
}

pub fn Record.photograph(self, name: Str) -> read Photograph? {
  claim (result is not none) == @has_photograph(name)
  claim if result is some(found) { found.name == name and @photographs.has(found) }

  @photographs.first_where(photograph => photograph.name == name)
}

// True if any of its layers names the agreement.
pub spec fn Record.names(self, code: Code) -> Bool {
  any_names(@object, code)
    or (any photograph in @photographs { any_names(photograph.layers, code) })
    or any caption in @captions { any_names(caption.layers, code) }
}

pub fn Record.codes(self) -> Set<Code> {
  claim every code: Code { result.has(code) == @names(code) }

  @codes_of(_ => true)
}

// The agreements that are named by the object, or by a part whose name is wanted.
pub fn Record.codes_of(self, is_wanted: fn(Code) -> Bool) -> Set<Code> {
  claim every code: Code {
    result.has(code)
      == (any_names(@object, code)
        or (any photograph in @photographs {
          is_wanted(photograph.name) and any_names(photograph.layers, code)
        })
        or any caption in @captions { is_wanted(caption.name) and any_names(caption.layers, code) })
  }

  var codes = Set<Code>()
  add_codes(edit codes, @object)
  for photograph in @photographs {
    if is_wanted(photograph.name) { add_codes(edit codes, photograph.layers) }
  }

  for caption in @captions {
    if is_wanted(caption.name) { add_codes(edit codes, caption.layers) }
  }

  codes
}

fn add_codes(edit codes: Set<Code>, layers: [Layer]) {
  claim every code: Code {
    codes.has(code) == ((old codes).has(code) or any_names(layers, code))
  }

  for layer in layers { codes.extend(layer.codes()) }
}

fn are_distinct(names: [Code]) -> Bool { Set.of(names).size == names.size }
