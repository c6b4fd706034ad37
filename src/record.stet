// A museum's record of one object, as a cataloger drafts it.
import json { Json }
import unicode
import ./names { Code, Line }
import ./rights { Layer, any_names }

// A part with no layers would be open to everyone, so even the museum's own work has to be listed.
pub type OwnLayers = List<Layer> where 1 <= it.size <= 20, "must have 1 to 20 layers"

pub type CaptionText = Text
  where not unicode.trim(it).is_empty() and it.char_count() <= 10_000,
    "must be 1 to 10,000 characters"

pub data Photograph { name: Code, layers: OwnLayers }

pub data Caption { name: Code, text: CaptionText, layers: OwnLayers }
  where layers.all(layer => layer.permissions.all(permission => permission.size is :any_size)),
    "text has no pixels, so a caption's permissions have to be for any_size"

// `object` is the works in the object itself, such as a poster's design and a painting within it.
// It's empty for a thing that nobody authored, such as a fossil.
pub data Record {
  title: Line,
  object: List<Layer>,
  photographs: List<Photograph> = [],
  captions: List<Caption> = [],
}
  where object.size <= 20, "an object has at most 20 layers",
    photographs.size <= 50 and captions.size <= 50,
    "a record has at most 50 photographs and 50 captions",
    are_distinct(photographs.map(part => part.name) + captions.map(part => part.name)),
    "each photograph and caption needs a name of its own"

pub Record is Json

pub fn Record.has_photograph(self, name: Str) -> Bool {
  @photographs.any(photograph => photograph.name == name)
}

pub fn Record.photograph_names(self) -> List<Code> {
  claim result.size == @photographs.size
  claim every at, photograph in @photographs { result[at] == photograph.name }

  @photographs.map(photograph => photograph.name)
}

pub fn Record.photograph(self, name: Str) -> read Photograph? {
  claim (result is not none) == @has_photograph(name)
  claim if result is some(found) { found.name == name and @photographs.has(found) }

  @photographs.first_where(photograph => photograph.name == name)
}

fn are_distinct(names: [Code]) -> Bool { Set.of(names).size == names.size }

// ## Which layers a part depends on

// Each part depends on its own layers. A photograph reproduces the object, so it depends on all of
// the object's too. A caption has no pixels, so it ignores any permission that limits them.
pub table PartKind | shows_object: Bool | has_pixels: Bool {
  photograph       | true               | true
  caption          | false              | false
}

// A photograph or a caption, as far as its rights go. `layers` are its own.
pub data Part { name: read Code, kind: PartKind, layers: [Layer] }

pub fn Photograph.part(self) -> Part { Part { name: @name, kind: :photograph, layers: @layers } }
pub fn Caption.part(self) -> Part { Part { name: @name, kind: :caption, layers: @layers } }

// The photographs, and then the captions. It makes no list, since `/upcoming` goes through every
// record's parts for each region and use.
pub fn Record.parts(self) -> Parts { Parts { photographs: @photographs, captions: @captions } }

pub type Parts { photographs: [Photograph], captions: [Caption] }

pub spec fn Parts.remaining(self) -> [Part] {
  @photographs.map(photograph => photograph.part()) + @captions.map(caption => caption.part())
}

pub Parts is Iterator {
  fn next(edit self) -> Part? {
    claim if result is some(part) {
      (old self).remaining() == [part] + @remaining()
    } else {
      (old self).remaining().size == 0
    }

    if @photographs.first() is some(photograph) {
      @photographs = @photographs[1..]
      return photograph.part()
    }

    caption = try @captions.first()
    @captions = @captions[1..]
    caption.part()
  }
}

pub fn Record.part(self, name: Str) -> Part? {
  claim every photograph in @photographs {
    if photograph.name == name { result == some(photograph.part()) }
  }

  claim every caption in @captions {
    if caption.name == name { result == some(caption.part()) }
  }

  claim if result is some(part) { part.name == name and @parts().remaining().has(part) }

  @photograph(name)?.part() else @captions.first_where(caption => caption.name == name)?.part()
}

// ## The agreements that it names

// True if any of its layers names the agreement.
pub spec fn Record.names(self, code: Code) -> Bool {
  any_names(@object, code)
    or (any photograph in @photographs { any_names(photograph.layers, code) })
    or any caption in @captions { any_names(caption.layers, code) }
}

pub fn Record.codes(self) -> Set<Code> {
  claim every code: Code { result.has(code) == @names(code) }

  var codes = Set<Code>()
  add_codes(edit codes, @object)
  spec parts = @parts().remaining()
  spec var at = 0
  for part in @parts() {
    invariant 0 <= at <= parts.size and _rest.remaining() == parts[at..]
    invariant every code: Code {
      codes.has(code)
        == (any_names(@object, code) or any done in parts[..at] { any_names(done.layers, code) })
    }

    add_codes(edit codes, part.layers)
    spec at += 1
  }

  codes
}

// Those that are named by a layer that the part depends on.
pub fn Record.codes_for(self, part: Part) -> Set<Code> {
  claim every code: Code {
    result.has(code)
      == (any_names(part.layers, code) or (part.kind is :photograph and any_names(@object, code)))
  }

  var codes = Set<Code>()
  add_codes(edit codes, part.layers)
  if part.kind.shows_object { add_codes(edit codes, @object) }

  codes
}

fn add_codes(edit codes: Set<Code>, layers: [Layer]) {
  claim every code: Code {
    codes.has(code) == ((old codes).has(code) or any_names(layers, code))
  }

  for layer in layers { codes.extend(layer.codes()) }
}
