// Which parts of a record may be shown on one occasion, and with what credits.
import ./credits
import ./names { Code }
import ./record { Caption, Part, Photograph, Record }
import ./rights { Allowance, Layer, Occasion, Length, Pixels, fits, permits }

pub data ShownPhotograph { name: Code, size: Allowance }
pub data ShownCaption { name: Code, text: Text }

pub data Publication {
  photographs: List<ShownPhotograph>,
  captions: List<ShownCaption>,
  credits: List<Text>,
}

// ## The rule, as the claims state it

pub spec fn may_show(
  record: Record,
  photograph: Photograph,
  occasion: Occasion,
  pixels: Int,
) -> Bool {
  (every layer in photograph.layers { permits(layer, :photograph, occasion, pixels) })
    and every layer in record.object { permits(layer, :photograph, occasion, pixels) }
}

// True if `size` admits just the sizes at which the photograph may be shown.
pub spec fn is_size_of(
  size: Allowance,
  record: Record,
  photograph: Photograph,
  occasion: Occasion,
) -> Bool {
  every pixels: Length {
    fits(pixels, size) == may_show(record, photograph, occasion, pixels)
  }
}

// A caption's permissions are all for any size, so one size stands for the rest.
pub spec fn may_quote(caption: Caption, occasion: Occasion) -> Bool {
  every layer in caption.layers { permits(layer, :caption, occasion, 1) }
}

// True if the layer is in a photograph that may be shown.
spec fn is_pictured(layer: Layer, record: Record, occasion: Occasion) -> Bool {
  any photograph in record.photographs {
    may_show(record, photograph, occasion, 1)
      and (photograph.layers.has(layer) or record.object.has(layer))
  }
}

// True if the layer is in a caption that may be shown.
spec fn is_quoted(layer: Layer, record: Record, occasion: Occasion) -> Bool {
  any caption in record.captions { may_quote(caption, occasion) and caption.layers.has(layer) }
}

spec fn is_required(line: Text, record: Record, occasion: Occasion) -> Bool {
  (any layer: Layer {
    is_pictured(layer, record, occasion) and credits.is_due(line, layer, :photograph, occasion)
  })
    or any layer: Layer {
      is_quoted(layer, record, occasion) and credits.is_due(line, layer, :caption, occasion)
    }
}

// True if `listed` has each caption that's permitted, and no other.
pub spec fn are_the_captions(listed: [ShownCaption], record: Record, occasion: Occasion) -> Bool {
  (every shown in listed {
    any caption in record.captions {
      caption.name == shown.name and caption.text == shown.text and may_quote(caption, occasion)
    }
  })
    and every caption in record.captions {
      if may_quote(caption, occasion) {
        any shown in listed { shown.name == caption.name and shown.text == caption.text }
      }
    }
}

// True if `lines` has each required credit exactly once, and none that gives away a withheld part.
pub spec fn are_the_credits(lines: [Text], record: Record, occasion: Occasion) -> Bool {
  (every line: Text {
    if is_required(line, record, occasion) {
      lines.count(given => credits.key(given) == credits.key(line)) == 1
    }
  }) and every line in lines { is_required(line, record, occasion) }
}

// ## Working it out

pub fn publish(record: Record, occasion: Occasion) -> Publication {
  // **Only what's permitted,** and at just the sizes that are.
  claim every shown in result.photographs {
    shown.size is not :nothing and any photograph in record.photographs {
      photograph.name == shown.name and is_size_of(shown.size, record, photograph, occasion)
    }
  }

  // **All that's permitted.**
  claim every photograph in record.photographs {
    if may_show(record, photograph, occasion, 1) {
      any shown in result.photographs {
        shown.name == photograph.name and is_size_of(shown.size, record, photograph, occasion)
      }
    }
  }

  claim are_the_captions(result.captions, record, occasion)
  claim are_the_credits(result.credits, record, occasion)

  // **No part twice.**
  claim result.photographs.all_distinct(part => part.name)
  claim result.captions.all_distinct(part => part.name)

  shown = permitted(record, occasion)
  lines = shown.credits(occasion)
  prove every layer: Layer {
    shown.pictured_layers().has(layer) == is_pictured(layer, record, occasion)
  }

  prove every layer: Layer {
    shown.quoted_layers().has(layer) == is_quoted(layer, record, occasion)
  }

  prove every line: Text { lines.has(line) == is_required(line, record, occasion) }
  Publication {
    photographs: shown.photographs.map(photograph => ShownPhotograph {
      name: photograph.name,
      size: size_of(photograph.part(), shown.object_size, occasion),
    }),
    captions: shown.captions.map(caption => ShownCaption {
      name: caption.name,
      text: caption.text,
    }),
    credits: credits.once_each(lines),
  }
}

// For a download, which is checked each second and has no need of the other parts or the credits.
pub fn shows(record: Record, name: Str, pixels: Pixels, occasion: Occasion) -> Bool {
  claim result == any photograph in record.photographs {
    photograph.name == name and may_show(record, photograph, occasion, pixels)
  }

  object = rights.allowance(record.object, :photograph, occasion)
  record.photographs.any(photograph => {
    photograph.name == name and size_of(photograph.part(), object, occasion).admits(pixels)
  })
}

// The record without what's withheld.
pub fn on_view(record: Record, occasion: Occasion) -> Record {
  claim result.title == record.title
  claim result.photographs
    == record.photographs.filter(photograph => may_show(record, photograph, occasion, 1))
  claim result.captions == record.captions.filter(caption => may_quote(caption, occasion))
  claim result.object == if result.photographs.size == 0 { [] } else { record.object }

  Permitted { object, photographs, captions, .. } = take permitted(record, occasion)
  Record { title: record.title, object, photographs, captions }
}

pub fn Publication.is_empty(self) -> Bool { @photographs.is_empty() and @captions.is_empty() }

// The parts that may be shown. `object` is empty unless one of them is a photograph.
data Permitted {
  object: [Layer],
  object_size: Allowance,
  photographs: List<Photograph>,
  captions: List<Caption>,
}

fn permitted(record: Record, occasion: Occasion) -> Permitted {
  claim result.photographs
    == record.photographs.filter(photograph => may_show(record, photograph, occasion, 1))
  claim result.captions == record.captions.filter(caption => may_quote(caption, occasion))
  claim result.object == if result.photographs.size == 0 { [] } else { record.object }
  claim result.object_size == rights.allowance(record.object, :photograph, occasion)

  object_size = rights.allowance(record.object, :photograph, occasion)
  photographs =
    record.photographs.filter(photograph => is_shown(photograph.part(), object_size, occasion))
  Permitted {
    object: if photographs.is_empty() { [] } else { record.object },
    object_size,
    photographs,
    captions: record.captions.filter(caption => is_shown(caption.part(), object_size, occasion)),
  }
}

fn is_shown(part: Part, object: Allowance, occasion: Occasion) -> Bool {
  size_of(part, object, occasion) is not :nothing
}

// `object` is what the object's layers allow, which is worked out once for all of the parts.
fn size_of(part: Part, object: Allowance, occasion: Occasion) -> Allowance {
  claim every pixels: Length {
    fits(pixels, result)
      == ((part.kind is :caption or fits(pixels, object))
        and every layer in part.layers { permits(layer, part.kind, occasion, pixels) })
  }

  own = rights.allowance(part.layers, part.kind, occasion)
  if part.kind.shows_object { own.narrowed_by(object) } else { own }
}

// The photographs' come first, then the object's, and then the captions'.
fn Permitted.credits(self, occasion: Occasion) -> List<Text> {
  credits.due_for(@pictured_layers(), :photograph, occasion)
    + credits.due_for(@quoted_layers(), :caption, occasion)
}

fn Permitted.pictured_layers(self) -> List<Layer> {
  claim every layer: Layer {
    result.has(layer)
      == (@object.has(layer) or any photograph in @photographs { photograph.layers.has(layer) })
  }

  claim result == @photographs.flat_map(photograph => photograph.layers) + @object

  var layers = List<Layer>()
  for photograph in @photographs { layers.extend(photograph.layers) }

  layers.extend(@object)
  layers
}

fn Permitted.quoted_layers(self) -> List<Layer> {
  claim every layer: Layer {
    result.has(layer) == any caption in @captions { caption.layers.has(layer) }
  }

  @captions.flat_map(caption => caption.layers)
}

// True if the records have the same permitted parts. The object's layers are only part of those if
// a photograph is.
pub spec fn permit_the_same(one: Record, other: Record, occasion: Occasion) -> Bool {
  photographs = one.photographs.filter(photograph => may_show(one, photograph, occasion, 1))
  photographs == other.photographs.filter(photograph => may_show(other, photograph, occasion, 1))
    and (photographs.size == 0 or one.object == other.object)
    and one.captions.filter(caption => may_quote(caption, occasion))
      == other.captions.filter(caption => may_quote(caption, occasion))
}

// A withheld part has no say even in the order or the spelling of the credits.
pub proof fn withheld_parts_change_nothing(one: Record, other: Record, occasion: Occasion) {
  require permit_the_same(one, other, occasion)
  claim publish(one, occasion) == publish(other, occasion)

  prove permitted(one, occasion).pictured_layers() == permitted(other, occasion).pictured_layers()
  prove publish(one, occasion).captions == publish(other, occasion).captions
  prove publish(one, occasion).photographs == publish(other, occasion).photographs
  prove publish(one, occasion).credits == publish(other, occasion).credits
}
