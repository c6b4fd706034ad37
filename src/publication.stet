// Which parts of a record may be shown on one occasion, and with what credits.
import ./credits
import ./names { Code }
import ./record { Caption, Photograph, Record }
import ./rights { Allowance, Layer, Occasion, Length, Pixels, fits, permits }

pub data ShownPhotograph { name: Code, size: Allowance }
pub data ShownCaption { name: Code, text: Text }

pub data Publication {
  photographs: List<ShownPhotograph>,
  captions: List<ShownCaption>,
  credits: List<Text>,
}

// ## The rule, as the claims state it

pub spec fn may_show(
  record: Record,
  photograph: Photograph,
  occasion: Occasion,
  pixels: Int,
) -> Bool {
  (every layer in photograph.layers { permits(layer, occasion, pixels) })
    and every layer in record.object { permits(layer, occasion, pixels) }
}

// True if `size` admits just the sizes at which the photograph may be shown.
pub spec fn is_size_of(
  size: Allowance,
  record: Record,
  photograph: Photograph,
  occasion: Occasion,
) -> Bool {
  every pixels: Length {
    fits(pixels, size) == may_show(record, photograph, occasion, pixels)
  }
}

// A caption's permissions are all for any size, so one size stands for the rest.
pub spec fn may_quote(caption: Caption, occasion: Occasion) -> Bool {
  every layer in caption.layers { permits(layer, occasion.for_caption(), 1) }
}

// True if the layer is in a photograph that may be shown.
spec fn is_pictured(layer: Layer, record: Record, occasion: Occasion) -> Bool {
  any photograph in record.photographs {
    may_show(record, photograph, occasion, 1)
      and (photograph.layers.has(layer) or record.object.has(layer))
  }
}

// True if the layer is in a caption that may be shown.
spec fn is_quoted(layer: Layer, record: Record, occasion: Occasion) -> Bool {
  any caption in record.captions { may_quote(caption, occasion) and caption.layers.has(layer) }
}

spec fn is_required(line: Text, record: Record, occasion: Occasion) -> Bool {
  (any layer: Layer {
    is_pictured(layer, record, occasion) and credits.is_due(line, layer, occasion)
  })
    or any layer: Layer {
      is_quoted(layer, record, occasion) and credits.is_due(line, layer, occasion.for_caption())
    }
}

// True if `listed` has each caption that's permitted, and no other.
pub spec fn are_the_captions(listed: [ShownCaption], record: Record, occasion: Occasion) -> Bool {
  (every shown in listed {
    any caption in record.captions {
      caption.name == shown.name and caption.text == shown.text and may_quote(caption, occasion)
    }
  })
    and every caption in record.captions {
      if may_quote(caption, occasion) {
        any shown in listed { shown.name == caption.name and shown.text == caption.text }
      }
    }
}

// True if `lines` has each required credit exactly once, and none that gives away a withheld part.
pub spec fn are_the_credits(lines: [Text], record: Record, occasion: Occasion) -> Bool {
  (every line: Text {
    if is_required(line, record, occasion) {
      lines.count(given => credits.key(given) == credits.key(line)) == 1
    }
  }) and every line in lines { is_required(line, record, occasion) }
}

// ## Working it out

pub fn publish(record: Record, occasion: Occasion) -> Publication {
  // **Only what's permitted,** and at just the sizes that are.
  claim every shown in result.photographs {
    shown.size is not :nothing and any photograph in record.photographs {
      photograph.name == shown.name and is_size_of(shown.size, record, photograph, occasion)
    }
  }

  // **All that's permitted.**
  claim every photograph in record.photographs {
    if may_show(record, photograph, occasion, 1) {
      any shown in result.photographs {
        shown.name == photograph.name and is_size_of(shown.size, record, photograph, occasion)
      }
    }
  }

  claim are_the_captions(result.captions, record, occasion)
  claim are_the_credits(result.credits, record, occasion)

  // **No part twice.**
  claim result.photographs.all_distinct(part => part.name)
  claim result.captions.all_distinct(part => part.name)

  object = rights.allowance(record.object, occasion)
  photographs =
    record.photographs.filter(photograph => size_of(photograph, object, occasion) is not :nothing)
  captions = record.captions.filter(caption => is_quotable(caption, occasion))
  lines = credits_for(record, photographs, captions, occasion)
  prove every layer: Layer {
    photograph_layers(record, photographs).has(layer) == is_pictured(layer, record, occasion)
  }

  prove every layer: Layer {
    caption_layers(captions).has(layer) == is_quoted(layer, record, occasion)
  }

  prove every line: Text { lines.has(line) == is_required(line, record, occasion) }
  Publication {
    photographs: photographs.map(photograph => {
      ShownPhotograph { name: photograph.name, size: size_of(photograph, object, occasion) }
    }),
    captions: captions.map(caption => ShownCaption { name: caption.name, text: caption.text }),
    credits: credits.once_each(lines),
  }
}

// For a download, which is checked each second and has no need of the other parts or the credits.
pub fn shows(record: Record, name: Str, pixels: Pixels, occasion: Occasion) -> Bool {
  claim result == any photograph in record.photographs {
    photograph.name == name and may_show(record, photograph, occasion, pixels)
  }

  object = rights.allowance(record.object, occasion)
  record.photographs.any(photograph => {
    photograph.name == name and size_of(photograph, object, occasion).admits(pixels)
  })
}

// The record without what's withheld. The object's layers go with the last photograph.
pub fn on_view(record: Record, occasion: Occasion) -> Record {
  claim result.title == record.title
  claim result.photographs
    == record.photographs.filter(photograph => may_show(record, photograph, occasion, 1))
  claim result.captions == record.captions.filter(caption => may_quote(caption, occasion))
  claim result.object == if result.photographs.size == 0 { [] } else { record.object }

  proof keeps_the_permitted(record, occasion)
  object = rights.allowance(record.object, occasion)
  photographs =
    record.photographs.filter(photograph => size_of(photograph, object, occasion) is not :nothing)
  Record {
    title: record.title,
    object: if photographs.is_empty() { [] } else { record.object },
    photographs,
    captions: record.captions.filter(caption => is_quotable(caption, occasion)),
  }
}

pub fn Publication.is_empty(self) -> Bool { @photographs.is_empty() and @captions.is_empty() }

// A photograph reproduces the object, so it's allowed no more than that is.
fn size_of(photograph: Photograph, object: Allowance, occasion: Occasion) -> Allowance {
  claim every pixels: Length {
    fits(pixels, result)
      == (fits(pixels, object)
        and every layer in photograph.layers { permits(layer, occasion, pixels) })
  }

  rights.allowance(photograph.layers, occasion).narrowed_by(object)
}

fn is_quotable(caption: Caption, occasion: Occasion) -> Bool {
  claim result == may_quote(caption, occasion)

  rights.allowance(caption.layers, occasion.for_caption()) is not :nothing
}

fn credits_for(
  record: Record,
  photographs: [Photograph],
  captions: [Caption],
  occasion: Occasion,
) -> List<Text> {
  credits.due_for(photograph_layers(record, photographs), occasion)
    + credits.due_for(caption_layers(captions), occasion.for_caption())
}

fn photograph_layers(record: Record, photographs: [Photograph]) -> List<Layer> {
  claim every layer: Layer {
    result.has(layer)
      == any photograph in photographs { photograph.layers.has(layer) or record.object.has(layer) }
  }

  claim result
    == photographs.flat_map(photograph => photograph.layers)
      + (if photographs.is_empty() { [] } else { record.object })

  var layers = List<Layer>()
  for photograph in photographs { layers.extend(photograph.layers) }
  if not photographs.is_empty() { layers.extend(record.object) }

  layers
}

fn caption_layers(captions: [Caption]) -> List<Layer> {
  claim every layer: Layer {
    result.has(layer) == any caption in captions { caption.layers.has(layer) }
  }

  captions.flat_map(caption => caption.layers)
}

// True if the records have the same permitted parts. The object's layers are only part of those if
// a photograph is.
pub spec fn permit_the_same(one: Record, other: Record, occasion: Occasion) -> Bool {
  photographs = one.photographs.filter(photograph => may_show(one, photograph, occasion, 1))
  photographs == other.photographs.filter(photograph => may_show(other, photograph, occasion, 1))
    and (photographs.size == 0 or one.object == other.object)
    and one.captions.filter(caption => may_quote(caption, occasion))
      == other.captions.filter(caption => may_quote(caption, occasion))
}

// A withheld part has no say even in the order or the spelling of the credits.
pub proof fn withheld_parts_change_nothing(one: Record, other: Record, occasion: Occasion) {
  require permit_the_same(one, other, occasion)
  claim publish(one, occasion) == publish(other, occasion)

  keeps_the_permitted(one, occasion)
  keeps_the_permitted(other, occasion)
  object = rights.allowance(one.object, occasion)
  photographs =
    one.photographs.filter(photograph => size_of(photograph, object, occasion) is not :nothing)
  prove photograph_layers(one, photographs) == photograph_layers(other, photographs)
  prove publish(one, occasion).captions == publish(other, occasion).captions
  prove publish(one, occasion).photographs == publish(other, occasion).photographs
  prove publish(one, occasion).credits == publish(other, occasion).credits
}

proof fn keeps_the_permitted(record: Record, occasion: Occasion) {
  spec object = rights.allowance(record.object, occasion)
  claim record.photographs.filter(
    photograph => size_of(photograph, object, occasion) is not :nothing
  ) == record.photographs.filter(photograph => may_show(record, photograph, occasion, 1))
  claim record.captions.filter(caption => is_quotable(caption, occasion))
    == record.captions.filter(caption => may_quote(caption, occasion))
}
