// Reads a picture's size from its file, so that a size limit doesn't rest on anyone's word. It
// follows the file's layout to the picture's end, and decodes no pixels.
import cursor { Cursor }
import ./rights { Pixels }

pub table Format | media_type: Str {
  png            | "image/png"
  jpeg           | "image/jpeg"
}

pub data Picture { format: Format, width: Pixels, height: Pixels }

pub fn Picture.longer_side(self) -> Pixels {
  claim result >= @width and result >= @height and (result == @width or result == @height)

  max(@width, @height)
}

// Why a file is refused.
pub table Flaw    | message: Literal {
  bad_type        | "send a PNG or a JPEG"
  cut_short       | "the file stops before its picture's end, so upload a complete copy"
  trailing_bytes  | "the file goes on after its picture's end, so export the picture alone"
  large_thumbnail | "the Exif thumbnail is larger than the picture, so export it without one"
}

const png_start: [u8] = [0x89, 'P', 'N', 'G', 13, 10, 26, 10]
const png_header: [u8] = [0, 0, 0, 13, 'I', 'H', 'D', 'R']
const jpeg_start: [u8] = [0xff, 0xd8]

// Fails unless the bytes are one whole PNG or JPEG, of a known size.
pub fn measure(bytes: [u8]) -> Picture {
  claim never panics

  var file = cursor.new(bytes)
  measured = read_picture(edit file) catch cursor.Error(_) { fail Flaw.cut_short }
  if not file.is_at_end() { fail Flaw.trailing_bytes }
  measured
}

// Leaves the cursor at the picture's end.
fn read_picture(edit file: Cursor) -> Picture {
  if file.rest.starts_with(png_start) { return read_png(edit file) }
  if file.rest.starts_with(jpeg_start) { return read_jpeg(edit file) }
  fail Flaw.bad_type
}

fn picture(format: Format, width: Int, height: Int) -> Picture {
  Picture {
    format,
    width: Pixels.of(width) else fail Flaw.bad_type,
    height: Pixels.of(height) else fail Flaw.bad_type,
  }
}

// ## PNG

fn read_png(edit file: Cursor) -> Picture {
  _ = file.bytes(png_start.size)
  if file.bytes(png_header.size) != png_header { fail Flaw.bad_type }
  width = file.be32()
  height = file.be32()
  _ = file.bytes(5 + 4)  // the rest of the header, and its checksum

  var has_picture_data = false
  loop {
    length = file.be32()
    kind = file.bytes(4)
    _ = file.bytes(Int(length) + 4)
    if kind == "IHDR" { fail Flaw.bad_type }  // A second picture could be larger.
    if kind == "IDAT" and length > 0 { has_picture_data = true }
    if kind == "IEND" {
      if length > 0 { fail Flaw.trailing_bytes }  // Nothing in IEND is part of the picture.
      if not has_picture_data { fail Flaw.bad_type }
      return picture(:png, width, height)
    }
  }
}

// ## JPEG

fn read_jpeg(edit file: Cursor) -> Picture {
  var frame: Picture? = none, has_picture_data = false, exif = List<u8>()
  _ = file.bytes(jpeg_start.size)
  loop {
    match read_marker(edit file) {
      // A baseline, extended or progressive frame. A second one could be larger.
      0xc0..=0xc2 if frame is none => frame = measure_frame(read_segment(edit file))
      // A scan. A progressive JPEG has several.
      0xda if frame is not none => {
        _ = read_segment(edit file)
        has_picture_data = not file.bytes(picture_data_size(file.rest)).is_empty()
      }
      // Some scanners give the height again after a scan.
      0xdc if frame is some(first) => {
        height = read_segment(edit file).be16(0) else fail Flaw.bad_type
        if height > first.height { fail Flaw.bad_type }
      }
      // Exif data that's too long for one segment goes on in the next.
      0xe1 => {
        contents = read_segment(edit file)
        if contents is ['E', 'x', 'i', 'f', 0, _, ..] { exif.extend(contents[6..]) }
      }
      // Tables, other application data or a comment.
      0xc4 | 0xdb | 0xdd | 0xe0 | 0xe2..=0xef | 0xfe => _ = read_segment(edit file)
      // Another picture starts before this one has ended.
      0xd8 => fail Flaw.cut_short
      0xd9 => break
      else => fail Flaw.bad_type
    }
  }

  measured = frame else fail Flaw.cut_short
  if not has_picture_data { fail Flaw.cut_short }
  if longest_thumbnail_side(exif) > measured.longer_side() { fail Flaw.large_thumbnail }
  measured
}

// A marker is the byte after one or more of 0xff.
fn read_marker(edit file: Cursor) -> u8 {
  if file.u8() != 0xff { fail Flaw.bad_type }
  loop {
    marker = file.u8()
    if marker != 0xff { return marker }
  }
}

// A segment's length counts its own two bytes.
fn read_segment(edit file: Cursor) -> [u8] {
  length = Int(file.be16())
  if length < 2 { fail Flaw.bad_type }
  file.bytes(length - 2)
}

fn measure_frame(frame: [u8]) -> Picture {
  picture(:jpeg, frame.be16(3) else fail Flaw.bad_type, frame.be16(1) else fail Flaw.bad_type)
}

// Picture data runs to the next marker that isn't a restart. Its own 0xff is followed by a zero.
fn picture_data_size(bytes: [u8]) -> Int {
  var size = 0
  for at, byte in bytes {
    if byte == 0xff { continue }
    follows_0xff = at > size
    if follows_0xff and byte is not 0 | 0xd0..=0xd7 { break }
    size = at + 1
  }

  size
}

// Measures every JPEG in the Exif data, and not just the one that its directory names, since
// cameras keep others in their own notes. It follows each to its end marker, and like a decoder,
// passes over whatever isn't a segment. It does them all in one pass, so a file that's full of them
// can't make it slow. Returns 0 if there are none.
fn longest_thumbnail_side(exif: [u8]) -> Int {
  var longest = 0, is_marker_due = List.filled(exif.size, false)
  for at in 0..exif.size - 1 {
    if not is_marker_due[at] and not exif[at..].starts_with(jpeg_start) { continue }

    next = match (exif[at], exif[at + 1]) {
      (0xff, 0xd9) => continue
      (0xff, 0xc0..=0xcf | 0xda..=0xfe) => at + 2 + Int(exif.be16(at + 2) else continue)
      else => at + 1  // padding, picture data, a stray byte or a marker that has no segment
    }

    if next < exif.size { is_marker_due[next] = true }
    if thumbnail_side(exif[at..]) is some(side) { longest = max(longest, side) }
  }

  longest
}

// Returns none unless the bytes begin with a frame, of any kind. So that other data isn't taken for
// one by chance, its samples need 2 to 16 bits, and its length has to suit its number of
// components.
fn thumbnail_side(bytes: [u8]) -> Int? {
  if bytes is not [0xff, kind, _, _, 2..=16, ..] { return none }
  if kind is not 0xc0..=0xc3 | 0xc5..=0xc7 | 0xc9..=0xcb | 0xcd..=0xcf { return none }
  if try bytes.be16(2) != 8 + 3 * Int(try bytes.get(9)) { return none }
  Int(max(try bytes.be16(5), try bytes.be16(7)))
}
