// Reads a picture's size from its header, so that a size limit doesn't rest on anyone's word.
import ./rights { Pixels }

pub table Format | media_type: Str {
  png            | "image/png"
  jpeg           | "image/jpeg"
}

pub data Picture { format: Format, width: Pixels, height: Pixels }

pub fn Picture.longer_side(self) -> Pixels {
  claim result >= @width and result >= @height and (result == @width or result == @height)

  max(@width, @height)
}

// The signature, and the start of the IHDR chunk that has to follow it.
const png_start: [u8] = [0x89, 'P', 'N', 'G', 13, 10, 26, 10, 0, 0, 0, 13, 'I', 'H', 'D', 'R']
const jpeg_start: [u8] = [0xff, 0xd8]

// Returns none unless the bytes begin as a PNG or a JPEG of a known size.
pub fn measure(bytes: [u8]) -> Picture? {
  claim never panics

  if bytes.starts_with(png_start) {
    picture(:png, try bytes.be32(16), try bytes.be32(20))
  } else if bytes.starts_with(jpeg_start) {
    measure_jpeg(bytes)
  } else {
    none
  }
}

// Whole segments are skipped, since one may hold a thumbnail that has a frame of its own.
fn measure_jpeg(bytes: [u8]) -> Picture? {
  var at = jpeg_start.size
  while bytes.get(at) == 0xff {
    match try bytes.get(at + 1) {
      0xff => at += 1  // padding
      // A baseline, extended or progressive frame.
      0xc0..=0xc2 => return picture(:jpeg, try bytes.be16(at + 7), try bytes.be16(at + 5))
      // Tables, application data or a comment.
      0xc4 | 0xdb | 0xdd | 0xe0..=0xef | 0xfe => at += 2 + Int(try bytes.be16(at + 2))
      else => return none
    }
  }

  none
}

fn picture(format: Format, width: Int, height: Int) -> Picture? {
  Picture { format, width: try Pixels.of(width), height: try Pixels.of(height) }
}
