import codec
import ./sample_files { chunk, exif, frame, jpeg, jpeg_of, png, real_jpeg, real_png, scan, segment }

fn measure_hex(hex: Str) -> Picture? {
  measure(codec.from_hex(hex.replace(" ", "")) else panic("that isn't hex"))
}

const large_jpeg = Picture { format: :jpeg, width: 3000, height: 2000 }

test "whole files from a real encoder are measured" {
  expect measure(real_png) == Picture { format: :png, width: 300, height: 8 }
  expect measure(real_jpeg) == Picture { format: :jpeg, width: 300, height: 8 }
}

test "a PNG is measured by its header" {
  expect measure(png(600, 800)) == Picture { format: :png, width: 600, height: 800 }
  expect measure(png(each(0, 1_000_001, 0xffff_ffff), 800)) is none
  expect measure(png(600, 800)[..each(0..24)]) is none
}

test "a JPEG is measured by its own frame, and not by its thumbnail's" {
  expect measure_hex("ffd8 ffc0 0011 08 07d0 0bb8") == large_jpeg
  thumbnail = "ffe1 000d ffd8 ffc0 0011 08 0010 0010"
  expect measure_hex("ffd8 {thumbnail} ff ffc2 0011 08 07d0 0bb8") == large_jpeg
}

test "a JPEG whose first frame may not give its size is refused" {
  expect measure_hex("ffd8 ffc0 0011 08 0000 0bb8") is none            // Its height comes later.
  expect measure_hex("ffd8 ffde 0002 ffc0 0011 08 0010 0010") is none  // Larger frames follow.
  expect measure_hex(each("ffd8", "ffd8 ffe0 0000", "ffd8 ffe0 ffff", "ffd8 ffd9")) is none
}

// ## Generated files
// These know where a file ends, and what it holds, from how they made it.

type Side = u16 where it >= 1
type Few<T> = List<T> where it.size <= 3

// What a chunk or a segment holds. Most of these look like the end of a picture.
type Contents = bytes(Few<u8>) | end_marker | end_chunk | whole_jpeg | whole_png

fn Contents.encode(self) -> List<u8> {
  match self {
    :bytes(bytes) => bytes
    :end_marker => [0xff, 0xd9]
    :end_chunk => chunk("IEND", [])
    :whole_jpeg => jpeg(3000, 2000)
    :whole_png => png(3000, 2000)
  }
}

// It's accepted as it is, but not with anything taken off its end or added there.
fn expect_exact_end(file: [u8], picture: Picture, tail: Contents) {
  expect measure(file) == picture
  for size in 0..file.size { expect measure(file[..size]) is none }

  tails: List<List<u8>> = [[0], [0xff], file, tail.encode()]
  for extra in tails {
    if not extra.is_empty() { expect measure(concat([file, extra])) is none }
  }
}

test "a real file has to end where its picture does" (tail: Contents) {
  expect_exact_end(real_png, Picture { format: :png, width: 300, height: 8 }, tail)
  expect_exact_end(real_jpeg, Picture { format: :jpeg, width: 300, height: 8 }, tail)
}

test "any PNG has to end where its picture does" (
  width: Pixels,
  height: Pixels,
  notes: Few<Contents>,
  pixels: Few<Contents>,
  tail: Contents,
) {
  chunks = notes.flat_map(contents => chunk("tEXt", contents.encode()))
    + pixels.flat_map(contents => chunk("IDAT", contents.encode()))
  expect_exact_end(
    png(u32(width), u32(height), chunks),
    Picture { format: :png, width, height },
    tail,
  )
}

// What may come before a JPEG's frame, and before or after any of its scans.
type Extra = padding | tables(Contents) | comment(Contents) | xmp(Contents) | thumbnail(Side, Side)

fn Extra.encode(self) -> List<u8> {
  match self {
    :padding => [0xff]
    :tables(contents) => segment(0xc4, contents.encode())
    :comment(contents) => segment(0xfe, contents.encode())
    :xmp(contents) => segment(0xe1, contents.encode())
    :thumbnail(width, height) => exif(jpeg(width, height))
  }
}

// A piece of picture data.
type Coded = plain | escaped | restart | padded_restart

fn Coded.encode(self) -> List<u8> {
  match self {
    :plain => [0xd9]
    :escaped => [0xff, 0]
    :restart => [0xff, 0xd0, 1]
    :padded_restart => [0xff, 0xff, 0xd7, 1]
  }
}

data Scan { first: Coded, rest: Few<Coded>, after: Few<Extra> }

data Jpeg {
  before_frame: Few<Extra>,
  width: Side,
  height: Side,
  after_frame: Few<Extra>,
  first_scan: Scan,
  later_scans: Few<Scan>,
}

fn Scan.encode(self) -> List<u8> {
  scan(@first.encode() + @rest.flat_map(coded => coded.encode()))
    + @after.flat_map(extra => extra.encode())
}

fn Jpeg.encode(self) -> List<u8> {
  jpeg_of([
    @before_frame.flat_map(extra => extra.encode()),
    frame(@width, @height, if @later_scans.is_empty() { 0xc0 } else { 0xc2 }),
    @after_frame.flat_map(extra => extra.encode()),
    @first_scan.encode(),
    @later_scans.flat_map(later => later.encode()),
  ])
}

fn Jpeg.largest_thumbnail(self) -> Side {
  extras =
    @before_frame + @after_frame + @first_scan.after + @later_scans.flat_map(later => later.after)
  var largest: Side = 1
  for extra in extras {
    if extra is :thumbnail(width, height) { largest = max(largest, max(width, height)) }
  }

  largest
}

test "any JPEG has to end where its picture does" (drawn: Jpeg, tail: Contents) {
  plan = Jpeg { ..drawn, width: max(drawn.width, drawn.largest_thumbnail()) }
  expect_exact_end(
    plan.encode(),
    Picture { format: :jpeg, width: plan.width, height: plan.height },
    tail,
  )
}

test "any JPEG has to be as long as its largest thumbnail, on either side" (drawn: Jpeg) {
  needed = drawn.largest_thumbnail()
  for side in [1, max(needed - 1, 1), needed, drawn.width] {
    for plan in [
      Jpeg { ..drawn, width: side, height: 1 },
      Jpeg { ..drawn, width: 1, height: side },
    ] {
      expect (measure(plan.encode()) is none) == (side < needed)
    }
  }
}
