import codec
import random
import server/scenarios { anonymous }
import ./sample_files {
  chunk, exif, frame, header, jpeg, jpeg_of, png, png_of, real_jpeg, real_png, scan, segment,
}
import ./scenes {
  approve, draft, image_url, is_refused, log_in, poster, release, upload, visit, with_server,
}

fn measure_hex(hex: Str) -> Picture {
  measure(codec.from_hex(hex.replace(" ", "")) else panic("that isn't hex"))
}

// What follows a frame's size: its components, a scan and the end marker.
const rest: Str = "03 011100 021100 031100 ffda 0008 01 0100 003f00 2a ffd9"

const large_jpeg = Picture { format: :jpeg, width: 3000, height: 2000 }

test "whole files from a real encoder are measured" {
  expect measure(real_png) == Picture { format: :png, width: 300, height: 8 }
  expect measure(real_jpeg) == Picture { format: :jpeg, width: 300, height: 8 }
}

test "a PNG is measured by its header" {
  expect measure(png(600, 800)) == Picture { format: :png, width: 600, height: 800 }
  expect measure(png(each(0, 1_000_001, 0xffff_ffff), 800)) fails :bad_type
  expect measure(png(600, 800)[..each(0..8)]) fails :bad_type
  expect measure(png(600, 800)[..each(8..24)]) fails :cut_short
}

test "a JPEG is measured by its own frame, and not by its thumbnail's" {
  expect measure_hex("ffd8 ffc0 0011 08 07d0 0bb8 {rest}") == large_jpeg
  thumbnail = "ffe1 000d ffd8 ffc0 0011 08 0010 0010"
  expect measure_hex("ffd8 {thumbnail} ff ffc2 0011 08 07d0 0bb8 {rest}") == large_jpeg
}

test "a JPEG whose first frame may not give its size is refused" {
  // Its height comes later.
  expect measure_hex("ffd8 ffc0 0011 08 0000 0bb8 {rest}") fails :bad_type

  // Larger frames follow.
  expect measure_hex("ffd8 ffde 0002 ffc0 0011 08 0010 0010 {rest}") fails :bad_type
  expect measure_hex("ffd8 ffe0 0000") fails :bad_type
  expect measure_hex(each("ffd8", "ffd8 ffe0 ffff", "ffd8 ffd9")) fails :cut_short
}

test "a JPEG's end marker counts only after its picture data" {
  expect measure(jpeg_of([frame(8, 8)])) fails :cut_short
  expect measure(jpeg_of([frame(8, 8), scan([])])) fails :cut_short
  expect measure(jpeg_of([frame(8, 8), scan([0xff])])) fails :cut_short
}

test "a JPEG can't grow after its first scan, or end with another's end marker" {
  start = frame(8, 8) + scan("pixels")
  expect measure(jpeg_of([start, frame(3000, 2000), scan("pixels")])) fails :bad_type
  expect measure(jpeg_of([start, segment(0xdc, [0, 9])])) fails :bad_type
  expect measure(jpeg_of([start, segment(0xdc, [0, 8])])).height == 8
  expect measure(concat([real_jpeg[..real_jpeg.size - 2], jpeg(3000, 2000)])) fails :cut_short
}

test "a PNG's end chunk can't hold a picture" {
  file = concat([real_png[..real_png.size - 12], chunk("IEND", png(3000, 2000))])
  expect measure(file) fails :trailing_bytes
}

fn bare_exif(contents: [u8]) -> List<u8> { segment(0xe1, concat(["Exif", [0, 0], contents])) }

test "a larger thumbnail is found wherever the Exif data holds it" {
  large = jpeg(8, 101)
  var hiding_places: List<List<u8>> = [
    exif(real_jpeg),
    bare_exif(concat(["a maker's note", large])),
    exif(jpeg(8, 8) + large),
    exif(jpeg(8, 8, exif(large))),
    exif(jpeg(8, 101, concat([[0xff], exif(jpeg(8, 8))]))),
    exif(large[..large.size - 2]),
    exif(jpeg_of([frame(8, 101, 0xc9), scan("pixels")])),
  ]
  for at in 0..large.size {
    hiding_places.push(bare_exif(large[..at]) + bare_exif(large[at..]))
  }

  for segments in hiding_places {
    expect measure(jpeg(100, 8, segments)) fails :large_thumbnail
  }
}

test "Exif data that only resembles a thumbnail is accepted" {
  lookalikes: List<List<u8>> = [
    frame(3000, 2000),
    [0xff, 0xd8],
    // -40, -64, -63 and so on
    [0xff, 0xd8, 0xff, 0xc0, 0xff, 0xc1, 0xff, 0xc2, 0xff, 0xc3, 0xff, 0xc4],
  ]
  for contents in lookalikes {
    expect measure(jpeg(100, 8, bare_exif(contents))).width == 100
  }
}

// ## Generated files
// These know where a file ends, and what it holds, from how they made it.

type Side = u16 where it >= 1
type Few<T> = List<T> where it.size <= 3

// What a chunk or a segment holds. Most of these look like the end of a picture.
type Contents = bytes(Few<u8>) | end_marker | end_chunk | whole_jpeg | whole_png

fn Contents.encode(self) -> List<u8> {
  match self {
    :bytes(bytes) => bytes
    :end_marker => [0xff, 0xd9]
    :end_chunk => chunk("IEND", [])
    :whole_jpeg => jpeg(3000, 2000)
    :whole_png => png(3000, 2000)
  }
}

// It's accepted as it is, but not with anything taken off its end or added there.
fn expect_exact_end(file: [u8], picture: Picture, tail: Contents) {
  expect measure(file) == picture
  signature_size = if picture.format is :png { 8 } else { 2 }
  for size in 0..signature_size { expect measure(file[..size]) fails :bad_type }
  for size in signature_size..file.size { expect measure(file[..size]) fails :cut_short }

  tails: List<List<u8>> = [[0], [0xff], file, tail.encode()]
  for extra in tails {
    if not extra.is_empty() { expect measure(concat([file, extra])) fails :trailing_bytes }
  }
}

test "a real file has to end where its picture does" (tail: Contents) {
  expect_exact_end(real_png, Picture { format: :png, width: 300, height: 8 }, tail)
  expect_exact_end(real_jpeg, Picture { format: :jpeg, width: 300, height: 8 }, tail)
}

test "any PNG has to end where its picture does" (
  width: Pixels,
  height: Pixels,
  notes: Few<Contents>,
  pixels: Few<Contents>,
  tail: Contents,
) {
  chunks = notes.flat_map(contents => chunk("tEXt", contents.encode()))
    + pixels.flat_map(contents => chunk("IDAT", contents.encode()))
  expect_exact_end(
    png(u32(width), u32(height), chunks),
    Picture { format: :png, width, height },
    tail,
  )
}

// What may follow a PNG's first header.
type Chunk = header(Side, Side) | pixels(Contents) | no_pixels | note(Contents)

fn Chunk.encode(self) -> List<u8> {
  match self {
    :header(width, height) => header(width, height)
    :pixels(contents) => chunk("IDAT", concat([[0x78], contents.encode()]))
    :no_pixels => chunk("IDAT", [])
    :note(contents) => chunk("tEXt", contents.encode())
  }
}

test "a PNG is accepted just when it has one header and some picture data" (chunks: List<Chunk>) {
  for count in 0..=chunks.size {
    some_chunks = chunks[..count]
    file = png_of(800, 600, some_chunks.flat_map(part => part.encode()))
    has_second_header = some_chunks.any(part => part is :header(_, _))
    if some_chunks.any(part => part is :pixels(_)) and not has_second_header {
      expect measure(file) == Picture { format: :png, width: 800, height: 600 }
    } else {
      expect measure(file) fails :bad_type
    }
  }
}

// What may come before a JPEG's frame, and before or after any of its scans.
type Extra = padding | tables(Contents) | comment(Contents) | xmp(Contents) | thumbnail(Side, Side)

fn Extra.encode(self) -> List<u8> {
  match self {
    :padding => [0xff]
    :tables(contents) => segment(0xc4, contents.encode())
    :comment(contents) => segment(0xfe, contents.encode())
    :xmp(contents) => segment(0xe1, contents.encode())
    :thumbnail(width, height) => exif(jpeg(width, height))
  }
}

// A piece of picture data.
type Coded = plain | escaped | restart | padded_restart

fn Coded.encode(self) -> List<u8> {
  match self {
    :plain => [0xd9]
    :escaped => [0xff, 0]
    :restart => [0xff, 0xd0, 1]
    :padded_restart => [0xff, 0xff, 0xd7, 1]
  }
}

data Scan { first: Coded, rest: Few<Coded>, after: Few<Extra> }

data Jpeg {
  before_frame: Few<Extra>,
  width: Side,
  height: Side,
  after_frame: Few<Extra>,
  first_scan: Scan,
  later_scans: Few<Scan>,
}

fn Scan.encode(self) -> List<u8> {
  scan(@first.encode() + @rest.flat_map(coded => coded.encode()))
    + @after.flat_map(extra => extra.encode())
}

fn Jpeg.encode(self) -> List<u8> {
  jpeg_of([
    @before_frame.flat_map(extra => extra.encode()),
    frame(@width, @height, if @later_scans.is_empty() { 0xc0 } else { 0xc2 }),
    @after_frame.flat_map(extra => extra.encode()),
    @first_scan.encode(),
    @later_scans.flat_map(later => later.encode()),
  ])
}

fn Jpeg.largest_thumbnail(self) -> Side {
  extras =
    @before_frame + @after_frame + @first_scan.after + @later_scans.flat_map(later => later.after)
  var largest: Side = 1
  for extra in extras {
    if extra is :thumbnail(width, height) { largest = max(largest, max(width, height)) }
  }

  largest
}

test "any JPEG has to end where its picture does" (drawn: Jpeg, tail: Contents) {
  plan = Jpeg { ..drawn, width: max(drawn.width, drawn.largest_thumbnail()) }
  expect_exact_end(
    plan.encode(),
    Picture { format: :jpeg, width: plan.width, height: plan.height },
    tail,
  )
}

test "any JPEG has to be as long as its largest thumbnail, on either side" (drawn: Jpeg) {
  needed = drawn.largest_thumbnail()
  for side in [1, max(needed - 1, 1), needed, drawn.width] {
    for plan in [
      Jpeg { ..drawn, width: side, height: 1 },
      Jpeg { ..drawn, width: 1, height: side },
    ] {
      if side < needed {
        expect measure(plan.encode()) fails :large_thumbnail
      } else {
        expect measure(plan.encode()).longer_side() == side
      }
    }
  }
}

// ## Damaged thumbnails, and cameras' notes

// What a decoder may pass over, as it looks for a thumbnail's next segment.
type Gap = stray(u8) | bare_marker(u8) | too_short(Bool) | comment(Contents) | earlier_picture

fn Gap.encode(self) -> List<u8> {
  match self {
    :stray(byte) => if byte == 0xff { [0xff, 0xff, 0] } else { [byte] }
    :bare_marker(code) => [0xff, if code < 0xc0 { code } else { 0xd0 + code % 8 }]
    :too_short(is_zero) => [0xff, 0xe0, 0, if is_zero { 0 } else { 1 }]
    :comment(:whole_jpeg) => segment(0xfe, jpeg(1, 1))
    :comment(contents) => segment(0xfe, contents.encode())
    :earlier_picture => frame(1, 1) + scan("pixels")
  }
}

// The thumbnail is refused in any picture that's shorter, and accepted in one that's as long.
fn expect_measured(thumbnail: [u8], side: u16) {
  expect measure(jpeg(side, 1, exif(thumbnail))).width == side
  if side > 1 {
    expect measure(jpeg(side - 1, 1, exif(thumbnail))) fails :large_thumbnail
  }
}

test "a thumbnail is measured, whatever lies between its segments" (
  gaps: [Few<Gap>; 3],
  width: Side,
  height: Side,
) {
  [first, second, third] = gaps.map(few => few.flat_map(gap => gap.encode())) else panic("three")
  thumbnail =
    jpeg(width, height, first + segment(0xe0, "JFIF") + second + segment(0xdb, "") + third)
  expect_measured(thumbnail, max(width, height))
}

test "no stray byte hides a thumbnail, and nor does any marker that has no segment" {
  for code in 0..256 {
    for gap in [Gap.stray(u8(code)), Gap.bare_marker(u8(code))] {
      expect_measured(jpeg(2000, 1500, gap.encode()), 2000)
      expect_measured(jpeg(2000, 1500, segment(0xe0, "JFIF") + gap.encode()), 2000)
    }
  }
}

fn with_notes(notes: [u8]) -> List<u8> { jpeg(300, 8, bare_exif(concat([notes, real_jpeg]))) }

// In such a table -40 looks like the start of a JPEG, -64 like a frame, and 8 or 17 like its
// length.
test "a camera's table of small numbers isn't taken for a thumbnail" {
  numbers: List<Int> = [-300, -64, -62, -40, -1, 0, 1, 3, 8, 11, 17, 192, 255, 300]
  var rng = random.new(1)
  for _ in 0..100 {
    drawn = List.filled_by(2_000, _ => u16.wrap(numbers[rng.below(numbers.size)]))
    expect measure(with_notes(drawn.flat_map(number => copy number.be_bytes()[..]))).width == 300
    expect measure(with_notes(drawn.flat_map(number => copy number.le_bytes()[..]))).width == 300
  }
}

test "a camera's encrypted notes aren't taken for a thumbnail" {
  var rng = random.new(1)
  for _ in 0..100 {
    noise = List.filled_by(60_000, _ => u8(rng.below(256)))
    expect measure(with_notes(concat([jpeg_start, noise]))).width == 300
  }
}

// ## Through the server

// The upload is refused with this code and these words, and the draft keeps the images that it had.
fn expect_refused(files: [[u8]], code: Str, words: Str) {
  with_server(() => {
    ada = log_in("ada")
    id = draft(ada, poster)
    for width in [100, 300, 800] { expect upload(ada, id, u32(width), 1).status() == 201 }

    before = ada.get("/records/{id}").body
    for file in files {
      refusal = ada.call_with_bytes("POST", "/records/{id}/photographs/front/images", file)
      expect is_refused(refusal, 415, code)
      expect refusal.text_at("message").contains(words)
      expect ada.get("/records/{id}").body == before
    }
  })
}

fn with_thumbnail(side: u16, thumbnail_side: u16) -> List<u8> {
  jpeg(side, 8, exif(jpeg(thumbnail_side, 8)))
}

fn without_last(file: [u8], count: Int) -> [u8] { file[..file.size - count] }

test "a file that goes on after its picture is refused" with scenarios {
  expect_refused(
    [png(800, 600) + png(3000, 2000), concat([real_jpeg, real_jpeg]), concat([real_jpeg, [0]])],
    "trailing_bytes",
    "after its picture's end",
  )
}

test "a file that's cut short is refused, even if its thumbnail is whole" with scenarios {
  expect_refused(
    [
      real_png[..24],
      without_last(real_png, 1),
      without_last(real_jpeg, 2),
      without_last(with_thumbnail(300, 160), 2),
      without_last(with_thumbnail(300, 300), 2),
    ],
    "cut_short",
    "stops before its picture's end",
  )
}

test "a file whose thumbnail is larger than its picture is refused" with scenarios {
  expect_refused([with_thumbnail(100, 300)], "large_thumbnail", "thumbnail")
}

test "a larger thumbnail is refused even with stray bytes after its first segment" with scenarios {
  strays: List<List<u8>> = [[], [0], [0xff, 0xd0], [0xff, 1]]
  thumbnails = strays.map(stray => jpeg(2000, 1500, segment(0xe0, "JFIF") + stray))
  files = thumbnails.map(thumbnail => jpeg(800, 600, exif(thumbnail)))
  expect_refused(files.map(file => file[..]), "large_thumbnail", "thumbnail")
}

test "a PNG with two pictures, or with none, is refused" with scenarios {
  two_pictures = concat([without_last(png(800, 600), 12), png(3000, 2000)[8..]])
  expect_refused([two_pictures, png_of(800, 600, [])], "bad_type", "a PNG")
}

test "an 800-pixel file may have a small thumbnail, or its picture data in several chunks"
    with scenarios {
  pieces = [chunk("tEXt", "A note"), chunk("IDAT", "pi"), chunk("IDAT", "xe"), chunk("IDAT", "ls")]
  file = each(jpeg(800, 600, exif(jpeg(160, 120))), png_of(800, 600, pieces.join([])))
  with_server(() => {
    (id, ada) = (release(poster), log_in("ada"))
    path = "/records/{id}/photographs/front/images"
    expect ada.call_with_bytes("POST", path, file).status() == 201
    expect approve(ada, id, 2).status() == 200
    expect anonymous().get(image_url(id, "front", 800)).bytes() == file
  })
}

test "a file that's whole is listed at its own size, and sent byte for byte" with scenarios {
  with_server(() => {
    (id, ada) = (release(poster), log_in("ada"))
    files: List<List<u8>> = [
      real_png,
      real_jpeg,
      with_thumbnail(300, 160),
      with_thumbnail(300, 300),
    ]
    for file in files {
      saved = ada.call_with_bytes("POST", "/records/{id}/photographs/front/images", file)
      expect saved.status() == 201
      expect approve(ada, id, saved.int_at("revision")).status() == 200
      expect visit(id).int_at("photographs.0.images.0.width") == 300
      expect anonymous().get(image_url(id, "front", 300)).bytes() == file
    }
  })
}
