// Image files for tests. Those that are built here are laid out in full, but their pixels and
// checksums are only filler.

// These are from a real encoder, and are 300 by 8.
pub const real_png: [u8] = embed "../examples/strip.png"
pub const real_jpeg: [u8] = embed "../examples/strip.jpg"

pub fn chunk(kind: Str, contents: [u8]) -> List<u8> {
  concat([u32(contents.size).be_bytes(), kind, contents, "csum"])
}

pub fn header(width: u32, height: u32) -> List<u8> {
  chunk("IHDR", concat([width.be_bytes(), height.be_bytes(), [8, 0, 0, 0, 0]]))
}

// `chunks` are all that's between the header and the end.
pub fn png_of(width: u32, height: u32, chunks: [u8]) -> List<u8> {
  concat([[0x89, 'P', 'N', 'G', 13, 10, 26, 10], header(width, height), chunks, chunk("IEND", [])])
}

// `chunks` go between the header and the picture data.
pub fn png(width: u32, height: u32, chunks: [u8] = []) -> List<u8> {
  png_of(width, height, concat([chunks, chunk("IDAT", "pixels")]))
}

pub fn segment(marker: u8, contents: [u8]) -> List<u8> {
  concat([[0xff, marker], u16(contents.size + 2).be_bytes(), contents])
}

pub fn frame(width: u16, height: u16, marker: u8 = 0xc0) -> List<u8> {
  segment(marker, concat([[8], height.be_bytes(), width.be_bytes(), [1, 1, 0x11, 0]]))
}

pub fn scan(picture_data: [u8]) -> List<u8> {
  concat([segment(0xda, [1, 1, 0, 0, 63, 0]), picture_data])
}

pub fn jpeg_of(parts: [[u8]]) -> List<u8> { concat([[0xff, 0xd8], concat(parts), [0xff, 0xd9]]) }

// `segments` go before the frame.
pub fn jpeg(width: u16, height: u16, segments: [u8] = []) -> List<u8> {
  jpeg_of([segments, frame(width, height), scan("pixels")])
}

// A segment of Exif data, whose second directory gives the thumbnail's place and length.
pub fn exif(thumbnail: [u8]) -> List<u8> {
  segment(0xe1, concat([
    ['E', 'x', 'i', 'f', 0, 0, 'M', 'M', 0, 42, 0, 0, 0, 8],
    [0, 0, 0, 0, 0, 14],
    [0, 2],
    [2, 1, 0, 4, 0, 0, 0, 1, 0, 0, 0, 44],
    [2, 2, 0, 4, 0, 0, 0, 1],
    u32(thumbnail.size).be_bytes(),
    [0, 0, 0, 0],
    thumbnail,
  ]))
}
