// Image files for tests. Their layout is whole, but their pixels and checksums are only filler.

pub fn chunk(kind: Str, contents: [u8]) -> List<u8> {
  concat([u32(contents.size).be_bytes(), kind, contents, "csum"])
}

// `chunks` go between the header and the picture data.
pub fn png(width: u32, height: u32, chunks: [u8] = []) -> List<u8> {
  concat([
    [0x89, 'P', 'N', 'G', 13, 10, 26, 10],
    chunk("IHDR", concat([width.be_bytes(), height.be_bytes(), [8, 0, 0, 0, 0]])),
    chunks,
    chunk("IDAT", "pixels"),
    chunk("IEND", []),
  ])
}
