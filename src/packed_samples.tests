// Compressed files for the tests of several modules.
import codec
import crc
import gzip

// The text of `samples.four_records`, in blocks of 20, 12, 0, 32 and 0 bytes. They start at 0, 51,
// 94, 122 and 185, and keep their text as it is.
pub const five_blocks: List<List<u8>> = [
  "1f8b08040000000000ff0600424302003200011400ebff4072310a414347540a2b0a404949490a4072320a4ce743ec14000000",
  "1f8b08040000000000ff0600424302002a00010c00f3ff414347540a2b0a404949490a96f84a310c000000",
  "1f8b08040000000000ff0600424302001b0003000000000000000000",
  "1f8b08040000000000ff0600424302003e00012000dfff4072330a414347540a2b0a404949490a4072340a414347540a2b0a404949490a39f7a12320000000",
  "1f8b08040000000000ff0600424302001b0003000000000000000000",
].map(line => codec.from_hex(line) else panic("it's hex"))

pub const five_block_file: List<u8> = five_blocks.flat_map(block => block)

// In the block at 122, the third record's DNA begins with a C in place of its A. The block still
// unpacks to valid records, so only its checksum shows the damage.
pub const bad_checksum_file: List<u8> =
  concat([five_block_file[..149], "C", five_block_file[150..]])

// `before` and `after` are the extra fields on each side of BC.
pub fn block_of(text: [u8], before: [u8] = [], after: [u8] = []) -> List<u8> {
  packed = gzip.compress(text, :raw)
  extra_size = before.size + 6 + after.size
  var block: List<u8> = [0x1f, 0x8b, 8, 4, 0, 0, 0, 0, 0, 0xff]
  block.put_le16(u16(extra_size))
  block.extend(concat([before, "BC\u{2}\0"]))
  block.put_le16(u16(12 + extra_size + packed.size + 8 - 1))
  block.extend(concat([after, packed]))
  block.put_le32(crc.crc32(0, text))
  block.put_le32(u32(text.size))
  block
}

// The blocks' texts: one of each size for as long as the text lasts, full ones for the rest, and an
// empty one.
pub fn pieces_of(text: [u8], sizes: [u8]) -> List<List<u8>> {
  var pieces = List<List<u8>>(), done: Size = 0
  for size in sizes {
    piece = text[done..].first_items(size)
    pieces.push(piece)
    done += piece.size
  }

  for piece in text[done..].chunks(65_536) { pieces.push(piece) }
  pieces.push([])
  pieces
}

pub fn packed(text: [u8], sizes: [u8] = []) -> List<u8> {
  pieces_of(text, sizes).flat_map(piece => block_of(piece))
}
