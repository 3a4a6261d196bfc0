// BGZF, as bgzip writes it: a series of gzip blocks, each of which can be unpacked by itself.
import crc
import gzip

// Each block begins with gzip's mark, its method, and the flag for extra fields.
pub const magic: [u8; 4] = [0x1f, 0x8b, 8, 4]

// The extra fields follow their size, which is the last two bytes of the fixed header.
pub const fixed_header_size = 12

// A block ends with its text's checksum and size, in four bytes each.
pub const trailer_size = 8

pub const max_text_size = 65_536

// Returns a block's text, or none if the block is bad.
pub fn unpack(block: [u8]) -> List<u8>? {
  data_start = fixed_header_size + Int(try block.le16(fixed_header_size - 2))
  data_end = block.size - trailer_size
  packed = try block.slice(data_start, data_end)

  // Given the header too, the library would accept two blocks as one.
  text = gzip.decompress(packed, max_text_size, :raw) catch _ { return none }
  if crc.crc32(0, text) != try block.le32(data_end) { return none }
  if text.size != try block.le32(data_end + 4) { return none }

  text
}
