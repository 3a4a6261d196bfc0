// BGZF, as bgzip writes it: a series of gzip blocks, each of which can be unpacked by itself.
import crc
import gzip

// Each block begins with gzip's mark, its method, and the flag for extra fields.
pub const magic: [u8; 4] = [0x1f, 0x8b, 8, 4]

// The extra fields follow their size, which is the last two bytes of the fixed header.
pub const fixed_header_size = 12

// A block ends with its text's checksum and size, in four bytes each.
pub const trailer_size = 8

pub const max_text_size = 65_536

pub table Flaw | message: LogLine {
  no_header    | "it has no gzip header, so the file is damaged or isn't all from bgzip"
  other_gzip   | "it's compressed with gzip but isn't BGZF, so unpack the file and compress it with bgzip"
  damaged      | "it's damaged, and doesn't match its sizes or its checksum"
  unfinished   | "it runs past the end of the file, which may have been cut short"
  not_empty    | "it's the last but isn't empty, so the file may have been cut short"
}

pub data BadBlock { file: Text, offset: Size, flaw: Flaw }

pub BadBlock is Shown {
  fn text(self) -> LogLine { "{@file}: the block at byte {@offset}: {@flaw.message}" }
}

// A place between two blocks, as an offset in the file and one in the text.
pub data Edge { offset: Size, text_offset: Size }

// A run of blocks. Block k is from edge k to the next.
pub type Blocks { pub readonly edges: List<Edge> }
  claim @edges.size > 0 and @edges[0].text_offset == 0

pub fn Blocks.starting_at(offset: Size) -> Blocks {
  Blocks { edges: [Edge { offset, text_offset: 0 }] }
}

pub fn Blocks.count(self) -> Size { @edges.size - 1 }

pub fn Blocks.end(self) -> Edge { @edges[@count()] }

// Returns the block that holds this byte of the text. That's never an empty one.
pub fn Blocks.index_of(self, text_offset: Size) -> Size {
  require text_offset < @end().text_offset
  claim result < @count()
    and @edges[result].text_offset <= text_offset < @edges[result + 1].text_offset

  @edges.partition_point(edge => edge.text_offset <= text_offset) - 1
}

// Where a byte of text is: the file offset of its block, and how much of that block's text is
// before it.
pub data Position { block: Size, skip: Size }

// What a block says about itself.
pub data Sizes { packed: Size, text: Size }

pub fn Blocks.add(edit self, sizes: Sizes) {
  last = @end()
  @edges.push(Edge {
    offset: last.offset + sizes.packed,
    text_offset: last.text_offset + sizes.text,
  })
}

// Returns a block's text, or none if the block is bad.
pub fn unpack(block: [u8]) -> List<u8>? {
  data_start = fixed_header_size + Int(try block.le16(fixed_header_size - 2))
  data_end = block.size - trailer_size
  packed = try block.slice(data_start, data_end)

  // Given the header too, the library would accept two blocks as one.
  text = gzip.decompress(packed, max_text_size, :raw) catch _ { return none }
  if crc.crc32(0, text) != try block.le32(data_end) { return none }
  if text.size != try block.le32(data_end + 4) { return none }

  text
}
