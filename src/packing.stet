// What a stored file's text is, in terms of its bytes. None of this runs, and of the code that it
// judges, it uses only the unpacking of one block.
part proofs/packing

import ./bgzf { Blocks, Position }
import ./fastq { is_part_of }

// The little-endian number in `width` bytes from `at` on.
pub spec fn number(file: [u8], at: Int, width: Int) -> Int {
  claim result >= 0

  if width <= 0 {
    0
  } else {
    Int(file.get(at) else 0) + 256 * number(file, at + 1, width - 1)
  }
}

pub spec fn header_size(file: [u8], block: Int) -> Int { 12 + number(file, block + 10, 2) }

// The size that a block's first BC field gives, looking from the extra field at `field` on, or 0.
pub spec fn stated_size(file: [u8], block: Int, field: Int) -> Int {
  decreases header_size(file, block) - field

  if field + 6 > header_size(file, block) { return 0 }
  if number(file, block + field, 4) == 0x00_02_43_42 {
    return number(file, block + field + 4, 2) + 1
  }

  stated_size(file, block, field + 4 + number(file, block + field + 2, 2))
}

pub spec fn block_end(file: [u8], block: Int) -> Int { block + stated_size(file, block, 12) }

pub spec fn has_block(file: [u8], block: Int) -> Bool {
  0 <= block < block_end(file, block) <= file.size
}

pub spec fn text_size(file: [u8], block: Int) -> Int { number(file, block_end(file, block) - 4, 4) }

// This is none if the block is bad.
pub spec fn good_text(file: [u8], block: Int) -> [u8]? {
  opaque

  claim if result is some(text) { text.size == text_size(file, block) }

  if not has_block(file, block) { return none }
  text = try bgzf.unpack(file[block..block_end(file, block)])
  if text.size == text_size(file, block) { text } else { none }
}

// The text of the blocks from this one on. A bad one counts as zeros, which no valid text has.
pub spec fn text_from(file: [u8], block: Int) -> [u8] {
  decreases file.size - block

  if not has_block(file, block) { return [] }
  text = good_text(file, block) else repeated_byte(0, text_size(file, block))
  text + text_from(file, block_end(file, block))
}

pub spec fn is_compressed(file: [u8]) -> Bool { file.get(0) == 0x1f and file.get(1) == 0x8b }

pub spec fn text_of(file: [u8]) -> [u8] {
  if is_compressed(file) { text_from(file, 0) } else { file }
}

// Whether the position's block holds the byte of the file's text that's at `offset`.
pub spec fn is_position(file: [u8], position: Position, offset: Int) -> Bool {
  opaque

  (text, rest) = (text_of(file), text_from(file, position.block))
  position.skip < text_size(file, position.block)
    and position.skip <= offset <= text.size
    and text[offset - position.skip..] == rest
}

spec fn are_good_from(file: [u8], block: Int) -> Bool {
  decreases file.size - block

  if not has_block(file, block) { return block == file.size }
  good_text(file, block) is not none and are_good_from(file, block_end(file, block))
}

pub spec fn has_bad_block(file: [u8]) -> Bool { is_compressed(file) and not are_good_from(file, 0) }

// Whether each block starts where the one before says that it ends, and the empty ones are good.
pub spec fn are_blocks_of(blocks: Blocks, file: [u8]) -> Bool {
  every k in 0..blocks.count() {
    (start, end) = (blocks.edges[k], blocks.edges[k + 1])
    has_block(file, start.offset)
      and end.offset == block_end(file, start.offset)
      and end.text_offset == start.text_offset + text_size(file, start.offset)
      and (start.text_offset < end.text_offset or good_text(file, start.offset) is not none)
  }
}

pub spec fn are_all_blocks_of(blocks: Blocks, file: [u8]) -> Bool {
  are_blocks_of(blocks, file) and blocks.edges[0].offset == 0 and blocks.end().offset == file.size
}

// Whether these bytes from the offset `at`, if they're one of the blocks and it's good, unpack to
// that block's part of `text`.
pub spec fn agrees(blocks: Blocks, at: Int, bytes: [u8], text: [u8]) -> Bool {
  opaque

  every k in 0..blocks.count() {
    (start, end) = (blocks.edges[k], blocks.edges[k + 1])
    if start.offset == at
        and end.offset == at + bytes.size
        and bgzf.unpack(bytes) is some(piece)
        and end.text_offset == start.text_offset + piece.size {
      is_part_of(piece, text, start.text_offset)
    }
  }
}

pub spec fn all_agree(blocks: Blocks, file: [u8], text: [u8]) -> Bool {
  every at: Int {
    every bytes: List<u8> {
      if is_part_of(bytes, file, at) { agrees(blocks, at, bytes, text) }
    }
  }
}
