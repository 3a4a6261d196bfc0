// Finds the blocks of a compressed file. Each one's size leads to the next, and nothing is searched
// for, so bytes inside a block that look like a header are never taken for one.
import ./bgzf { BadBlock, Blocks, Sizes, fixed_header_size, max_text_size, trailer_size }
import ./input { Input }
import ./packing { are_blocks_of }
import ./search
import ./window { Window }

// One read gets a block's trailer and the next one's header, and little of their data.
const read_size = 256

// An extra field begins with two letters and the size of its data.
const field_header_size = 4

// Those four bytes for the BC field, as a little-endian number.
const size_field = 0x00_02_43_42

// Returns a little-endian number from the block that starts at `block`.
fn number_at(edit window: Window, block: Size, offset: Size, width: Size) -> Size {
  claim if succeeds { window.follows(old window) }
  claim every file: List<u8> {
    if succeeds and (old window).shows(file) {
      result == packing.number(file, block + offset, width)
        and (width == 0 or block + offset + width <= file.size)
    }
  }

  var number: Size = 0
  for i in reverse 0..width {
    invariant window.follows(old window)
    invariant every file: List<u8> {
      if (old window).shows(file) {
        number == packing.number(file, block + offset + i, width - i)
          and (i == width or block + offset + width <= file.size)
      }
    }

    byte = window.byte_at(block + offset + i) else fail window.input.bad_block(block, :unfinished)
    number = 256 * number + byte
  }

  number
}

// Returns the size that the block's BC field gives.
fn packed_size(edit window: Window, block: Size, header_size: Size) -> Size {
  claim if succeeds { window.follows(old window) }
  claim every file: List<u8> {
    if succeeds and (old window).shows(file) and header_size == packing.header_size(file, block) {
      block + result == packing.block_end(file, block)
    }
  }

  var field: Size = fixed_header_size
  while field + field_header_size + 2 <= header_size {
    invariant window.follows(old window)
    invariant every file: List<u8> {
      if (old window).shows(file) and header_size == packing.header_size(file, block) {
        block + packing.stated_size(file, block, field) == packing.block_end(file, block)
      }
    }

    if number_at(edit window, block, field, field_header_size) == size_field {
      return number_at(edit window, block, field + field_header_size, 2) + 1
    }

    field += field_header_size + number_at(edit window, block, field + 2, 2)
  }

  fail window.input.bad_block(block, :other_gzip)
}

fn sizes_at(edit window: Window, block: Size) -> Sizes {
  claim if succeeds { window.follows(old window) }
  claim every file: List<u8> {
    if succeeds and (old window).shows(file) {
      packing.has_block(file, block)
        and block + result.packed == packing.block_end(file, block)
        and result.text == packing.text_size(file, block)
    }
  }

  for i, byte in bgzf.magic {
    invariant window.follows(old window)

    if number_at(edit window, block, i, 1) != byte {
      fail window.input.bad_block(block, if i < 2 { :no_header } else { :other_gzip })
    }
  }

  header_size = fixed_header_size + number_at(edit window, block, fixed_header_size - 2, 2)
  packed = packed_size(edit window, block, header_size)
  if packed < header_size + trailer_size { fail window.input.bad_block(block, :damaged) }

  text = number_at(edit window, block, packed - 4, 4)
  if text > max_text_size { fail window.input.bad_block(block, :damaged) }

  Sizes { packed, text }
}

// Returns the blocks from the one at `first` to the end of the file, or just those that it takes to
// hold `enough` bytes of text.
pub fn find_blocks(file: Input, first: Size = 0, enough: Int? = none) -> Blocks {
  require file.blocks is none
  claim if succeeds {
    result.edges[0].offset == first and if enough is none { result.end().offset == file.size }
  }

  claim every stored: List<u8> {
    if succeeds and file.holds(stored) { are_blocks_of(result, stored) }
  }

  var window = Window(file, read_size), blocks = Blocks.starting_at(first)
  loop {
    invariant window.is_on(file) and blocks.edges[0].offset == first
    invariant every stored: List<u8> {
      if file.holds(stored) { are_blocks_of(blocks, stored) }
    }

    (index, offset) = (blocks.count(), blocks.end().offset)
    sizes = sizes_at(edit window, offset) catch BadBlock(problem) {
      // The block before is to blame if a wrong size in it has led here.
      if index > 0 { _ = file.unpack(blocks, index - 1) }
      fail problem
    }

    blocks.add(sizes)

    // No read of the text would come to an empty block, so it's checked here.
    if sizes.text == 0 { _ = file.unpack(blocks, index) }

    if enough is some(size) and blocks.end().text_offset >= size { return blocks }
    if blocks.end().offset == file.size {
      if sizes.text > 0 { fail file.bad_block(offset, :not_empty) }
      return blocks
    }
  }
}

// Opens the file again, to be read as its text, whether or not it's compressed.
pub fn open_text(file: Input) -> Input {
  require file.blocks is none
  claim if succeeds {
    result.name() == file.name() and (result.blocks is not none or result.is_like(file))
  }

  claim every stored: List<u8> {
    if succeeds and file.holds(stored) {
      result.stands_for(stored, packing.text_of(stored))
        and (if packing.has_bad_block(stored) { packing.text_of(stored).has(0) })
        and result.has_blocks_of(stored)
    }
  }

  if not file.is_compressed() { return file.reopen() }

  blocks = find_blocks(file)
  prove every stored: List<u8> {
    if file.holds(stored) {
      packing.text_in(blocks, stored) == packing.text_of(stored)
        and if packing.has_bad_block(stored) { packing.text_of(stored).has(0) }
    }
  } by {
    packing.blocks_agree(blocks, stored)
    packing.bad_block_leaves_zero(blocks, stored)
  }

  file.text_in(blocks)
}

// Like `open_text`, but of a compressed file it takes only the blocks that hold the first `count`
// lines, and looks at no other.
pub fn open_first_lines(file: Input, count: Size) -> Input {
  require file.blocks is none

  if not file.is_compressed() { return file.reopen() }

  var window = Window(file, read_size), blocks = Blocks.starting_at(0), line_ends: Size = 0
  while line_ends < count and blocks.end().offset < file.size {
    blocks.add(sizes_at(edit window, blocks.end().offset))
    line_ends += search.count_line_ends(file.unpack(blocks, blocks.count() - 1))
  }

  file.text_in(blocks)
}
