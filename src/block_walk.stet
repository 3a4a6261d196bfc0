// Finds the blocks of a compressed file. Each one's size leads to the next, and nothing is searched
// for, so bytes inside a block that look like a header are never taken for one.
import ./bgzf { BadBlock, Blocks, Sizes, fixed_header_size, max_text_size, trailer_size }
import ./input { Input }
import ./window { Window }

// One read gets a block's trailer and the next one's header, and little of their data.
const read_size = 256

// An extra field begins with two letters and the size of its data.
const field_header_size = 4

// Those four bytes for the BC field, as a little-endian number.
const size_field = 0x00_02_43_42

// Returns a little-endian number from the block that starts at `block`.
fn number_at(edit window: Window, block: Size, offset: Size, width: Size) -> Size {
  var number: Size = 0
  for i in reverse 0..width {
    byte = window.byte_at(block + offset + i) else fail window.input.bad_block(block, :unfinished)
    number = 256 * number + byte
  }

  number
}

// Returns the size that the block's BC field gives.
fn packed_size(edit window: Window, block: Size, header_size: Size) -> Size {
  var field: Size = fixed_header_size
  while field + field_header_size + 2 <= header_size {
    if number_at(edit window, block, field, field_header_size) == size_field {
      return number_at(edit window, block, field + field_header_size, 2) + 1
    }

    field += field_header_size + number_at(edit window, block, field + 2, 2)
  }

  fail window.input.bad_block(block, :other_gzip)
}

fn sizes_at(edit window: Window, block: Size) -> Sizes {
  for i, byte in bgzf.magic {
    if number_at(edit window, block, i, 1) != byte {
      fail window.input.bad_block(block, if i < 2 { :no_header } else { :other_gzip })
    }
  }

  header_size = fixed_header_size + number_at(edit window, block, fixed_header_size - 2, 2)
  packed = packed_size(edit window, block, header_size)
  if packed < header_size + trailer_size { fail window.input.bad_block(block, :damaged) }

  text = number_at(edit window, block, packed - 4, 4)
  if text > max_text_size { fail window.input.bad_block(block, :damaged) }

  Sizes { packed, text }
}

// Returns the blocks from the one at `first` to the end of the file, or just those that it takes to
// hold `enough` bytes of text.
pub fn find_blocks(file: Input, first: Size = 0, enough: Int? = none) -> Blocks {
  var window = Window(file, read_size), blocks = Blocks.starting_at(first)
  loop {
    (index, offset) = (blocks.count(), blocks.end().offset)
    sizes = sizes_at(edit window, offset) catch BadBlock(problem) {
      // The block before is to blame if a wrong size in it has led here.
      if index > 0 { _ = file.unpack(blocks, index - 1) }
      fail problem
    }

    blocks.add(sizes)

    // No read of the text would come to an empty block, so it's checked here.
    if sizes.text == 0 { _ = file.unpack(blocks, index) }

    if enough is some(size) and blocks.end().text_offset >= size { return blocks }
    if blocks.end().offset == file.size {
      if sizes.text > 0 { fail file.bad_block(offset, :not_empty) }
      return blocks
    }
  }
}

// Opens the file again, to be read as its text, whether or not it's compressed.
pub fn open_text(file: Input) -> Input {
  if file.is_compressed() { file.text_in(find_blocks(file)) } else { file.first_bytes(file.size) }
}
