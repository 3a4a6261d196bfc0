import ./packed_samples { block_of, five_blocks }

test "blocks that were written elsewhere unpack, with text or without" {
  expect unpack(five_blocks[0]) == "@r1\nACGT\n+\n@III\n@r2\n".bytes
  expect unpack(five_blocks[2]) == "".bytes
}

test "a block unpacks to its text, whatever its extra fields" (text: List<u8>, extra: List<u8>) {
  expect unpack(block_of(text, after: extra)) == text
}

test "a block holds at most 65,536 bytes" {
  expect unpack(block_of("A".repeat(65_536)))?.size == 65_536
  expect unpack(block_of("A".repeat(65_537))) is none
}

test "a block is bad if any byte after its header has changed, or is missing" {
  var block = copy five_blocks[each(0, 2)]
  for size in 0..block.size { expect unpack(block[..size]) is none }

  block[each(18..block.size)] ^= 1
  expect unpack(block) is none
}

test "a block is bad if it has swallowed the next" {
  expect unpack(five_blocks[2] + five_blocks[each(3, 4)]) is none
}
