part of packing

pub proof fn text_from_edge(blocks: Blocks, file: [u8], k: Int) {
  require are_blocks_of(blocks, file), 0 <= k <= blocks.count()

  spec text = text_from(file, blocks.edges[0].offset)
  claim blocks.edges[k].text_offset <= text.size
    and text[blocks.edges[k].text_offset..] == text_from(file, blocks.edges[k].offset)

  if k > 0 { text_from_edge(blocks, file, k - 1) }
}

proof fn text_offsets_rise(blocks: Blocks, file: [u8], k: Int) {
  require are_blocks_of(blocks, file), 0 <= k <= blocks.count()
  claim blocks.edges[k].text_offset <= blocks.end().text_offset
  decreases blocks.count() - k

  if k < blocks.count() { text_offsets_rise(blocks, file, k + 1) }
}

// The text of just these blocks.
pub spec fn text_in(blocks: Blocks, file: [u8]) -> [u8] {
  text_from(file, blocks.edges[0].offset).first_items(blocks.end().text_offset)
}

proof fn block_is_part(blocks: Blocks, file: [u8], k: Int) {
  require are_blocks_of(blocks, file), 0 <= k < blocks.count()
  claim if good_text(file, blocks.edges[k].offset) is some(piece) {
    is_part_of(piece, text_in(blocks, file), blocks.edges[k].text_offset)
  }

  text_from_edge(blocks, file, k)
  text_offsets_rise(blocks, file, k + 1)
}

pub proof fn blocks_agree(blocks: Blocks, file: [u8]) {
  require are_blocks_of(blocks, file)
  claim text_in(blocks, file).size == blocks.end().text_offset
  claim all_agree(blocks, file, text_in(blocks, file))
  claim if are_all_blocks_of(blocks, file) { text_in(blocks, file) == text_from(file, 0) }

  text_from_edge(blocks, file, blocks.count())
  prove every k in 0..blocks.count() {
    if good_text(file, blocks.edges[k].offset) is some(piece) {
      is_part_of(piece, text_in(blocks, file), blocks.edges[k].text_offset)
    }
  } by {
    block_is_part(blocks, file, k)
  }
}

proof fn zero_or_good_from(blocks: Blocks, file: [u8], k: Int) {
  require are_all_blocks_of(blocks, file), 0 <= k <= blocks.count()
  claim text_from(file, blocks.edges[k].offset).has(0)
    or are_good_from(file, blocks.edges[k].offset)
  decreases blocks.count() - k

  if k < blocks.count() {
    zero_or_good_from(blocks, file, k + 1)

    // Empty blocks are good, so a bad one leaves at least one zero.
    prove good_text(file, blocks.edges[k].offset) is not none
      or text_from(file, blocks.edges[k].offset).get(0) == 0
  }
}

pub proof fn bad_block_leaves_zero(blocks: Blocks, file: [u8]) {
  require are_all_blocks_of(blocks, file)
  claim if has_bad_block(file) { text_of(file).has(0) }

  zero_or_good_from(blocks, file, 0)
}
