// Reads a file for one core. Cores that share an open file slow each other down, so one that makes
// many reads opens its own. A compressed file is unpacked a block at a time.
import ./bgzf { Blocks }
import ./fastq
import ./input { Input }

const shared_reads = 16

// A search goes back and forth over a few records, and a long read can span several blocks.
const kept_blocks = 8

// A block's text, and its offset in the whole text.
type Unpacked { start: Size = 0, text: List<u8> = [] }

pub type Source {
  pub readonly input: read Input,
  read_count: Size,
  own_input: Input?,
  recent: List<Unpacked> = [],
}
  claim if @own_input is some(own) { own.is_like(@input) }

spec fn are_parts_of(recent: [Unpacked], file: [u8]) -> Bool {
  opaque

  claim if recent.size == 0 { result }

  every block in recent { fastq.is_part_of(block.text, file, block.start) }
}

// Whether the blocks that it has kept are parts of this text.
pub spec fn Source.agrees_with(self, file: [u8]) -> Bool { are_parts_of(@recent, file) }

pub fn Source.new(input: Input) -> Source { Source { input, read_count: 0, own_input: none } }

fn Source.unpack_into(edit self, blocks: Blocks, start: Size, edit buffer: [u8]) {
  proved require @input.blocks is some(own) and own.value == blocks,
    start + buffer.size <= @input.size
  claim every file: List<u8> {
    if succeeds and @input.holds(file) and (old self).agrees_with(file) {
      @agrees_with(file) and buffer == file[start..start + buffer.size]
    }
  }

  @recent.grow_to(kept_blocks, Unpacked {})
  var done: Size = 0
  while done < buffer.size {
    invariant every file: List<u8> {
      if @input.holds(file) and (old self).agrees_with(file) {
        @agrees_with(file) and buffer[..done] == file[start..start + done]
      }
    }

    offset = start + done
    index = blocks.index_of(offset)
    edit block = @recent[index % kept_blocks]
    if not (block.start <= offset < block.start + block.text.size) {
      block = Unpacked {
        start: blocks.edges[index].text_offset,
        text: @input.unpack(blocks, index),
      }
    }

    piece = block.text[offset - block.start..].first_items(buffer.size - done)
    buffer[done..done + piece.size].copy_from(piece)
    done += piece.size
  }
}

pub fn Source.read_into(edit self, start: Size, edit buffer: [u8]) {
  require start + buffer.size <= @input.size
  claim every file: List<u8> {
    if succeeds and @input.holds(file) and (old self).agrees_with(file) {
      @agrees_with(file) and buffer == file[start..start + buffer.size]
    }
  }

  if @input.blocks is some(blocks) { return @unpack_into(blocks.value, start, edit buffer) }

  @read_count += 1
  if @read_count == shared_reads { @own_input = @input.try_reopen() }
  if @own_input is some(own) {
    own.read_into(start, edit buffer)
  } else {
    @input.read_into(start, edit buffer)
  }
}
