// Converts between byte offsets and line numbers, which count from 0. Building the index reads the
// whole file on all cores, and keeps one number for each block. A lookup reads one block again.
import cores
import ./input { Input }
import ./search

pub type BlockSize = Size where it >= 1

// A block stays in a core's cache between being read and being counted.
const default_block_size = 256 * 1024

// A core takes this many blocks at a time, so that its reads are sequential and share a buffer.
const blocks_per_job = 64

pub type LineIndex {
  input: read Input,
  block_size: BlockSize,
  ends_before: List<Size>,  // the line ends before each block, and then those in the whole file
  pub readonly line_count: Size,
}

fn count_blocks(input: Input, block_size: BlockSize, first_block: Size) -> List<Size> {
  var buffer = List<u8>.filled(min(block_size, input.size), 0), counts = List<Size>()
  var start = first_block * block_size
  while start < input.size and counts.size < blocks_per_job {
    size = min(block_size, input.size - start)
    input.read_into(start, edit buffer[..size])
    counts.push(search.count_line_ends(buffer[..size]))
    start += size
  }

  counts
}

pub fn LineIndex.of(input: Input, block_size: BlockSize = default_block_size) -> LineIndex {
  job_count = input.size.ceil_div(block_size).ceil_div(blocks_per_job)
  first_blocks = List.filled_by(job_count, job => job * blocks_per_job)

  var ends_before: List<Size> = [0], total: Size = 0
  for counts in cores.map(first_blocks, first => count_blocks(input, block_size, first)) {
    for count in counts {
      total += count
      ends_before.push(total)
    }
  }

  has_open_line = input.size > 0 and input.read(input.size - 1, input.size)[0] != '\n'
  LineIndex { input, block_size, ends_before, line_count: total + Int(has_open_line) }
}

// Returns the number of the line that starts at `offset`, or the line count at the file's end.
pub fn LineIndex.line_at(self, offset: Size) -> Size {
  require offset <= @input.size

  if offset == @input.size { return @line_count }

  block = offset / @block_size
  @ends_before[block] + search.count_line_ends(@input.read(block * @block_size, offset))
}

// The inverse of `line_at`.
pub fn LineIndex.offset_of(self, line: Size) -> Size {
  require line <= @line_count

  if line == 0 { return 0 }
  if line == @line_count { return @input.size }

  // This block has the end of the line before.
  block = @ends_before.partition_point(ends => ends < line) - 1
  start = block * @block_size
  bytes = @input.read(start, min(start + @block_size, @input.size))
  start + (search.skip_lines(bytes, line - @ends_before[block]) else fail @input.changed())
}
