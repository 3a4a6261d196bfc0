import io
import system { FakeDisk }
import ./samples { input_of }

with Fs, Disk, FileInfo, FileControl = FakeDisk.new()

fn expect_index_of(line_sizes: [u8], has_last_ending: Bool, block_size: BlockSize) {
  var text = "", starts: List<Int> = [0]
  for line, size in line_sizes {
    text.add("A".repeat(size))
    if has_last_ending or line < line_sizes.size - 1 or size == 0 { text.add("\n") }
    starts.push(text.size)
  }

  input = input_of(text)
  index = LineIndex.of(input, block_size)
  expect index.line_count == line_sizes.size
  for line, start in starts {
    expect index.line_at(start) == line
    expect index.offset_of(line) == start
  }
}

test "every line is found both ways" (line_sizes: List<u8>, has_last_ending: Bool, block: u8) {
  expect_index_of(line_sizes, has_last_ending, Int(block) + 8)
}

test "the counts of several jobs are joined in order" {
  expect_index_of(List.filled_by(100, line => u8(line % 9)), each(true, false), each(1, 2, 3))
}

test "a file that shrinks while it's counted is reported" {
  input = input_of("A\n".repeat(100))
  io.open_to_write("reads.fq").resize(150)
  expect LineIndex.of(input, 2) fails io.Error { reason: :changed, .. }
}
