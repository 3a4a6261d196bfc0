import io
import system { FakeDisk }
import ./samples { input_of }

with Fs, Disk, FileInfo, FileControl = FakeDisk.new()

fn expect_lines_found(
  line_sizes: [u8],
  has_last_ending: Bool,
  section_size: Stride,
  block_size: Stride,
) {
  var text = "", starts: List<Size> = [0]
  for line, size in line_sizes {
    text.add("A".repeat(size))
    if has_last_ending or line < line_sizes.size - 1 or size == 0 { text.add("\n") }
    starts.push(text.size)
  }

  input = input_of(text)
  lines = List<Size>.filled_by(starts.size, line => line)
  expect lines_at(input, starts, section_size) == lines

  located = locate(input, lines, section_size, block_size)
  var window = Window(input, block_size / 2 + 1)
  expect located.line_count == line_sizes.size
  expect located.locations.map(location => location.offset(edit window)) == starts
}

test "every line is found both ways" (
  line_sizes: List<u8>,
  has_last_ending: Bool,
  section: u8,
  block: u8,
) {
  expect_lines_found(line_sizes, has_last_ending, 4 * Int(section) + 32, Int(block) + 8)
}

test "the counts of several sections are joined in order" {
  line_sizes = List.filled_by(100, line => u8(line % 9))
  expect_lines_found(line_sizes, each(true, false), each(1, 64), each(1, 2, 3))
}

test "a line past the last is put at the end of the file" {
  located = locate(input_of("A\nC\n"), [1, 3])
  expect located.locations[1] == Location { block_start: 4, line_ends: 0 }
}

test "a file that shrinks while it's counted is reported" {
  input = input_of("A\n".repeat(100))
  io.open_to_write("reads.fq").resize(150)
  expect lines_at(input, [], 128) fails io.Error { reason: :changed, .. }
  expect locate(input, [], 128, 2) fails io.Error { reason: :changed, .. }
}
