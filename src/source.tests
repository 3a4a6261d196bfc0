import io
import system { FakeDisk }
import ./samples { input_of }

with Fs, Disk, FileInfo, FileControl = FakeDisk.new(), SharedMemory = shared_memory.FakeMemory.new()

const text = "0123456".repeat(unmapped_bytes / 4)

fn bytes_of(edit source: Source, start: Size, size: Size) -> List<u8> {
  var buffer = List<u8>.filled(size, 0)
  source.read_into(start, edit buffer)
  buffer
}

test "a long read gives the file's bytes, even if another file has taken its name" {
  input = input_of(text)
  if each(true, false) { _ = input_of("x".repeat(text.size)) }

  var source = Source(input)
  expect bytes_of(edit source, 0, unmapped_bytes) == text.bytes[..unmapped_bytes]
  expect bytes_of(edit source, 5, text.size - 5) == text.bytes[5..]
  for start in 0..=shared_reads {
    expect bytes_of(edit source, start, 3) == text.bytes[start..start + 3]
  }
}

// Which method is chosen depends on timing, so these tests choose for themselves.
fn mapped_source(input: Input) -> Source {
  Source { ..Source(input), method: :mapping, mapping: input.map() }
}

test "a map gives the file's bytes, and is renewed only after a part that was much read" {
  input = input_of("0123456789")
  was_much_read = each(true, false)
  var source = mapped_source(input)
  expect source.mapping is not none
  expect bytes_of(edit source, 2, 3) == "234".bytes

  (source.part, source.read_in_part) = (1, unmapped_bytes + Int(was_much_read))
  expect bytes_of(edit source, 7, 3) == "789".bytes
  expect (source.mapping is not none) == was_much_read
}

test "a file that shrinks during a long read is reported" {
  input = input_of(text)
  var source = if each(true, false) { mapped_source(input) } else { Source(input) }
  _ = bytes_of(edit source, 0, text.size)
  io.open_to_write("reads.fq").resize(100)
  expect bytes_of(edit source, unmapped_bytes, 10) fails io.Error { reason: :changed, .. }
}
