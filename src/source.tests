import io
import system { FakeDisk }
import ./samples { input_of }

with Fs, Disk, FileInfo, FileControl = FakeDisk.new(), SharedMemory = shared_memory.FakeMemory.new()

const text = "0123456".repeat(unmapped_bytes / 4)

fn bytes_of(edit source: Source, start: Size, size: Size) -> List<u8> {
  var buffer = List<u8>.filled(size, 0)
  source.read_into(start, edit buffer)
  buffer
}

test "a long read gives the file's bytes, even if another file has taken its name" {
  input = input_of(text)
  if each(true, false) { _ = input_of("x".repeat(text.size)) }

  var source = Source(input)
  expect bytes_of(edit source, 0, unmapped_bytes) == text.bytes[..unmapped_bytes]
  expect bytes_of(edit source, 5, text.size - 5) == text.bytes[5..]
  for start in 0..=shared_reads {
    expect bytes_of(edit source, start, 3) == text.bytes[start..start + 3]
  }
}

test "a file that shrinks during a long read is reported" {
  input = input_of(text)
  var source = Source(input)
  _ = bytes_of(edit source, 0, text.size)
  io.open_to_write("reads.fq").resize(100)
  expect bytes_of(edit source, unmapped_bytes, 10) fails io.Error { reason: :changed, .. }
}
