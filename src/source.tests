import io
import system { FakeDisk }
import ./samples { input_of }

with Fs, Disk, FileInfo, FileControl = FakeDisk.new()

const text = "0123456".repeat(shared_reads)

fn byte_at(edit source: Source, offset: Size) -> u8 {
  var buffer = [u8(0)]
  source.read_into(offset, edit buffer)
  buffer[0]
}

test "a long read gives the file's bytes, even if another file has taken its name" {
  input = input_of(text)
  if each(true, false) { _ = input_of("x".repeat(text.size)) }

  var source = Source(input)
  for offset, byte in text.bytes { expect byte_at(edit source, offset) == byte }
}

test "a file that shrinks during a long read is reported" {
  input = input_of(text)
  var source = Source(input)
  for offset in 0..each(1, shared_reads - 1, shared_reads) { _ = byte_at(edit source, offset) }
  io.open_to_write("reads.fq").resize(50)
  expect byte_at(edit source, 50) fails io.Error { reason: :changed, .. }
}
