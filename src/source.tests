import io
import system { FakeDisk }
import ./bgzf { BadBlock }
import ./block_walk { open_text }
import ./packed_samples { bad_checksum_file, packed }
import ./samples { input_of }

with Fs, Disk, FileInfo, FileControl = FakeDisk.new()

const text = "0123456".repeat(shared_reads)

fn byte_at(edit source: Source, offset: Size) -> u8 {
  var buffer = [u8(0)]
  source.read_into(offset, edit buffer)
  buffer[0]
}

test "a long read gives the file's bytes, even if another file has taken its name" {
  input = input_of(text)
  if each(true, false) { _ = input_of("x".repeat(text.size)) }

  var source = Source(input)
  for offset, byte in text.bytes { expect byte_at(edit source, offset) == byte }
}

test "a file that shrinks during a long read is reported" {
  input = input_of(text)
  var source = Source(input)
  for offset in 0..each(1, shared_reads - 1, shared_reads) { _ = byte_at(edit source, offset) }
  io.open_to_write("reads.fq").resize(50)
  expect byte_at(edit source, 50) fails io.Error { reason: :changed, .. }
}

test "reads of a compressed file give its text, in any order" (
  contents: List<u8>,
  sizes: List<u8>,
  reads: List<(u8, u8)>,
) {
  input = open_text(input_of(packed(contents, sizes.map(size => size % 8))))
  expect input.size == contents.size

  var source = Source(input)
  for (position, size) in reads {
    start = Int(position) % (contents.size + 1)
    expected = contents[start..].first_items(size)
    var buffer = List.filled(expected.size, u8(0))
    source.read_into(start, edit buffer)
    expect buffer == expected
  }
}

test "a bad block fails just the reads that need it" {
  input = open_text(input_of(bad_checksum_file))
  var source = Source(input)
  expect byte_at(edit source, 32) fails BadBlock { offset: 122, flaw: :damaged, .. }
  expect byte_at(edit source, 31) == '\n'
}
