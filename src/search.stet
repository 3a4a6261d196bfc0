// Searches of a buffer that test 64 bytes at a time. Each block becomes a mask with one bit for
// each byte, and the answer is read off the mask.
import masks
import cpu/simd512
import ./fastq

const block_size = 64

// Any letter counts, which covers the IUPAC codes and masked bases. Old instruments write a dot for
// a base that they couldn't call.
inline fn is_dna(byte: u8) -> Bool {
  claim result == (byte is 'A'..='Z' | 'a'..='z' | '.')

  ((byte | 0x20) -% 'a' < 26) | (byte == '.')
}

inline fn is_quality(byte: u8) -> Bool {
  claim result == (byte is '!'..='~')

  byte -% '!' <= '~' - '!'
}

pub inline fn is_control(byte: u8) -> Bool {
  claim result == not fastq.is_text(byte)

  (byte < ' ') & (byte != '\t')
}

// Returns the position of the first byte that `stops` the search, or the size if there's none.
inline fn first_stop(bytes: [u8], stops: fn(u8) -> Bool) -> Size {
  claim result <= bytes.size and (result == bytes.size or stops(bytes[result]))
  claim every i in 0..result { not stops(bytes[i]) }

  var at: Size = 0
  while at + block_size <= bytes.size {
    found = masks.bitmask_x64(k => stops(bytes[at + k]))
    if found != 0 { return at + masks.first_set_bit(found) }
    at += block_size
  }

  while at < bytes.size and not stops(bytes[at]) { at += 1 }

  at
}

// Returns how many bytes at the start are DNA letters.
pub simd fn dna_run(bytes: [u8]) -> Size {
  claim result == (bytes.find_where(b => b is not 'A'..='Z' | 'a'..='z' | '.') else bytes.size)

  simd512.enable()
  first_stop(bytes, byte => not is_dna(byte))
}

// Returns how many bytes at the start are quality scores.
pub simd fn quality_run(bytes: [u8]) -> Size {
  claim result == (bytes.find_where(b => b is not '!'..='~') else bytes.size)

  simd512.enable()
  first_stop(bytes, byte => not is_quality(byte))
}

// Returns how many bytes at the start could be in a name.
pub simd fn text_run(bytes: [u8]) -> Size {
  claim result == (bytes.find_where(b => b < 32 and b != '\t') else bytes.size)

  simd512.enable()
  first_stop(bytes, byte => is_control(byte))
}

// Returns how many bytes come before the first line end, or the size if there's none.
pub simd fn line_run(bytes: [u8]) -> Size {
  claim result == (bytes.find('\n') else bytes.size)

  simd512.enable()
  first_stop(bytes, byte => byte == '\n')
}

// Returns how many bytes come after the last one that `stops` the search, or the size if none does.
inline fn after_last_stop(bytes: [u8], stops: fn(u8) -> Bool) -> Size {
  claim result <= bytes.size and (result == bytes.size or stops(bytes[bytes.size - 1 - result]))
  claim every i in bytes.size - result..bytes.size { not stops(bytes[i]) }

  var end = bytes.size
  while end >= block_size {
    at = end - block_size
    found = masks.bitmask_x64(k => stops(bytes[at + k]))
    if found != 0 { return bytes.size - end + found.leading_zeros() }
    end = at
  }

  while end > 0 and not stops(bytes[end - 1]) { end -= 1 }

  bytes.size - end
}

// Returns how many bytes at the end are DNA letters.
pub simd fn final_dna_run(bytes: [u8]) -> Size {
  claim bytes.size - 1 - result
    == (bytes.find_last_where(b => b is not 'A'..='Z' | 'a'..='z' | '.') else -1)

  simd512.enable()
  after_last_stop(bytes, byte => not is_dna(byte))
}

// Returns how many bytes at the end are quality scores.
pub simd fn final_quality_run(bytes: [u8]) -> Size {
  claim bytes.size - 1 - result == (bytes.find_last_where(b => b is not '!'..='~') else -1)

  simd512.enable()
  after_last_stop(bytes, byte => not is_quality(byte))
}

// Returns how many bytes at the end could be in a name.
pub simd fn final_text_run(bytes: [u8]) -> Size {
  claim bytes.size - 1 - result == (bytes.find_last_where(b => b < 32 and b != '\t') else -1)

  simd512.enable()
  after_last_stop(bytes, byte => is_control(byte))
}

// Returns how many bytes come after the last line end, or the size if there's none.
pub simd fn final_line_run(bytes: [u8]) -> Size {
  claim bytes.size - 1 - result == (bytes.find_last('\n') else -1)

  simd512.enable()
  after_last_stop(bytes, byte => byte == '\n')
}

// What a run of bytes is made of. Each class contains the one before.
pub type Class = dna | quality | text | line

pub spec fn Class.has(self, byte: u8) -> Bool {
  match self {
    :dna => fastq.is_dna(byte)
    :quality => fastq.is_score(byte)
    :text => fastq.is_text(byte)
    :line => byte != '\n'
  }
}

pub inline fn Class.run(self, bytes: [u8]) -> Size {
  claim result <= bytes.size and (result == bytes.size or not @has(bytes[result]))
  claim every i in 0..result { @has(bytes[i]) }

  match self {
    :dna => dna_run(bytes)
    :quality => quality_run(bytes)
    :text => text_run(bytes)
    :line => line_run(bytes)
  }
}

pub inline fn Class.final_run(self, bytes: [u8]) -> Size {
  claim result <= bytes.size and (result == bytes.size or not @has(bytes[bytes.size - 1 - result]))
  claim every i in bytes.size - result..bytes.size { @has(bytes[i]) }

  match self {
    :dna => final_dna_run(bytes)
    :quality => final_quality_run(bytes)
    :text => final_text_run(bytes)
    :line => final_line_run(bytes)
  }
}

inline fn line_ends_in_block(bytes: [u8], at: Size) -> Size {
  require at + block_size <= bytes.size
  claim result == bytes[at..at + block_size].count(b => b == '\n')

  masks.bitmask_x64(k => bytes[at + k] == '\n').count_ones()
}

pub simd fn count_line_ends(bytes: [u8]) -> Size {
  claim result == bytes.count(b => b == '\n')

  simd512.enable()
  var count: Size = 0, at: Size = 0
  while at + block_size <= bytes.size {
    invariant count == bytes[..at].count(b => b == '\n')

    count += line_ends_in_block(bytes, at)
    at += block_size
  }

  count + bytes[at..].count(byte => byte == '\n')
}

// Returns the position just past the first `count` line ends, or none if there are fewer.
pub simd fn skip_lines(bytes: [u8], count: Size) -> Size? {
  claim (result is none) == (bytes.count(b => b == '\n') < count)
  claim if result is some(end) {
    bytes[..end].count(b => b == '\n') == count and (end == 0 or bytes[end - 1] == '\n')
  }

  simd512.enable()
  var left = count, at: Size = 0
  while at + block_size <= bytes.size {
    in_block = line_ends_in_block(bytes, at)
    if in_block >= left { break }
    left -= in_block
    at += block_size
  }

  while left > 0 {
    invariant bytes[..at].count(b => b == '\n') + left == count
    invariant left > 0 or at == 0 or bytes[at - 1] == '\n'

    byte = try bytes.get(at)
    if byte == '\n' { left -= 1 }
    at += 1
  }

  at
}
