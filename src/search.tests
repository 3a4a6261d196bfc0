// Generated buffers are seldom as long as a block, so these tests put a byte in each lane by hand.

// Two whole blocks and a tail.
const size = 150

fn letters_with(byte: u8, at: Int) -> List<u8> {
  var bytes = List<u8>.filled(size, 'A')
  bytes[at] = byte
  bytes
}

test "every byte value is in the right classes, in a block and in the tail" {
  for value in 0..256 {
    byte = u8(value)
    for at in [70, 140] {
      bytes = letters_with(byte, at)
      expect dna_run(bytes) == if byte.is_letter() or byte == '.' { size } else { at }
      expect quality_run(bytes) == if 33 <= value <= 126 { size } else { at }
      expect text_run(bytes) == if value >= 32 or value == 9 { size } else { at }
      expect line_run(bytes) == if value == 10 { at } else { size }

      backward = bytes.reversed()
      expect final_dna_run(backward) == dna_run(bytes)
      expect final_quality_run(backward) == quality_run(bytes)
      expect final_text_run(backward) == text_run(bytes)
      expect final_line_run(backward) == line_run(bytes)
    }
  }
}

test "the first and the last of two line ends are found in every lane" {
  for first in 0..size {
    for last in [first, min(first + 1, size - 1), size - 1] {
      var bytes = letters_with('\n', first)
      bytes[last] = '\n'
      expect dna_run(bytes) == first and quality_run(bytes) == first and line_run(bytes) == first
      after = size - 1 - last
      expect final_dna_run(bytes) == after and final_quality_run(bytes) == after
      expect final_line_run(bytes) == after
      expect text_run(bytes) == first and final_text_run(bytes) == after
    }
  }
}

test "a buffer with no line end is one run, whatever its size" {
  for length in 0..size {
    bytes = List<u8>.filled(length, 'c')
    expect dna_run(bytes) == length and quality_run(bytes) == length and line_run(bytes) == length
    expect final_dna_run(bytes) == length and final_quality_run(bytes) == length
    expect final_line_run(bytes) == length
    expect text_run(bytes) == length and final_text_run(bytes) == length
  }
}

test "line ends are counted and skipped, however far apart they are" {
  step = each(1, 2, 7, 63, 64, 65, size)
  bytes = List.filled_by(size, at => if (at + 1) % step == 0 { u8('\n') } else { 'A' })
  expect count_line_ends(bytes) == size / step
  for count in 0..=size / step { expect skip_lines(bytes, count) == count * step }
  expect skip_lines(bytes, size / step + 1) is none
}
