// Finds blank lines after a file's last record. They're refused, but no read is missing, so the
// message says how to repair the file.
must only panic explicitly

import ./fastq { are_blank_lines_from }
import ./input { Input }
import ./lines { line_at }
import ./probe
import ./window { Window }

// A file's blank lines, from `offset` to the end of its text.
pub data Tail { file: Text, offset: Size, is_compressed: Bool }

pub Tail is Shown {
  fn text(self) -> LogLine {
    // Cutting a compressed file at an offset in its text would ruin it.
    if @is_compressed {
      return "{@file}: its text ends in blank lines, so unpack it, remove them and compress it again"
    }

    "{@file}: it has only blank lines from byte {@offset} on, so cut it to that size"
  }
}

// Nothing else was found wrong with either file.
pub data BlankLines { reads: Tail?, mates: Tail? }

pub BlankLines is Shown {
  fn text(self) -> LogLine {
    match (@reads, @mates) {
      (some(first), some(second)) => "{first}; {second}"
      (some(only), none) | (none, some(only)) => "{only}"
      (none, none) => panic("neither file has blank lines")
    }
  }
}

// Whether it names this file, and cutting that at the offset, if the message gives it, loses no
// part of a record.
pub spec fn Tail.is_safe_to_cut(self, input: Input) -> Bool {
  @file == input.name() and (@is_compressed or input.blocks is none) and every file: List<u8> {
    if input.holds(file) and not @is_compressed { fastq.has_no_record_past(file, @offset) }
  }
}

pub spec fn BlankLines.are_safe_to_cut(self, reads: Input, mates: read Input?) -> Bool {
  (if @reads is some(tail) { tail.is_safe_to_cut(reads) })
    and if @mates is some(tail) { mates is some(second) and tail.is_safe_to_cut(second) }
}

inline fn is_after(edit window: Window, offset: Size, byte: u8) -> Bool {
  require offset <= window.input.size

  offset > 0 and window.bytes_before(offset).last() == byte
}

// Returns where the blank lines at the file's end start, or its size if there are none.
fn first_blank_line(edit window: Window) -> Size {
  claim window.input.size == old window.input.size
  claim if succeeds { result <= window.input.size }
  claim every file: List<u8> {
    if succeeds and (old window).shows(file) {
      window.shows(file) and (result == file.size or are_blank_lines_from(file, result))
    }
  }

  var start = window.input.size
  while is_after(edit window, start, '\n') {
    invariant every file: List<u8> {
      if (old window).shows(file) {
        window.shows(file) and (start == file.size or are_blank_lines_from(file, start))
      }
    }

    end = start - 1 - Int(is_after(edit window, start - 1, '\r'))
    if end > 0 and not is_after(edit window, end, '\n') { break }
    start = end
  }

  start
}

// Returns none unless the file ends in blank lines, with a whole record or nothing before them.
pub fn Tail.of(input: Input) -> Tail? {
  claim if succeeds and result is some(tail) {
    tail.offset < input.size and tail.is_safe_to_cut(input)
  }

  var window = Window(input)
  var offset = first_blank_line(edit window)
  if offset == input.size { return none }

  if not probe.follows_records(edit window, offset) {
    // The first one may be the quality line of a record with no DNA.
    offset = line_at(edit window, offset).next
    if offset == input.size or not probe.follows_records(edit window, offset) { return none }
  }

  Tail { file: input.name(), offset, is_compressed: input.blocks is not none }
}
