// The rule for whether two name lines belong to one pair. They're compared where they lie, since a
// damaged file can have a line that's too long to copy.
import ./fastq { line_text }
import ./window { Window }

// The name up to its first space or tab. What follows is a comment, and differs between mates.
spec fn identifier_size(file: [u8], start: Int) -> Int {
  fastq.identifier_size(line_text(file, start))
}

// Returns a byte of the identifier that begins at `start`, or none if it has just ended.
inline fn identifier_byte(edit window: Window, start: Size, index: Size) -> u8? {
  claim if succeeds { window.follows(old window) }
  claim every file: List<u8> {
    if succeeds and (old window).shows(file) and index <= identifier_size(file, start) {
      result == if index < identifier_size(file, start) { file[start + index] } else { none }
    }
  }

  byte = try window.byte_at(start + index)
  if byte is ' ' | '\t' | '\n' { return none }
  if byte == '\r' and window.byte_at(start + index + 1) is none | some('\n') { return none }

  byte
}

// Returns how many bytes at the start are the same in both, and too high to end an identifier.
fn same_run(first: [u8], second: [u8]) -> Size {
  claim result <= min(first.size, second.size)
  claim every i in 0..result { first[i] == second[i] and first[i] > ' ' }

  var at: Size = 0
  while at < min(first.size, second.size) and first[at] == second[at] and first[at] > ' ' {
    at += 1
  }

  at
}

// Mates have the same identifier, except that it may end in 1 in READS and 2 in MATES, after a
// slash, a dot or an underscore.
pub fn are_mates(edit reads: Window, start: Size, edit mates: Window, mate_start: Size) -> Bool {
  from constants
  claim if succeeds { reads.follows(old reads) and mates.follows(old mates) }
  claim every file: List<u8> {
    every mate_file: List<u8> {
      if succeeds and (old reads).shows(file) and (old mates).shows(mate_file) {
        result == fastq.are_paired_names(line_text(file, start), line_text(mate_file, mate_start))
      }
    }
  }

  var same: Size = 0
  if start < reads.input.size and mate_start < mates.input.size {
    same = same_run(reads.bytes_from(start), mates.bytes_from(mate_start))
  }

  loop {
    invariant reads.follows(old reads) and mates.follows(old mates)
    invariant every file: List<u8> {
      every mate_file: List<u8> {
        if (old reads).shows(file) and (old mates).shows(mate_file) {
          same <= identifier_size(file, start)
            and same <= identifier_size(mate_file, mate_start)
            and every i in 0..same { file[start + i] == mate_file[mate_start + i] }
        }
      }
    }

    byte = identifier_byte(edit reads, start, same)
    mate_byte = identifier_byte(edit mates, mate_start, same)
    (some(first), some(second)) = (byte, mate_byte) else return byte == mate_byte
    if first != second {
      return (first, second) is ('1', '2')
        and same > 0
        and reads.byte_at(start + same - 1) is some('/' | '.' | '_')
        and identifier_byte(edit reads, start, same + 1) is none
        and identifier_byte(edit mates, mate_start, same + 1) is none
    }

    same += 1
  }
}

// How two names can fail to be a pair. Swapped ones would be a pair the other way round.
pub type Unpaired = different | swapped

// What a message says of the two names.
pub fn Unpaired.verdict(self) -> LogLine {
  match self {
    :different => "aren't a pair"
    :swapped => "are swapped: {why_swapped}"
  }
}

pub const why_swapped: LogLine = "READS has the 2, and MATES the 1"

// This is only for names that aren't a pair.
pub fn Unpaired.of(
  edit reads: Window,
  start: Size,
  edit mates: Window,
  mate_start: Size,
) -> Unpaired {
  if are_mates(edit mates, mate_start, edit reads, start) { :swapped } else { :different }
}

// Returns none if the names are a pair.
pub fn why_unpaired(
  edit reads: Window,
  start: Size,
  edit mates: Window,
  mate_start: Size,
) -> Unpaired? {
  if are_mates(edit reads, start, edit mates, mate_start) { return none }

  Unpaired.of(edit reads, start, edit mates, mate_start)
}

// Returns up to `most` bytes that every mate of the name at `start` begins with.
pub fn shared_prefix(edit window: Window, start: Size, most: Size) -> List<u8> {
  var prefix = List<u8>()
  while prefix.size <= most and identifier_byte(edit window, start, prefix.size) is some(byte) {
    prefix.push(byte)
  }

  _ = prefix.pop()
  prefix
}
