// Checks the commonest kind of record with a fixed number of masks, so that no branch depends on
// its length. A *short record* is a valid one with LF endings, a bare + as its separator, a name of
// up to 128 bytes, and up to 192 letters of DNA, none of them a dot. Everything here stops at any
// other record, valid or not, and leaves it to the caller.
import masks
import cpu/simd512
import ./fastq { are_pairs, are_records, line_text, starts_line }
import ./search

const block_size = 64

// A record is only checked here if the buffer has this many bytes from its start.
pub const reach = 8 * block_size + 5

// The three bytes between the DNA and its scores, as a little-endian number.
const separator: u32 = 0x0a_2b_0a

type InBlock = Int where 0 <= it <= block_size
type InTwoBlocks = Int where 0 <= it <= 2 * block_size
type InThreeBlocks = Int where 0 <= it <= 3 * block_size

// Returns how many of the 64 bytes from `at` come before one that `stops` the run.
inline fn run_in_block(bytes: [u8], at: Size, stops: fn(u8) -> Bool) -> InBlock {
  require at + block_size <= bytes.size
  claim every i in at..at + result { not stops(bytes[i]) }
  claim result == block_size or stops(bytes[at + result])

  masks.first_set_bit(masks.bitmask_x64(k => stops(bytes[at + k])))
}

inline fn run_in_two_blocks(bytes: [u8], at: Size, stops: fn(u8) -> Bool) -> InTwoBlocks {
  require at + 2 * block_size <= bytes.size
  claim every i in at..at + result { not stops(bytes[i]) }

  first = run_in_block(bytes, at, stops)
  rest = run_in_block(bytes, at + block_size, stops)
  if first == block_size { block_size + rest } else { first }
}

inline fn run_in_three_blocks(bytes: [u8], at: Size, stops: fn(u8) -> Bool) -> InThreeBlocks {
  require at + 3 * block_size <= bytes.size
  claim every i in at..at + result { not stops(bytes[i]) }

  first = run_in_block(bytes, at, stops)
  rest = run_in_two_blocks(bytes, at + block_size, stops)
  if first == block_size { block_size + rest } else { first }
}

// The last one has its LF, so they're records whatever follows the buffer.
spec fn are_ended_records(bytes: [u8], start: Int, end: Int) -> Bool {
  are_records(bytes, start, end) and (end == start or starts_line(bytes, end))
}

// Returns where the record that starts at `at` ends, if it's a short one.
inline fn record_end(bytes: [u8], at: Size) -> Size? {
  require at + reach <= bytes.size
  claim if result is some(end) {
    fastq.is_record(bytes, at)
      and end == fastq.record_end(bytes, at)
      and are_ended_records(bytes, at, end)
  }

  dna = at + run_in_two_blocks(bytes, at, byte => search.is_control(byte)) + 1
  letters = run_in_three_blocks(bytes, dna, byte => (byte | 0x20) -% 'a' >= 26)
  quality = dna + letters + 3
  scores = run_in_three_blocks(bytes, quality, byte => byte -% '!' > '~' - '!')
  is_short = bytes[at] == '@'
    and bytes[dna - 1] == '\n'
    and bytes.load_le32(dna + letters) & 0xff_ff_ff == separator
    and scores == letters
    and bytes[quality + letters] == '\n'

  proof if is_short {
    prove bytes[dna + letters] == '\n' and bytes[quality - 2] == '+' and bytes[quality - 1] == '\n'
    prove fastq.line_end(bytes, at) == dna - 1
    prove every i in dna..dna + letters { fastq.is_dna(bytes[i]) }
    prove fastq.line_end(bytes, dna) == dna + letters
    prove fastq.line_end(bytes, quality - 2) == quality - 1
    prove every i in quality..quality + letters { fastq.is_score(bytes[i]) }
    prove fastq.line_end(bytes, quality) == quality + letters
  }

  if is_short { quality + letters + 1 } else { none }
}

inline fn skip_from(bytes: [u8], start: Size, end: Size) -> Size {
  require end + reach <= bytes.size + 1
  claim if start <= bytes.size { are_ended_records(bytes, start, result) }

  var at = start
  while at < end { at = record_end(bytes, at) else break }

  at
}

// Returns the first of the next four lines that looks like the start of a short record.
inline fn likely_start(bytes: [u8], from: Size, end: Size) -> Size? {
  require from < end, end + reach <= bytes.size + 1

  var at = from
  for _ in 0..4 {
    at += search.line_run(bytes[at..]) + 1
    if at >= end { break }
    if bytes[at] == '@' and record_end(bytes, at) is not none { return at }
  }

  none
}

// Goes through the short records at the start of `bytes`, until it's at or past `limit`. Returns
// where it stopped.
pub simd fn skip(bytes: [u8], limit: Size) -> Size {
  claim are_ended_records(bytes, 0, result)

  simd512.enable()
  end = Size.of(min(limit, bytes.size + 1 - reach)) else return 0
  if end == 0 { return 0 }

  // Each record has to wait for the end of the one before, so the processor gets two to work on:
  // one from each half. The second half only counts if the first ends exactly where it began.
  middle = likely_start(bytes, end / 2, end) else return skip_from(bytes, 0, end)
  var front: Size = 0, back = middle
  while front < middle and back < end {
    invariant are_ended_records(bytes, 0, front) and are_ended_records(bytes, middle, back)

    front = record_end(bytes, front) else break
    back = record_end(bytes, back) else break
  }

  front = skip_from(bytes, front, middle)
  skip_from(bytes, if front == middle { back } else { front }, end)
}

// Whether two names are a pair in one of the usual ways: within one block, they're the same up to
// and including a space or their end, or differ only in a /1 and a /2 just before it.
inline fn are_usual_mates(first: [u8], at: Size, second: [u8], mate_at: Size) -> Bool {
  require at + block_size <= first.size, mate_at + block_size <= second.size
  claim if result {
    fastq.are_paired_names(line_text(first, at), line_text(second, mate_at))
  }

  differences = masks.bitmask_x64(k => first[at + k] != second[mate_at + k])
  same = masks.first_set_bit(differences)
  size = run_in_block(first, at, byte => (byte == ' ') | (byte == '\n'))
  if size < same { return true }

  0 < same == size - 1
    and size < block_size
    and first[at + same - 1] == '/'
    and (first[at + same], second[mate_at + same]) is ('1', '2')
    and first[at + size] == second[mate_at + size]
}

// Like `skip`, for as long as each record has a short mate in `second` with a usual name.
pub simd fn skip_pairs(first: [u8], second: [u8], limit: Size) -> (Size, Size) {
  claim are_pairs(first, 0, result.0, second, 0, result.1)
  claim starts_line(first, result.0) and starts_line(second, result.1)

  simd512.enable()
  var at: Size = 0, mate_at: Size = 0
  while at < limit and at + reach <= first.size and mate_at + reach <= second.size {
    end = record_end(first, at) else break
    mate_end = record_end(second, mate_at) else break
    if not are_usual_mates(first, at, second, mate_at) { break }

    prove are_pairs(first, at, end, second, mate_at, mate_end)
    (at, mate_at) = (end, mate_end)
  }

  (at, mate_at)
}
