part of stream

// Whether `other` has a record at `to`, of this size and with the name of the file's one at `at`.
spec fn is_same_record(file: [u8], at: Int, other: [u8], to: Int, size: Int) -> Bool {
  is_record(other, to)
    and record_end(other, to) == to + size
    and line_text(other, to) == line_text(file, at)
}

// A record is still one in another text, unless it has no ending and that text goes on.
proof fn record_moved(file: [u8], at: Int, other: [u8], to: Int) {
  require is_record(file, at)

  spec record = file[at..record_end(file, at)]

  require fastq.is_part_of(record, other, to),
    record.last() == '\n' or to + record.size == other.size

  claim is_same_record(file, at, other, to, record.size)
}

proof fn record_moved_with_ending(file: [u8], at: Int, other: [u8], to: Int) {
  require is_record(file, at)

  spec record = with_ending(file[at..record_end(file, at)])

  require fastq.is_part_of(record, other, to)

  claim is_same_record(file, at, other, to, record.size)
}

// Ranges of pairs are still in step when they're cut out of their files.
pub proof fn pairs_cut_out(
  reads: [u8],
  start: Int,
  end: Int,
  mates: [u8],
  mate_start: Int,
  mate_end: Int,
) {
  require are_pairs(reads, start, end, mates, mate_start, mate_end)
  claim are_in_step(reads[start..end], mates[mate_start..mate_end])

  pairs_from(reads, start, start, end, mates, mate_start, mate_start, mate_end)
}

proof fn pairs_from(reads: [u8], a: Int, b: Int, c: Int, mates: [u8], x: Int, y: Int, z: Int) {
  require are_pairs(reads, b, c, mates, y, z), 0 <= a <= b, 0 <= x <= y
  claim are_pairs(reads[a..c], b - a, c - a, mates[x..z], y - x, z - x)
  decreases reads.size - b

  if b != c {
    pairs_from(reads, a, record_end(reads, b), c, mates, x, record_end(mates, y), z)
    record_moved(reads, b, reads[a..c], b - a)
    record_moved(mates, y, mates[x..z], y - x)
  }
}

pub proof fn first_pair(
  reads: [u8],
  start: Int,
  end: Int,
  mates: [u8],
  mate_start: Int,
  mate_end: Int,
) {
  require are_pairs(reads, start, end, mates, mate_start, mate_end), start < end

  spec next = record_end(reads, start)
  spec mate_next = record_end(mates, mate_start)
  claim next <= end and mate_next <= mate_end
  claim interleaved(reads[start..end], mates[mate_start..mate_end])
    == with_ending(reads[start..next])
      + mates[mate_start..mate_next]
      + interleaved(reads[next..end], mates[mate_next..mate_end])

  // Each range's first record is the same when the range is cut out.
  record_moved(reads, start, reads[start..end], 0)
  record_moved(mates, mate_start, mates[mate_start..mate_end], 0)
}

pub proof fn mates_stay_together(reads: [u8], mates: [u8]) {
  require are_in_step(reads, mates)
  claim has_mates_together(interleaved(reads, mates))
  decreases reads.size

  if reads.size > 0 {
    (end, mate_end) = (record_end(reads, 0), record_end(mates, 0))
    pairs_cut_out(reads, end, reads.size, mates, mate_end, mates.size)
    mates_stay_together(reads[end..], mates[mate_end..])

    stream = interleaved(reads, mates)
    mate = with_ending(reads[..end]).size
    record_moved_with_ending(reads, 0, stream, 0)
    record_moved(mates, 0, stream, mate)
  }
}

pub proof fn ranges_keep_mates_together(
  reads: [u8],
  start: Int,
  end: Int,
  mates: [u8],
  mate_start: Int,
  mate_end: Int,
) {
  require are_pairs(reads, start, end, mates, mate_start, mate_end)

  about are_pairs(reads, start, end, mates, mate_start, mate_end),
    interleaved(reads[start..end], mates[mate_start..mate_end])
  claim are_in_step(reads[start..end], mates[mate_start..mate_end])
  claim has_mates_together(interleaved(reads[start..end], mates[mate_start..mate_end]))

  pairs_cut_out(reads, start, end, mates, mate_start, mate_end)
  mates_stay_together(reads[start..end], mates[mate_start..mate_end])
}

// A spec function can't be tested, so these examples are proved.
pub proof fn examples_of_streams() {
  claim interleaved("@\nA\n+\nI", "@\nC\n+\nI") == "@\nA\n+\nI\n@\nC\n+\nI".bytes
  claim has_mates_together("@\nA\n+\nI\n@\nC\n+\nI")
  claim not has_mates_together("@\nA\n+\nI@\nC\n+\nI")
  claim not has_mates_together("@\nA\n+\nI\n") and not has_mates_together("@a\n\n+\n\n@b\n\n+\n\n")
}
