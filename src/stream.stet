// What a pair's stream is, in terms of its bytes. None of this runs, and it uses none of the code
// that it judges.
part proofs/stream

import ./fastq { are_pairs, is_pair, is_record, line_text, record_end }

pub spec fn with_ending(record: [u8]) -> [u8] {
  if record.last() == '\n' { record } else { record + ['\n'] }
}

// The first record of each text, then the second of each, and so on.
pub spec fn interleaved(reads: [u8], mates: [u8]) -> [u8] {
  decreases reads.size

  if reads.size == 0 or mates.size == 0 { return [] }
  (end, mate_end) = (record_end(reads, 0), record_end(mates, 0))
  with_ending(reads[..end]) + mates[..mate_end] + interleaved(reads[end..], mates[mate_end..])
}

// Whether a plain read finds only whole records, and takes them two at a time as pairs.
pub spec fn has_mates_together(stream: [u8]) -> Bool {
  decreases stream.size

  if stream.size == 0 { return true }
  mate = record_end(stream, 0)
  is_pair(stream, 0, stream, mate) and has_mates_together(stream[record_end(stream, mate)..])
}

// Whether both texts are whole records, and each record's mate is at its position in the other.
pub spec fn are_in_step(reads: [u8], mates: [u8]) -> Bool {
  are_pairs(reads, 0, reads.size, mates, 0, mates.size)
}
