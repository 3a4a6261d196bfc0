// Where a valid file has to be cut, and why that balances the shards. None of this runs.
part proofs/balance

import ./fastq { are_records }

// Even cut k is at byte k * size / shards. This is the number of the first one that's past
// `offset`.
pub spec fn index_after(size: Int, shards: Int, offset: Int) -> Int {
  if size < 1 { 1 } else { (shards * (offset + 1)).ceil_div(size) }
}

pub spec fn even_cut_after(size: Int, shards: Int, offset: Int) -> Int {
  opaque

  claim offset < result
  claim if offset < size { result <= size }

  if size < 1 or shards < 1 { return offset + 1 }
  (size * index_after(size, shards, offset)).floor_div(shards)
}

// Whether `end` is the first record boundary from the even cut that follows `start`.
pub spec fn is_next_cut(file: [u8], shards: Int, start: Int, end: Int) -> Bool {
  opaque

  claim if result { start < end and are_records(file, 0, end) }

  even_cut = even_cut_after(file.size, shards, start)
  even_cut <= end
    and are_records(file, 0, end)
    and every at in even_cut..end { not are_records(file, 0, at) }
}

// Whether these are all the cuts that follow `start`, as far as the even cuts up to `end` lead.
pub spec fn are_all_cuts(file: [u8], shards: Int, start: Int, cuts: [Int], end: Int) -> Bool {
  end < even_cut_after(file.size, shards, cuts.last() else start)
    and every i, cut in cuts { is_next_cut(file, shards, cuts.get(i - 1) else start, cut) }
}

// Whether a shard would be smaller than its even share of the file without its last record.
pub spec fn is_balanced(file: [u8], shards: Int, start: Int, end: Int) -> Bool {
  every at in start..end {
    if are_records(file, 0, at) { (at - start) * shards < file.size }
  }
}
