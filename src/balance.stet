// Where a valid file has to be cut, and why that balances the shards. None of this runs.
import ./fastq { are_records }

// Even cut k is at byte k * size / shards. This is the number of the first one that's past
// `offset`.
spec fn index_after(size: Int, shards: Int, offset: Int) -> Int {
  if size < 1 { 1 } else { (shards * (offset + 1)).ceil_div(size) }
}

pub spec fn even_cut_after(size: Int, shards: Int, offset: Int) -> Int {
  opaque

  claim offset < result
  claim if offset < size { result <= size }

  if size < 1 or shards < 1 { return offset + 1 }
  (size * index_after(size, shards, offset)).floor_div(shards)
}

// Whether `end` is the first record boundary from the even cut that follows `start`.
pub spec fn is_next_cut(file: [u8], shards: Int, start: Int, end: Int) -> Bool {
  opaque

  claim if result { start < end and are_records(file, 0, end) }

  even_cut = even_cut_after(file.size, shards, start)
  even_cut <= end
    and are_records(file, 0, end)
    and every at in even_cut..end { not are_records(file, 0, at) }
}

pub proof fn no_even_cut_between(size: Int, shards: Int, start: Int, offset: Int) {
  require offset < even_cut_after(size, shards, start)

  about even_cut_after(size, shards, start), even_cut_after(size, shards, offset)
  claim even_cut_after(size, shards, offset) <= even_cut_after(size, shards, start)

  if size >= 1 and shards >= 1 {
    prove shards * (offset + 1) <= size * index_after(size, shards, start)
    prove index_after(size, shards, offset) <= index_after(size, shards, start)
  }
}

// A search from `start` can stand in for one from the `last` cut, if it skipped no even cut.
pub proof fn same_next_cut(file: [u8], shards: Int, last: Int, start: Int, cut: Int) {
  require are_records(file, 0, last), start < even_cut_after(file.size, shards, last)
  require is_next_cut(file, shards, start, cut), last < cut

  about is_next_cut(file, shards, start, cut), is_next_cut(file, shards, last, cut)
  claim is_next_cut(file, shards, last, cut)

  no_even_cut_between(file.size, shards, last, start)
  no_even_cut_between(file.size, shards, start, last)
}
