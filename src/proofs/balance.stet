part of balance

pub proof fn next_cut_is_balanced(file: [u8], shards: Int, start: Int, end: Int) {
  require shards >= 1, start >= 0, is_next_cut(file, shards, start, end)
  claim is_balanced(file, shards, start, end)

  index = index_after(file.size, shards, start)
  even_cut = even_cut_after(file.size, shards, start)
  prove even_cut * shards <= file.size * index < shards * (start + 1) + file.size
}

// Each shard uses up at least one of the even cuts.
pub proof fn few_enough_cuts(file: [u8], shards: Int, starts: [Int], count: Int) {
  require shards >= 1, 0 < count <= starts.size, starts[0] == 0
  require every i in 1..starts.size { is_next_cut(file, shards, starts[i - 1], starts[i]) }
  require starts[count - 1] < file.size
  claim count <= index_after(file.size, shards, starts[count - 1]) <= shards
  decreases count

  if count > 1 {
    (last, start) = (starts[count - 2], starts[count - 1])
    prove is_next_cut(file, shards, last, start)
    few_enough_cuts(file, shards, starts, count - 1)
  }
}

pub proof fn no_even_cut_between(size: Int, shards: Int, start: Int, offset: Int) {
  require offset < even_cut_after(size, shards, start)

  about even_cut_after(size, shards, start), even_cut_after(size, shards, offset)
  claim even_cut_after(size, shards, offset) <= even_cut_after(size, shards, start)

  if size >= 1 and shards >= 1 {
    prove shards * (offset + 1) <= size * index_after(size, shards, start)
    prove index_after(size, shards, offset) <= index_after(size, shards, start)
  }
}

// A search from `start` can stand in for one from the `last` cut, if it skipped no even cut.
pub proof fn same_next_cut(file: [u8], shards: Int, last: Int, start: Int, cut: Int) {
  require are_records(file, 0, last), start < even_cut_after(file.size, shards, last)
  require is_next_cut(file, shards, start, cut), last < cut

  about is_next_cut(file, shards, start, cut), is_next_cut(file, shards, last, cut)
  claim is_next_cut(file, shards, last, cut)
}
