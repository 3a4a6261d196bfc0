part of plan

proof fn next_cuts_are_fair(ranges: [Range], file: [u8], shards: Int) {
  require shards >= 1, divides(ranges, file.size)
  require every range in ranges { is_next_cut(file, shards, range.start, range.end) }

  about is_fair(ranges, file, shards)
  claim is_fair(ranges, file, shards)

  prove every i, range in ranges {
    is_balanced(file, shards, range.start, range.end) and are_records(file, range.start, range.end)
  } by {
    prove i == 0 or is_next_cut(file, shards, ranges[i - 1].start, range.start)
    balance.next_cut_is_balanced(file, shards, range.start, range.end)
    fastq.records_split(file, 0, range.start, range.end)
  }

  if ranges.size > 0 {
    balance.few_enough_cuts(file, shards, ranges.map(range => Int(range.start)), ranges.size)
  }
}

// A valid text has only one right plan, so it doesn't matter whether it was compressed.
pub proof fn right_plans_agree(first: Plan, second: Plan, files: Contents, shards: Int) {
  require first.is_right(files, shards), second.is_right(files, shards), is_valid(files.reads)
  claim first.reads == second.reads

  fair_ranges_agree(
    first.reads,
    second.reads,
    files.reads,
    shards,
    min(first.reads.size, second.reads.size),
  )
}

proof fn fair_ranges_agree(first: [Range], second: [Range], file: [u8], shards: Int, count: Int) {
  require divides(first, file.size), is_fair(first, file, shards), 0 <= count <= first.size
  require divides(second, file.size), is_fair(second, file, shards), count <= second.size
  claim every i in 0..count { first[i] == second[i] }

  if count > 0 { fair_ranges_agree(first, second, file, shards, count - 1) }
}
