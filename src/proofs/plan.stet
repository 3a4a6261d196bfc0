part of plan

proof fn next_cuts_are_fair(ranges: [Range], file: [u8], shards: Int) {
  require shards >= 1, divides(ranges, file.size)
  require every range in ranges { is_next_cut(file, shards, range.start, range.end) }

  about is_fair(ranges, file, shards)
  claim is_fair(ranges, file, shards)

  prove every i, range in ranges {
    is_balanced(file, shards, range.start, range.end) and are_records(file, range.start, range.end)
  } by {
    prove i == 0 or is_next_cut(file, shards, ranges[i - 1].start, range.start)
    balance.next_cut_is_balanced(file, shards, range.start, range.end)
    fastq.records_split(file, 0, range.start, range.end)
  }

  if ranges.size > 0 {
    balance.few_enough_cuts(file, shards, ranges.map(range => Int(range.start)), ranges.size)
  }
}
