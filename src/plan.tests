import system { FakeDisk }
import ./samples { Sample, input_of }

with Fs, Disk, FileInfo, FileControl = FakeDisk.new()

test "shards hold whole records, and none is a record over its share" (sample: Sample, extra: u8) {
  shards = Int(extra) + 1
  input = input_of(sample.text())
  boundaries = sample.boundaries()
  largest_record = sample.record_texts().map(text => text.size).max() else 0
  ranges = Plan.of(input, shards).reads

  expect ranges.size <= shards
  for range in ranges {
    expect boundaries.has(range.start) and boundaries.has(range.end)
    expect 0 < range.end - range.start < input.size.ceil_div(shards) + largest_record
  }

  for start in boundaries[..boundaries.size - 1] {
    expect ranges.count(range => range.start <= start < range.end) == 1
  }
}

test "a record that's larger than a share swallows the cuts inside it" {
  small = "@r\nA\n+\n@\n"
  input = input_of("{small}@r\n{"A".repeat(100)}\n+\n{"@".repeat(100)}\n{small}")
  expect Plan.of(input, 10).reads == [Range { start: 0, end: 216 }, Range { start: 216, end: 225 }]
}

// A fast read that doubted everything would keep its claims, and leave the work to the plain
// reader.
test "the fast read confirms valid files itself" (sample: Sample, extra: u8) {
  shards = Int(extra) + 1
  (reads, mates) = (input_of(sample.text("/1")), input_of(sample.text("/2 x"), "mates.fq"))
  expect Plan.confirmed(reads, none, shards) == Plan.of(reads, shards)
  expect Plan.confirmed(reads, mates, shards) == Plan.of_pair(reads, mates, shards)
}
