import system { FakeDisk }
import ./cuts { find_cuts }
import ./samples { PairSample, input_of }

with Fs, Disk, FileInfo, FileControl = FakeDisk.new()

test "batches of cuts are joined in order" (sample: PairSample, batch: u8) {
  (first, second) = sample.files()
  (reads, mates) = (input_of(first.text()), input_of(second.text(), "mates.fq"))
  every_boundary = find_cuts(reads, reads.size + 1)
  found = matching_cuts(reads, every_boundary, mates, Int(batch) % 4 + 1)
  expect found.map(cut => cut.offset) == first.boundaries()
  expect found.map(cut => cut.mate) == second.boundaries()
}

test "the first pair that's out of step is reported, whichever batch ends first" {
  reads = input_of("@a\nA\n+\nI\n".repeat(9))
  mates = input_of("@a\nA\n+\nI\n".repeat(3) + "@b\nA\n+\nI\n".repeat(6), "mates.fq")
  expect matching_cuts(reads, find_cuts(reads, 9), mates, each(1, 2)) fails OutOfStep.unpaired(
    27,
    27,
    :different,
  )
}
