import system { FakeDisk }
import ./samples { Damage, Sample, input_of }

with Fs, Disk, FileInfo, FileControl = FakeDisk.new()

test next_even_cut {
  100, 4, 0                                       => 25
  100, 4, 24                                      => 25
  100, 4, 25                                      => 50
  100, 3, 99                                      => 100
  3_000_000_000_000, 3, 0                         => 1_000_000_000_000
  3_000_000_000_000, 9_000_000_000_000_000_000, 7 => 8
}

// The plain version, which makes one search after another.
fn plain_cuts(input: Input, shards: ShardCount) -> List<Boundary> {
  var window = Window(input)
  var cuts: List<Boundary> = [probe.boundary_from(edit window, 0)]
  var offset: Size = 0
  while offset < input.size {
    cut = probe.boundary_from(edit window, next_even_cut(input.size, shards, offset))
    offset = cut.offset
    cuts.push(cut)
  }

  cuts
}

test "any number of stretches gives the plain version's cuts, or its refusal" (
  sample: Sample,
  damage: (Damage?, Damage?),
  extra: u8,
  stretches: StretchCount,
) {
  shards = Int(extra) + 1
  input = input_of(samples.damaged(sample.text(), [damage.0, damage.1]))
  expected = plain_cuts(input, shards) catch probe.NoBoundary(refusal) {
    _ = find_cuts(input, shards, stretches) catch probe.NoBoundary(found) {
      expect found == refusal
      return
    }

    panic("the damage was missed")
  }

  expect find_cuts(input, shards, stretches) == expected
}
