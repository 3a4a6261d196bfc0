// Chooses where to cut a file, and writes the cuts as a table of byte ranges.
import ./input { Input }
import ./pairing
import ./probe { Boundary }
import ./window { Window }

pub type ShardCount = Int where it >= 1, "has to be at least 1"

// The bytes from `start` up to, but not including, `end`.
pub data Range { start: Size, end: Size }

// Each shard's range in the first file, and in the companion if there is one.
pub data Plan { reads: List<Range>, mates: List<Range>? = none }
  where mates is none or mates?.size == reads.size

// Whether the ranges run from 0 to `size` in order, with no gap or overlap, and none is empty.
spec fn divides(ranges: [Range], size: Int) -> Bool {
  if ranges.size == 0 { return size == 0 }

  ranges[0].start == 0
    and ranges[ranges.size - 1].end == size
    and (every range in ranges { range.start < range.end })
    and every i in 1..ranges.size { ranges[i].start == ranges[i - 1].end }
}

// Of the cuts that would divide `size` bytes evenly, returns the first that's past `offset`.
fn next_even_cut(size: Size, shards: ShardCount, offset: Size) -> Size {
  require offset < size
  claim offset < result <= min(size, offset + size.ceil_div(shards))

  index = shards.mul_div(offset + 1, size, :ceiling) else never
  size.mul_div(index, shards, :floor) else never
}

// Returns the boundaries of at most `shards` shards, including both ends of the file. Each even cut
// moves forward to a boundary, and those that would reach the same one count once.
fn find_cuts(input: Input, shards: ShardCount) -> List<Boundary> {
  claim if succeeds {
    result.size > 0
      and result[0].offset == 0
      and result[result.size - 1].offset == input.size
      and every i in 1..result.size { result[i - 1].offset < result[i].offset }
  }

  var window = Window(input)
  var cuts: List<Boundary> = [probe.boundary_from(edit window, 0)]
  var offset: Size = 0
  while offset < input.size {
    cut = probe.boundary_from(edit window, next_even_cut(input.size, shards, offset))
    offset = cut.offset
    cuts.push(cut)
  }

  cuts
}

fn ranges_between(cuts: [Boundary]) -> List<Range> {
  require cuts.size > 0

  List.filled_by(cuts.size - 1, i => Range { start: cuts[i].offset, end: cuts[i + 1].offset })
}

pub fn Plan.of(reads: Input, shards: ShardCount) -> Plan {
  claim if succeeds { divides(result.reads, reads.size) }

  Plan { reads: ranges_between(find_cuts(reads, shards)) }
}

pub fn Plan.of_pair(reads: Input, mates: Input, shards: ShardCount) -> Plan {
  claim if succeeds { divides(result.reads, reads.size) }

  cuts = find_cuts(reads, shards)
  mate_cuts = pairing.matching_cuts(reads, cuts, mates)
  Plan { reads: ranges_between(cuts), mates: ranges_between(mate_cuts) }
}

// A header, and then a line for each shard, with tabs between the columns.
pub fn Plan.table_text(self) -> Text {
  var text = "shard\tstart\tend"
  if @mates is not none { text.add("\tmate_start\tmate_end") }
  for index, range in @reads {
    text.add("\n{index + 1}\t{range.start}\t{range.end}")
    if @mates is some(mates) { text.add("\t{mates[index].start}\t{mates[index].end}") }
  }

  text + "\n"
}
