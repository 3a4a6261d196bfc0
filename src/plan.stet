// Chooses where to cut a file, and writes the cuts as a table of byte ranges.
part proofs/plan

import io
import ./balance { is_balanced, is_next_cut }
import ./bgzf { Blocks, Position }
import ./contents { Contents, Cut }
import ./cuts { ShardCount, find_cuts }
import ./fastq { are_records, is_valid }
import ./input { Input }
import ./packing
import ./pairing
import ./sweep

// The bytes from `start` up to, but not including, `end`.
pub data Range { start: Size, end: Size }

// Each shard's range in the first file, and in the companion if there is one. For a compressed
// file, it also has where each range starts among the blocks.
pub data Plan {
  reads: List<Range>,
  mates: List<Range>? = none,
  positions: List<Position>? = none,
  mate_positions: List<Position>? = none,
} where mates is none or mates?.size == reads.size

// Whether the ranges run from 0 to `size` in order, with no gap or overlap, and none is empty.
spec fn divides(ranges: [Range], size: Int) -> Bool {
  if ranges.size == 0 { return size == 0 }

  ranges[0].start == 0
    and ranges[ranges.size - 1].end == size
    and (every range in ranges { range.start < range.end })
    and every i in 1..ranges.size { ranges[i].start == ranges[i - 1].end }
}

// Whether each byte of either file is in exactly one shard.
pub spec fn Plan.covers(self, files: Contents) -> Bool {
  divides(@reads, files.reads.size)
    and if files.mates is some(file) {
      @mates is some(ranges) and divides(ranges, file.size)
    } else {
      @mates is none
    }
}

// Whether each shard has only whole records, and with MATES, just their mates.
pub spec fn Plan.keeps_whole(self, files: Contents) -> Bool {
  every i, range in @reads {
    mate = @mates?.get(i) else Range { start: 0, end: 0 }
    files.are_whole(
      Cut { offset: range.start, mate: mate.start },
      Cut { offset: range.end, mate: mate.end },
    )
  }
}

// Whether each shard ends after the same number of lines in both files, whatever they hold.
pub spec fn Plan.is_in_step(self, files: Contents) -> Bool {
  @mates is some(mates) and every i, range in @reads {
    files.are_in_step_at(Cut { offset: range.end, mate: mates[i].end })
  }
}

// Whether a valid file is cut where the rule says, into few enough shards, none of which is too
// large.
pub spec fn is_fair(ranges: [Range], file: [u8], shards: Int) -> Bool {
  opaque

  ranges.size <= shards and every range in ranges {
    is_next_cut(file, shards, range.start, range.end)
      and is_balanced(file, shards, range.start, range.end)
      and are_records(file, range.start, range.end)
  }
}

// Whether each shard begins with a whole record, even if the file is damaged elsewhere.
spec fn start_with_records(ranges: [Range], file: [u8]) -> Bool {
  every range in ranges {
    fastq.starts_line(file, range.start) and fastq.is_record(file, range.start)
  }
}

// What's true of every plan, however it was made.
pub spec fn Plan.is_right(self, files: Contents, shards: Int) -> Bool {
  opaque

  @covers(files)
    and start_with_records(@reads, files.reads)
    and (if is_valid(files.reads) { is_fair(@reads, files.reads, shards) })
    and if files.are_valid() { @keeps_whole(files) }
}

spec fn are_positions(positions: List<Position>?, ranges: [Range], file: [u8]) -> Bool {
  opaque

  starts = positions else return not packing.is_compressed(file)
  packing.is_compressed(file)
    and starts.size == ranges.size
    and every i, range in ranges { packing.is_position(file, starts[i], range.start) }
}

// Whether just the compressed files have positions, and each leads to its shard's first byte.
pub spec fn Plan.locates_shards(self, stored: Contents) -> Bool {
  are_positions(@positions, @reads, stored.reads)
    and if stored.mates is some(file) and @mates is some(ranges) {
      are_positions(@mate_positions, ranges, file)
    }
}

fn ranges_between<T>(cuts: [T], offset: fn(T) -> Size) -> List<Range> {
  require cuts.size > 0

  List.filled_by(cuts.size - 1, i => Range { start: offset(cuts[i]), end: offset(cuts[i + 1]) })
}

pub fn Plan.of(reads: Input, shards: ShardCount) -> Plan {
  claim if succeeds { divides(result.reads, reads.size) }
  claim every files: Contents {
    if succeeds and files.are_in(reads, none) { result.is_right(files, shards) }
  }

  Plan { reads: ranges_between(find_cuts(reads, shards), cut => cut.offset) }
}

pub fn Plan.of_pair(reads: Input, mates: Input, shards: ShardCount) -> Plan {
  claim if succeeds { divides(result.reads, reads.size) }
  claim every files: Contents {
    if succeeds and files.are_in(reads, mates) {
      result.is_right(files, shards) and result.is_in_step(files)
    }
  }

  cuts = pairing.matching_cuts(reads, find_cuts(reads, shards), mates)
  Plan.between(cuts, has_mates: true)
}

// Whether the cuts rise from the start of a file to its end.
fn spans_file(cuts: [Cut], size: Size) -> Bool {
  claim result
    == (cuts.first()?.offset == 0
      and cuts.last()?.offset == size
      and every i in 1..cuts.size { cuts[i - 1].offset < cuts[i].offset })

  for i in 1..cuts.size {
    if cuts[i - 1].offset >= cuts[i].offset { return false }
  }

  cuts.first()?.offset == 0 and cuts.last()?.offset == size
}

// A shard runs from each cut to the next.
fn Plan.between(cuts: [Cut], has_mates: Bool) -> Plan {
  claim result.reads.size == cuts.size - 1
  claim every i, range in result.reads {
    range == Range { start: cuts[i].offset, end: cuts[i + 1].offset }
  }

  // This is for cuts that come from a read of every record.
  claim every files: Contents {
    if files.confirm(cuts)
        and spans_file(cuts, files.reads.size)
        and has_mates == (files.mates is not none) {
      result.covers(files) and result.keeps_whole(files)
    }
  } by {
    contents.cuts_make_shards(files, cuts)
  }

  // This is for cuts that come from counting lines.
  claim every files: Contents {
    if has_mates
        and spans_file(cuts, files.reads.size)
        and files.are_in_step_at(files.end())
        and (every cut in cuts { files.are_in_step_at(cut) }) {
      result.covers(files)
        and result.is_in_step(files)
        and if files.are_valid() { files.confirm(cuts) }
    }
  } by {
    contents.cuts_in_step(files, cuts)
  }

  Plan {
    reads: ranges_between(cuts, cut => cut.offset),
    mates: if has_mates { ranges_between(cuts, cut => cut.mate) } else { none },
  }
}

// The same plan, confirmed by a read of every record. Fails with `Stopped` if that has any doubt.
pub fn Plan.confirmed(reads: Input, mates: read Input?, shards: ShardCount) -> Plan {
  claim if succeeds { divides(result.reads, reads.size) }
  claim every files: Contents {
    if succeeds and files.are_in(reads, mates) {
      files.are_valid() and result.is_right(files, shards)
    }
  }

  cuts = sweep.confirmed_cuts(reads, mates, shards)
  if not spans_file(cuts, reads.size) { fail sweep.Stopped { at: contents.file_start } }

  Plan.between(cuts, has_mates: mates is not none)
}

fn position_of(blocks: Blocks, offset: Size) -> Position {
  require offset < blocks.end().text_offset
  claim every file: List<u8> {
    if packing.is_compressed(file) and packing.are_all_blocks_of(blocks, file) {
      packing.is_position(file, result, offset)
    }
  } by {
    packing.text_from_edge(blocks, file, blocks.index_of(offset))
  }

  edge = blocks.edges[blocks.index_of(offset)]
  Position { block: edge.offset, skip: offset - edge.text_offset }
}

fn positions_in(input: Input, ranges: [Range]) -> List<Position>? {
  claim every file: List<u8> {
    if input.has_blocks_of(file) { are_positions(result, ranges, file) }
  }

  blocks = try input.blocks
  ranges.map(range => position_of(blocks.value, range.start))
}

pub fn Plan.with_positions(take self, reads: Input, mates: read Input?) -> Plan {
  claim result.reads == old @reads and result.mates == old @mates
  claim every stored: Contents {
    if reads.has_blocks_of(stored.reads)
        and if stored.mates is some(file) { mates is some(second) and second.has_blocks_of(file) } {
      result.locates_shards(stored)
    }
  }

  @positions = positions_in(reads, @reads)
  if mates is some(input) and @mates is some(ranges) {
    @mate_positions = positions_in(input, ranges)
  }

  self
}

// Which of the optional columns a table has.
pub data Layout { has_mates: Bool, has_blocks: Bool, has_mate_blocks: Bool }

pub fn Layout.header(self) -> Text {
  var header = "shard\tstart\tend"
  if @has_mates { header.add("\tmate_start\tmate_end") }
  if @has_blocks { header.add("\tblock\tskip") }
  if @has_mate_blocks { header.add("\tmate_block\tmate_skip") }
  header + "\n"
}

fn Plan.header(self) -> Text {
  Layout {
    has_mates: @mates is not none,
    has_blocks: @positions is not none,
    has_mate_blocks: @mate_positions is not none,
  }.header()
}

fn Plan.row(self, index: Size) -> Text {
  require index < @reads.size

  var row = "{index + 1}\t{@reads[index].start}\t{@reads[index].end}"
  if @mates is some(mates) { row.add("\t{mates[index].start}\t{mates[index].end}") }
  if @positions is some(starts) { row.add("\t{starts[index].block}\t{starts[index].skip}") }
  if @mate_positions is some(starts) { row.add("\t{starts[index].block}\t{starts[index].skip}") }
  row + "\n"
}

pub fn Plan.print_table(self) fails io.Error {
  claim if succeeds {
    io.printed()
      == @header().bytes + range_list(0, @reads.size).flat_map(index => @row(index).bytes)
  }

  io.with_stdout(add => {
    add(@header())
    for index in 0..@reads.size { add(@row(index)) }
  })
}
