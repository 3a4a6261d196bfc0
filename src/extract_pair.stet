// Writes one shard of a pair as a single stream, in which each read is followed by its mate.
part of extract

// Each file fits the plan by itself. The doubt is what stopped the read of both together.
pub data UnpairedShards { reads: Text, mates: Text, doubt: Doubt }

pub UnpairedShards is Shown {
  fn text(self) -> LogLine {
    shards: LogLine = "the shards of {@reads} and {@mates}"
    if @doubt is :unpaired(:swapped) { return "{shards} have swapped names: {names.why_swapped}" }

    "{shards} aren't in step: their records differ in number or in their names"
  }
}

spec fn OpenShard.is_paired(self, text: [u8], mates: OpenShard, mate_text: [u8]) -> Bool {
  fastq.are_pairs(text, @range.start, @range.end, mate_text, mates.range.start, mates.range.end)
}

spec fn OpenShard.is_paired_in(self, stored: [u8], mates: OpenShard, mate_stored: [u8]) -> Bool {
  @is_in(stored)
    and mates.is_in(mate_stored)
    and @is_paired(@whole_text(stored), mates, mates.whole_text(mate_stored))
}

// Fails with a Doubt unless both ranges are whole, and hold each other's mates in the same order.
fn OpenShard.check_paired(self, mates: OpenShard, is_last: (Bool, Bool)) {
  claim every text: List<u8> {
    every mate_text: List<u8> {
      if succeeds and @text.holds(text) and mates.text.holds(mate_text) {
        @is_paired(text, mates, mate_text)
      }
    }
  }

  var first = @reader() else fail Doubt.misplaced_cut
  var second = mates.reader() else fail Doubt.misplaced_cut
  while first.position < @range.end and second.position < mates.range.end {
    invariant first.window.is_on(@text) and second.window.is_on(mates.text)
    invariant every text: List<u8> {
      every mate_text: List<u8> {
        if @text.holds(text) and mates.text.holds(mate_text) {
          fastq.are_pairs(
            text, @range.start, first.position, mate_text, mates.range.start, second.position,
          )
        }
      }
    }

    first.read_some_pairs(@range.end, edit second)
  }

  if not (@is_finished(edit first, is_last.0) and mates.is_finished(edit second, is_last.1)) {
    fail Doubt.misplaced_cut
  }
}

spec fn OpenShard.is_found_for(self, shard: Shard, stored: [u8]) -> Bool {
  (if has_proved_size(shard, stored) { @is_in(stored) })
    and if is_planned_for(shard, stored) { @is_at(stored, shard.range) }
}

fn check_pair(
  reads: Input,
  shard: Shard,
  mates: Input,
  mate_shard: Shard,
) -> (OpenShard, OpenShard) {
  require reads.blocks is none, mates.blocks is none
  claim if succeeds {
    result.0.text.name() == reads.name() and result.1.text.name() == mates.name()
  }

  claim every stored: List<u8> {
    if succeeds and reads.holds(stored) { result.0.is_found_for(shard, stored) }
  }

  claim every stored: List<u8> {
    if succeeds and mates.holds(stored) { result.1.is_found_for(mate_shard, stored) }
  }

  claim every stored: List<u8> {
    every mate_stored: List<u8> {
      if succeeds
          and reads.holds(stored)
          and mates.holds(mate_stored)
          and result.0.is_in(stored)
          and result.1.is_in(mate_stored) {
        result.0.is_paired_in(stored, result.1, mate_stored)
      }
    }
  }

  (first, second) = (open_shard(reads, shard), open_shard(mates, mate_shard))
  first.check_paired(second, (shard.is_last(), mate_shard.is_last())) catch Doubt(doubt) {
    // Reading them together doesn't show which is at fault.
    _ = check(reads, shard)
    _ = check(mates, mate_shard)
    fail UnpairedShards { reads: reads.name(), mates: mates.name(), doubt }
  }

  prove every stored: List<u8> {
    if reads.holds(stored) and first.is_in(stored) { first.text.holds(first.whole_text(stored)) }
  }

  prove every stored: List<u8> {
    if mates.holds(stored) and second.is_in(stored) { second.text.holds(second.whole_text(stored)) }
  }

  (first, second)
}

// Gathers lines, since a write for each would be slow.
type Output { pending: List<u8> = [] }

fn Output.add(edit self, piece: [u8]) {
  claim if succeeds {
    io.printed() is some(out) and out + @pending == old @pending + piece
  }

  @pending.extend(piece)
  if @pending.size >= bulk_capacity {
    print(@pending)
    @pending.clear()
  }
}

// Copies a range that has been checked. It goes a piece at a time, so a line may be of any length.
type Copier { window: Window, position: Size, end: Size }

fn Copier.new(opened: OpenShard) -> Copier {
  Copier {
    window: Window(opened.text, bulk_capacity),
    position: opened.range.start,
    end: opened.range.end,
  }
}

// Returns whether the line has an LF.
fn Copier.copy_line(edit self, edit output: Output) -> Bool {
  claim if succeeds { @window.follows(old @window) and @end == old @end }
  claim every text: List<u8> {
    if succeeds
        and (old @window).shows(text)
        and old @position < fastq.next_line(text, old @position) <= @end {
      @position == fastq.next_line(text, old @position)
        and result == (text[@position - 1] == '\n')
        and io.printed() is some(out)
        and out + output.pending == old output.pending + text[old @position..@position]
    }
  }

  while @position < @end {
    invariant @window.follows(old @window) and @end == old @end and old @position <= @position
    invariant every text: List<u8> {
      if (old @window).shows(text) and old @position <= text.size {
        @position <= fastq.line_end(text, old @position)
          and io.printed() is some(out)
          and out + output.pending == old output.pending + text[old @position..@position]
      }
    }

    bytes = @window.bytes_from(@position).first_items(@end - @position)
    length = search.line_run(bytes)
    piece = bytes.first_items(length + 1)
    output.add(piece)
    @position += piece.size
    if length < bytes.size { return true }
  }

  false
}

// Returns whether the record's last line has an LF.
fn Copier.copy_record(edit self, edit output: Output) -> Bool {
  claim if succeeds { @window.follows(old @window) and @end == old @end }
  claim every text: List<u8> {
    if succeeds
        and (old @window).shows(text)
        and fastq.is_record(text, old @position)
        and fastq.record_end(text, old @position) <= @end {
      @position == fastq.record_end(text, old @position)
        and result == (text[@position - 1] == '\n')
        and io.printed() is some(out)
        and out + output.pending == old output.pending + text[old @position..@position]
    }
  }

  {
    _ = @copy_line(edit output)
    _ = @copy_line(edit output)
    _ = @copy_line(edit output)
    @copy_line(edit output)
  } catch BadBlock(_) {
    fail @window.input.changed()  // It was good when it was checked.
  }
}

spec fn Copier.has_pairs_left(self, text: [u8], mates: Copier, mate_text: [u8]) -> Bool {
  fastq.are_pairs(text, @position, @end, mate_text, mates.position, mates.end)
}

spec fn Copier.stream_left(self, text: [u8], mates: Copier, mate_text: [u8]) -> [u8] {
  require @has_pairs_left(text, mates, mate_text)

  stream.interleaved(text[@position..@end], mate_text[mates.position..mates.end])
}

fn Copier.copy_pair(edit self, edit mates: Copier, edit output: Output) {
  require @position < @end
  claim if succeeds {
    @window.follows(old @window) and mates.window.follows(old mates.window)
  }

  claim every text: List<u8> {
    every mate_text: List<u8> {
      if succeeds
          and (old @window).shows(text)
          and (old mates.window).shows(mate_text)
          and (old self).has_pairs_left(text, old mates, mate_text) {
        @has_pairs_left(text, mates, mate_text)
          and io.printed() is some(out)
          and out + output.pending + @stream_left(text, mates, mate_text)
            == old output.pending + (old self).stream_left(text, old mates, mate_text)
      }
    }
  } by {
    stream.first_pair(text, old @position, @end, mate_text, old mates.position, mates.end)
  }

  // A file's last line may have no ending, and the mate's name mustn't run on from it.
  if not @copy_record(edit output) { output.add("\n") }
  _ = mates.copy_record(edit output)
}

spec fn OpenShard.stream_with(self, text: [u8], mates: OpenShard, mate_text: [u8]) -> [u8] {
  if @range.end > text.size or mates.range.end > mate_text.size { return [] }
  stream.interleaved(text[@range.start..@range.end], mate_text[mates.range.start..mates.range.end])
}

fn OpenShard.write_with(self, mates: OpenShard) {
  claim every text: List<u8> {
    every mate_text: List<u8> {
      if succeeds
          and @text.holds(text)
          and mates.text.holds(mate_text)
          and @is_paired(text, mates, mate_text) {
        io.printed() == @stream_with(text, mates, mate_text)
      }
    }
  }

  var first = Copier(self), second = Copier(mates), output = Output {}
  while first.position < first.end {
    invariant first.window.is_on(@text) and second.window.is_on(mates.text)
    invariant every text: List<u8> {
      every mate_text: List<u8> {
        if @text.holds(text)
            and mates.text.holds(mate_text)
            and @is_paired(text, mates, mate_text) {
          first.has_pairs_left(text, second, mate_text)
            and io.printed() is some(out)
            and out + output.pending + first.stream_left(text, second, mate_text)
              == @stream_with(text, mates, mate_text)
        }
      }
    }

    first.copy_pair(edit second, edit output)
  }

  print(output.pending)
}

fn write_checked_pair(reads: Input, first: OpenShard, mates: Input, second: OpenShard) {
  require reads.blocks is none, first.text.name() == reads.name()
  require mates.blocks is none, second.text.name() == mates.name()
  claim every stored: List<u8> {
    every mate_stored: List<u8> {
      if succeeds
          and reads.holds(stored)
          and mates.holds(mate_stored)
          and first.is_paired_in(stored, second, mate_stored) {
        io.printed() is some(output)
          and output
            == first.stream_with(first.whole_text(stored), second, second.whole_text(mate_stored))
          and stream.has_mates_together(output)
      }
    }
  }

  first.write_with(second)
  check_unchanged(reads, mates)
  prove every stored: List<u8> {
    if reads.holds(stored) and first.is_in(stored) { first.text.holds(first.whole_text(stored)) }
  }

  prove every stored: List<u8> {
    if mates.holds(stored) and second.is_in(stored) { second.text.holds(second.whole_text(stored)) }
  }
}

spec fn text_in_range(stored: [u8], range: Range) -> [u8] {
  text = packing.text_of(stored)
  if range.start <= range.end <= text.size { text[range.start..range.end] } else { [] }
}

pub fn write_pair(reads: Input, shard: Shard, mates: Input, mate_shard: Shard) {
  require reads.blocks is none, mates.blocks is none

  // It writes exactly the records of both ranges, in turn.
  claim every stored: List<u8> {
    every mate_stored: List<u8> {
      if succeeds
          and reads.holds(stored)
          and mates.holds(mate_stored)
          and is_planned_for(shard, stored)
          and is_planned_for(mate_shard, mate_stored) {
        (text, mate_text) =
          (text_in_range(stored, shard.range), text_in_range(mate_stored, mate_shard.range))
        is_shard_of(text, stored, shard.range)
          and is_shard_of(mate_text, mate_stored, mate_shard.range)
          and stream.are_in_step(text, mate_text)
          and io.printed() == stream.interleaved(text, mate_text)
      }
    }
  }

  // Each read is followed directly by its own mate, whatever the plan and the files hold.
  claim every stored: List<u8> {
    every mate_stored: List<u8> {
      if succeeds
          and reads.holds(stored)
          and mates.holds(mate_stored)
          and has_proved_size(shard, stored)
          and has_proved_size(mate_shard, mate_stored) {
        io.printed() is some(output) and stream.has_mates_together(output)
      }
    }
  }

  // Nothing is written until all of both has been checked.
  claim before print(_) {
    OpenShard.check_paired returned _ and was_unchanged(reads) and was_unchanged(mates)
  }

  claim if fails Mismatch(_) or fails BadBlock(_) or fails UnpairedShards(_) { print never called }

  (first, second) = unless_changed(reads, mates, () => check_pair(reads, shard, mates, mate_shard))
  write_checked_pair(reads, first, mates, second)
  prove every stored: List<u8> {
    every mate_stored: List<u8> {
      if reads.holds(stored)
          and mates.holds(mate_stored)
          and first.is_in(stored)
          and second.is_in(mate_stored) {
        first.is_paired_in(stored, second, mate_stored)
      }
    }
  }
}
