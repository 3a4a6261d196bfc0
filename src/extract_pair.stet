// Writes one shard of a pair as a single stream, in which each read is followed by its mate.
part of extract

// Each file fits the plan by itself.
pub data OutOfStep { reads: Text, mates: Text }

pub OutOfStep is Shown {
  fn text(self) -> LogLine {
    "the shards of {@reads} and {@mates} aren't in step: their records differ in number or in their names"
  }
}

spec fn Located.is_paired(self, text: [u8], mates: Located, mate_text: [u8]) -> Bool {
  fastq.are_pairs(text, @range.start, @range.end, mate_text, mates.range.start, mates.range.end)
}

// Whether both ranges are whole, and hold each other's mates in the same order.
fn Located.pairs_with(self, mates: Located, is_last: (Bool, Bool)) -> Bool {
  claim every text: List<u8> {
    every mate_text: List<u8> {
      if succeeds and result and @text.holds(text) and mates.text.holds(mate_text) {
        @is_paired(text, mates, mate_text)
      }
    }
  }

  var first = @reader() else return false
  var second = mates.reader() else return false
  while first.position < @range.end and second.position < mates.range.end {
    invariant first.window.is_on(@text) and second.window.is_on(mates.text)
    invariant every text: List<u8> {
      every mate_text: List<u8> {
        if @text.holds(text) and mates.text.holds(mate_text) {
          fastq.are_pairs(
            text, @range.start, first.position, mate_text, mates.range.start, second.position,
          )
        }
      }
    }

    first.read_some_pairs(@range.end, edit second) catch Doubt(_) { return false }
  }

  @is_finished(edit first, is_last.0) and mates.is_finished(edit second, is_last.1)
}

fn check_pair(reads: Input, shard: Shard, mates: Input, mate_shard: Shard) -> (Located, Located) {
  (first, second) = (locate(reads, shard), locate(mates, mate_shard))
  if first.pairs_with(second, (shard.is_last(), mate_shard.is_last())) { return (first, second) }

  // Reading them together doesn't show which is at fault.
  _ = check(reads, shard)
  _ = check(mates, mate_shard)
  fail OutOfStep { reads: reads.name(), mates: mates.name() }
}

// Gathers lines, since a write for each would be slow.
type Output { pending: List<u8> = [] }

fn Output.add(edit self, piece: [u8]) {
  claim if succeeds {
    io.printed() is some(out) and out + @pending == old @pending + piece
  }

  @pending.extend(piece)
  if @pending.size >= bulk_capacity {
    print(@pending)
    @pending.clear()
  }
}

// Copies a range that has been checked. It goes a piece at a time, so a line may be of any length.
type Copier { window: Window, position: Size, end: Size }

fn Copier.new(located: Located) -> Copier {
  Copier {
    window: Window(located.text, bulk_capacity),
    position: located.range.start,
    end: located.range.end,
  }
}

// Returns whether the line has an LF.
fn Copier.copy_line(edit self, edit output: Output) -> Bool {
  claim if succeeds { @window.follows(old @window) and @end == old @end }
  claim every text: List<u8> {
    if succeeds
        and (old @window).shows(text)
        and old @position < fastq.next_line(text, old @position) <= @end {
      @position == fastq.next_line(text, old @position)
        and result == (text[@position - 1] == '\n')
        and io.printed() is some(out)
        and out + output.pending == old output.pending + text[old @position..@position]
    }
  }

  while @position < @end {
    invariant @window.follows(old @window) and @end == old @end and old @position <= @position
    invariant every text: List<u8> {
      if (old @window).shows(text) and old @position <= text.size {
        @position <= fastq.line_end(text, old @position)
          and io.printed() is some(out)
          and out + output.pending == old output.pending + text[old @position..@position]
      }
    }

    bytes = @window.bytes_from(@position).first_items(@end - @position)
    length = search.line_run(bytes)
    piece = bytes.first_items(length + 1)
    output.add(piece)
    @position += piece.size
    if length < bytes.size { return true }
  }

  false
}

// Returns whether the record's last line has an LF.
fn Copier.copy_record(edit self, edit output: Output) -> Bool {
  claim if succeeds { @window.follows(old @window) and @end == old @end }
  claim every text: List<u8> {
    if succeeds
        and (old @window).shows(text)
        and fastq.is_record(text, old @position)
        and fastq.record_end(text, old @position) <= @end {
      @position == fastq.record_end(text, old @position)
        and result == (text[@position - 1] == '\n')
        and io.printed() is some(out)
        and out + output.pending == old output.pending + text[old @position..@position]
    }
  }

  {
    _ = @copy_line(edit output)
    _ = @copy_line(edit output)
    _ = @copy_line(edit output)
    @copy_line(edit output)
  } catch BadBlock(_) {
    fail @window.input.changed()  // It was good when it was checked.
  }
}

spec fn Located.stream_with(self, text: [u8], mates: Located, mate_text: [u8]) -> [u8] {
  if @range.end > text.size or mates.range.end > mate_text.size { return [] }
  stream.interleaved(text[@range.start..@range.end], mate_text[mates.range.start..mates.range.end])
}

fn Located.write_with(self, mates: Located) {
  claim every text: List<u8> {
    every mate_text: List<u8> {
      if succeeds
          and @text.holds(text)
          and mates.text.holds(mate_text)
          and @is_paired(text, mates, mate_text) {
        io.printed() == @stream_with(text, mates, mate_text)
      }
    }
  }

  var first = Copier(self), second = Copier(mates), output = Output {}
  while first.position < first.end {
    invariant first.window.is_on(@text) and second.window.is_on(mates.text)
    invariant first.end == @range.end and second.end == mates.range.end
    invariant every text: List<u8> {
      every mate_text: List<u8> {
        if @text.holds(text)
            and mates.text.holds(mate_text)
            and @is_paired(text, mates, mate_text) {
          fastq.are_pairs(text, first.position, first.end, mate_text, second.position, second.end)
            and io.printed() is some(out)
            and out
                + output.pending
                + stream.interleaved(
                  text[first.position..first.end],
                  mate_text[second.position..second.end],
                )
              == @stream_with(text, mates, mate_text)
        }
      }
    }

    spec start = first.position
    spec mate_start = second.position

    // A file's last line may have no ending, and the mate's name mustn't run on from it.
    if not first.copy_record(edit output) { output.add("\n") }
    _ = second.copy_record(edit output)
    prove every text: List<u8> {
      every mate_text: List<u8> {
        if @text.holds(text)
            and mates.text.holds(mate_text)
            and @is_paired(text, mates, mate_text) {
          stream.interleaved(text[start..first.end], mate_text[mate_start..second.end])
            == stream.with_ending(text[start..first.position])
              + mate_text[mate_start..second.position]
              + stream.interleaved(
                text[first.position..first.end],
                mate_text[second.position..second.end],
              )
        }
      }
    } by {
      stream.first_pair(text, start, first.end, mate_text, mate_start, second.end)
    }
  }

  print(output.pending)
}

fn check_both_unchanged(reads: Input, mates: Input) {
  reads.check_unchanged()
  mates.check_unchanged()
}

pub fn write_pair(reads: Input, shard: Shard, mates: Input, mate_shard: Shard) {
  require reads.blocks is none, mates.blocks is none

  (first, second) = check_pair(reads, shard, mates, mate_shard) catch e {
    check_both_unchanged(reads, mates)  // A file that's being rewritten can look damaged.
    fail e
  }

  check_both_unchanged(reads, mates)
  first.write_with(second)
  check_both_unchanged(reads, mates)
}
