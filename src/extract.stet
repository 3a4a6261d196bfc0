// Writes one shard's text to standard output. It reads the shard twice, first to check it and then
// to write it, so that a bad one gets no output and a large one is never held in memory.
import io
import ./bgzf { BadBlock }
import ./block_walk { find_blocks }
import ./input { Input }
import ./plan { Range }
import ./record_reader { Doubt, RecordReader }
import ./saved_plan { Shard }
import ./window { Window, bulk_capacity }

pub table Flaw       | message: LogLine {
  planned_plain      | "it's compressed, but the plan is for a plain file"
  planned_compressed | "it isn't compressed, but the plan is for a compressed file"
  wrong_skip         | "the plan's skip doesn't fit the shard's start and its block"
  wrong_end          | "its text doesn't end where the plan does"
  not_records        | "the shard's range isn't whole, valid records"
}

// The file is damaged, or isn't the one that was planned.
pub data Mismatch { file: Text, flaw: Flaw }

pub Mismatch is Shown {
  fn text(self) -> LogLine { "{@file}: {@flaw.message}" }
}

fn mismatch(file: Input, flaw: Flaw) -> Mismatch { Mismatch { file: file.name(), flaw } }

pub data OutputLost { cause: io.Error }

// A shard's range in some text. That's all of a plain file, or just what the shard's blocks hold.
type Located { text: Input, range: Range } where range.start < range.end <= text.size

fn locate(file: Input, shard: Shard) -> Located {
  position = shard.position else {
    if file.is_compressed() { fail mismatch(file, :planned_plain) }
    if file.size != shard.text_size { fail mismatch(file, :wrong_end) }
    return Located { text: file.first_bytes(file.size), range: shard.range }
  }

  if not file.is_compressed() { fail mismatch(file, :planned_compressed) }
  if position.skip > shard.range.start { fail mismatch(file, :wrong_skip) }

  range = Range { start: position.skip, end: shard.range.end - shard.range.start + position.skip }

  // The last shard asks for one byte more, which takes the walk to the file's end if there's none.
  blocks = find_blocks(file, position.block, range.end + Int(shard.is_last()))
  if position.skip >= blocks.edges[1].text_offset { fail mismatch(file, :wrong_skip) }

  size = blocks.end().text_offset
  if size < range.end or (shard.is_last() and size > range.end) { fail mismatch(file, :wrong_end) }

  Located { text: file.text_in(blocks), range }
}

fn Located.is_whole(self, is_last: Bool) -> Bool {
  var window = Window(@text, bulk_capacity)

  // From an @ inside a name on, the rest of a record reads as a whole one.
  if @range.start > 0 and window.byte_at(@range.start - 1) != '\n' { return false }

  var reader = RecordReader(window, @range.start)
  reader.read_to(@range.end) catch Doubt(_) { return false }

  // Only the file's last line may have no ending, and other shards' blocks may end anywhere.
  reader.position == @range.end and (is_last or reader.window.byte_at(@range.end - 1) == '\n')
}

fn check(file: Input, shard: Shard) -> Located {
  located = locate(file, shard)
  if not located.is_whole(shard.is_last()) { fail mismatch(file, :not_records) }

  located
}

fn print(piece: [u8]) {
  io.with_stdout(add => add(piece)) catch cause { fail OutputLost { cause } }
}

fn Located.write(self) {
  var window = Window(@text, bulk_capacity), offset = @range.start
  while offset < @range.end {
    piece = window.bytes_from(offset).first_items(@range.end - offset)
    print(piece)
    offset += piece.size
  }
}

pub fn write_shard(file: Input, shard: Shard) {
  located = check(file, shard) catch e {
    file.check_unchanged()  // A file that's being rewritten can look damaged.
    fail e
  }

  file.check_unchanged()
  located.write() catch BadBlock(_) { fail file.changed() }  // It was good when it was checked.
  file.check_unchanged()
}
