// Writes one shard's text to standard output. It reads the shard twice, first to check it and then
// to write it, so that a bad one gets no output and a large one is never held in memory.
part extract_pair

import io
import ./bgzf { BadBlock }
import ./block_walk { find_blocks }
import ./fastq
import ./input { Input, check_unchanged, unless_changed, was_unchanged }
import ./names
import ./packing
import ./plan { Range }
import ./record_reader { Doubt, RecordReader }
import ./saved_plan { Shard }
import ./search
import ./stream
import ./window { Window, bulk_capacity }

pub table Flaw       | message: LogLine {
  planned_plain      | "it's compressed, but the plan is for a plain file"
  planned_compressed | "it isn't compressed, but the plan is for a compressed file"
  wrong_skip         | "the plan's skip doesn't fit the shard's start and its block"
  wrong_end          | "its text doesn't end where the plan does"
  not_records        | "the shard's range isn't whole, valid records"
}

// The file is damaged, or isn't the one that was planned.
pub data Mismatch { file: Text, flaw: Flaw }

pub Mismatch is Shown {
  fn text(self) -> LogLine { "{@file}: {@flaw.message}" }
}

fn mismatch(file: Input, flaw: Flaw) -> Mismatch { Mismatch { file: file.name(), flaw } }

pub data OutputLost { cause: io.Error }

// A shard's range in some text. That's all of a plain file, or just what the shard's blocks hold.
type OpenShard { text: Input, range: Range } where range.start < range.end <= text.size

// The claims about reading are for any text that a List could hold, which is up to 256 TB.
const most_proved_size = 1 << 48

// Whether that covers the text that the shard leads to, even if its position is wrong.
spec fn has_proved_size(shard: Shard, stored: [u8]) -> Bool {
  text = if shard.position is some(position) {
    packing.text_from(stored, position.block)
  } else {
    stored
  }

  text.size <= most_proved_size
}

// Whether the shard's position, if it has one, is right for this file.
spec fn is_planned_for(shard: Shard, stored: [u8]) -> Bool {
  packing.text_of(stored).size <= most_proved_size
    and if shard.position is some(position) {
      packing.is_position(stored, position, shard.range.start)
    }
}

spec fn OpenShard.whole_text(self, stored: [u8]) -> [u8] {
  opaque

  if @text.blocks is some(blocks) { packing.text_in(blocks.value, stored) } else { stored }
}

spec fn is_shard_of(bytes: [u8], stored: [u8], range: Range) -> Bool {
  opaque

  range.start + bytes.size == range.end
    and fastq.is_part_of(bytes, packing.text_of(stored), range.start)
}

spec fn OpenShard.is_in(self, stored: [u8]) -> Bool {
  @text.stands_for(stored, @whole_text(stored)) and @text.size <= most_proved_size
}

// Whether it reads as this range of the stored file's text.
spec fn OpenShard.is_at(self, stored: [u8], range: Range) -> Bool {
  @is_in(stored) and is_shard_of(@whole_text(stored)[@range.start..@range.end], stored, range)
}

fn open_shard(file: Input, shard: Shard) -> OpenShard {
  require file.blocks is none
  claim if succeeds { result.text.name() == file.name() }
  claim every stored: List<u8> {
    if succeeds and file.holds(stored) and is_planned_for(shard, stored) {
      result.is_at(stored, shard.range)
    }
  }

  claim every stored: List<u8> {
    if succeeds and file.holds(stored) and has_proved_size(shard, stored) { result.is_in(stored) }
  }

  position = shard.position else {
    if file.is_compressed() { fail mismatch(file, :planned_plain) }
    if file.size != shard.text_size { fail mismatch(file, :wrong_end) }
    return OpenShard { text: file.reopen(), range: shard.range }
  }

  if not file.is_compressed() { fail mismatch(file, :planned_compressed) }
  if position.skip > shard.range.start { fail mismatch(file, :wrong_skip) }

  range = Range { start: position.skip, end: shard.range.end - shard.range.start + position.skip }

  // The last shard asks for one byte more, which takes the walk to the file's end if there's none.
  blocks = find_blocks(file, position.block, range.end + Int(shard.is_last()))
  if position.skip >= blocks.edges[1].text_offset { fail mismatch(file, :wrong_skip) }

  size = blocks.end().text_offset
  if size < range.end or (shard.is_last() and size > range.end) { fail mismatch(file, :wrong_end) }

  OpenShard { text: file.text_in(blocks), range }
}

// Returns a reader at the range's start, or none if that's inside a line.
fn OpenShard.reader(self) -> RecordReader? {
  var window = Window(@text, bulk_capacity)

  // From an @ inside a name on, the rest of a record reads as a whole one.
  if @range.start > 0 and window.byte_at(@range.start - 1) != '\n' { return none }

  RecordReader(window, @range.start)
}

// Only the file's last line may have no ending, and other shards' blocks may end anywhere.
fn OpenShard.is_finished(self, edit reader: RecordReader, is_last: Bool) -> Bool {
  reader.position == @range.end and (is_last or reader.window.byte_at(@range.end - 1) == '\n')
}

fn OpenShard.is_whole(self, is_last: Bool) -> Bool {
  claim every text: List<u8> {
    if succeeds and result and @text.holds(text) {
      fastq.starts_line(text, @range.start)
        and fastq.are_records(text, @range.start, @range.end)
        and (is_last or fastq.starts_line(text, @range.end))
    }
  }

  var reader = @reader() else return false
  reader.read_to(@range.end) catch Doubt(_) { return false }
  @is_finished(edit reader, is_last)
}

fn check(file: Input, shard: Shard) -> OpenShard {
  opened = open_shard(file, shard)
  if not opened.is_whole(shard.is_last()) { fail mismatch(file, :not_records) }

  opened
}

fn print(piece: [u8]) {
  claim if succeeds { io.printed() == piece }

  io.with_stdout(add => add(piece)) catch cause { fail OutputLost { cause } }
}

fn OpenShard.write(self) {
  claim every text: List<u8> {
    if succeeds and @text.holds(text) { io.printed() == text[@range.start..@range.end] }
  }

  var window = Window(@text, bulk_capacity), offset = @range.start
  while offset < @range.end {
    invariant window.is_on(@text) and @range.start <= offset <= @range.end
    invariant every text: List<u8> {
      if @text.holds(text) { io.printed() == text[@range.start..offset] }
    }

    piece = window.bytes_from(offset).first_items(@range.end - offset)
    prove every text: List<u8> {
      if @text.holds(text) { piece == text[offset..offset + piece.size] }
    }

    print(piece)
    offset += piece.size
  }
}

fn write_checked(file: Input, opened: OpenShard, range: ProofOnly<Range>) {
  require file.blocks is none, opened.text.name() == file.name()
  claim every stored: List<u8> {
    if succeeds and file.holds(stored) and opened.is_at(stored, range) {
      io.printed() is some(output) and is_shard_of(output, stored, range)
    }
  }

  opened.write() catch BadBlock(_) { fail file.changed() }  // It was good when it was checked.
  file.check_unchanged()
  prove every stored: List<u8> {
    if file.holds(stored) and opened.is_at(stored, range) {
      opened.text.holds(opened.whole_text(stored))
    }
  }
}

pub fn write_shard(file: Input, shard: Shard) {
  require file.blocks is none

  // It writes exactly the shard's range of the file's text.
  claim every stored: List<u8> {
    if succeeds and file.holds(stored) and is_planned_for(shard, stored) {
      io.printed() is some(output) and is_shard_of(output, stored, shard.range)
    }
  }

  // Nothing is written until all of it has been checked.
  claim before print(_) {
    OpenShard.is_whole returned true and Input.check_unchanged returned _
  }

  claim if fails Mismatch(_) or fails BadBlock(_) { print never called }

  opened = unless_changed(file, none, () => check(file, shard))
  write_checked(file, opened, proof_only(shard.range))
}
