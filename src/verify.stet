// Confirms a plan by a plain read from the start, a line at a time. It has the last word on
// whatever the sweep can't confirm, and the tests compare the two. So it must not share the fast
// code: it has its own reading of lines, and its own statement of the format.
import io
import ./input { Input }
import ./names
import ./plan { Range }
import ./window { Window }

pub table Flaw   | message: LogLine {
  no_name        | "a record has to start with @"
  bad_dna        | "the DNA has something other than letters and dots"
  no_separator   | "the separator has to start with +"
  bad_quality    | "the quality scores have to be from ! to ~"
  wrong_length   | "the DNA and its quality scores differ in length"
  cut_short      | "the file ends in the middle of a record"
  not_mates      | "this name and its mate's aren't a pair"
  not_as_planned | "the plan doesn't match the records here"
}

// `line` counts from 1.
pub data Unconfirmed { file: Text, line: Size, flaw: Flaw }

pub Unconfirmed is Shown {
  fn text(self) -> LogLine { "{@file}: line {@line}: {@flaw.message}" }
}

type PlainReader { bytes: io.Reader, lines_read: Size = 0 }

fn PlainReader.new(input: Input) -> PlainReader { PlainReader { bytes: input.reader() } }

// A flaw in the last line that was read.
fn PlainReader.problem(self, flaw: Flaw) -> Unconfirmed {
  Unconfirmed { file: @bytes.name, line: @lines_read, flaw }
}

fn PlainReader.is_at_end(edit self) -> Bool { @bytes.fill(1) == 0 }

// Passes over the next byte if it's this one.
fn PlainReader.accept(edit self, byte: u8) -> Bool {
  if @is_at_end() or @bytes.buffered()[0] != byte { return false }

  @bytes.skip(1)
  true
}

// Returns how many bytes it passed over. None is kept, so a line of any length can be read.
inline fn PlainReader.skip_while(edit self, is_allowed: fn(u8) -> Bool) -> Size {
  start = @bytes.position()
  while not @is_at_end() {
    stop = @bytes.buffered().find_where(byte => not is_allowed(byte))
    @bytes.skip(stop else @bytes.buffered().size)
    if stop is not none { break }
  }

  @bytes.position() - start
}

fn PlainReader.start_line(edit self) {
  if @is_at_end() { fail @problem(:cut_short) }

  @lines_read += 1
}

fn PlainReader.read_marked_line(edit self, marker: u8, flaw: Flaw) {
  @start_line()
  if not @accept(marker) { fail @problem(flaw) }

  _ = @skip_while(byte => byte != '\n')
  _ = @accept('\n')
}

// Returns the line's size, without its LF or CR LF.
inline fn PlainReader.read_line_of(edit self, is_allowed: fn(u8) -> Bool, flaw: Flaw) -> Size {
  @start_line()
  size = @skip_while(is_allowed)
  _ = @accept('\r')
  if not @accept('\n') and not @is_at_end() { fail @problem(flaw) }

  size
}

fn PlainReader.read_name(edit self) { @read_marked_line('@', :no_name) }

fn PlainReader.read_rest_of_record(edit self) {
  letters = @read_line_of(byte => byte.is_letter() or byte == '.', :bad_dna)
  @read_marked_line('+', :no_separator)
  scores = @read_line_of(byte => byte is '!'..='~', :bad_quality)
  if scores != letters { fail @problem(:wrong_length) }
}

fn PlainReader.check_at(self, offset: Size) {
  if @bytes.position() != offset { fail @problem(:not_as_planned) }
}

// Checks that the shards hold every record, whole and once.
pub fn confirm(reads: Input, shards: [Range]) {
  var reader = PlainReader(reads)
  for shard in shards {
    reader.check_at(shard.start)
    while reader.bytes.position() < shard.end {
      _ = reader.read_name()
      reader.read_rest_of_record()
    }

    reader.check_at(shard.end)
  }

  reader.check_at(reads.size)
}

// Checks that for both files, and that each record's mate is in the same shard.
pub fn confirm_pair(reads: Input, read_shards: [Range], mates: Input, mate_shards: [Range]) {
  require read_shards.size == mate_shards.size

  var first = PlainReader(reads), second = PlainReader(mates)
  var read_names = Window(reads), mate_names = Window(mates)
  for index, shard in read_shards {
    first.check_at(shard.start)
    second.check_at(mate_shards[index].start)
    while first.bytes.position() < shard.end {
      (name, mate_name) = (first.bytes.position(), second.bytes.position())
      first.read_name()
      second.read_name()
      if not names.are_mates(edit read_names, name, edit mate_names, mate_name) {
        fail second.problem(:not_mates)
      }

      first.read_rest_of_record()
      second.read_rest_of_record()
    }

    first.check_at(shard.end)
    second.check_at(mate_shards[index].end)
  }

  first.check_at(reads.size)
  second.check_at(mates.size)
}
