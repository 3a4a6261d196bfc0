// Confirms a plan by a plain read from the start, a line at a time. It has the last word on
// whatever the sweep can't confirm, and the tests compare the two. So it must not share the fast
// code: it has its own reading of lines, and its own statement of the format.
import io
import ./input { Input }
import ./names
import ./plan { Range }

pub table Flaw   | message: LogLine {
  no_name        | "a record has to start with @"
  bad_dna        | "the DNA has something other than letters and dots"
  no_separator   | "the separator has to start with +"
  bad_quality    | "the quality scores have to be from ! to ~"
  wrong_length   | "the DNA and its quality scores differ in length"
  cut_short      | "the file ends in the middle of a record"
  not_mates      | "this name and its mate's aren't a pair"
  not_as_planned | "the plan doesn't match the records here"
}

// `line` counts from 1.
pub data Unconfirmed { file: Text, line: Size, flaw: Flaw }

pub Unconfirmed is Shown {
  fn text(self) -> LogLine { "{@file}: line {@line}: {@flaw.message}" }
}

type PlainReader { bytes: io.Reader, lines_read: Size = 0 }

fn PlainReader.new(input: Input) -> PlainReader { PlainReader { bytes: input.reader() } }

// A flaw in the last line that was read.
fn PlainReader.problem(self, flaw: Flaw) -> Unconfirmed {
  Unconfirmed { file: @bytes.name, line: @lines_read, flaw }
}

fn PlainReader.read_line(edit self) -> List<u8> {
  var line = @bytes.read_until('\n') else fail @problem(:cut_short)
  @lines_read += 1
  if line.ends_with("\r") { line.truncate(line.size - 1) }
  line
}

fn PlainReader.read_name(edit self) -> List<u8> {
  name = @read_line()
  if not name.starts_with("@") { fail @problem(:no_name) }

  name
}

fn PlainReader.read_rest_of_record(edit self) {
  dna = @read_line()
  if not dna.all(byte => byte.is_letter() or byte == '.') { fail @problem(:bad_dna) }
  if not @read_line().starts_with("+") { fail @problem(:no_separator) }

  quality = @read_line()
  if not quality.all(byte => byte is '!'..='~') { fail @problem(:bad_quality) }
  if quality.size != dna.size { fail @problem(:wrong_length) }
}

fn PlainReader.check_at(self, offset: Size) {
  if @bytes.position() != offset { fail @problem(:not_as_planned) }
}

// Checks that the shards hold every record, whole and once.
pub fn confirm(reads: Input, shards: [Range]) {
  var reader = PlainReader(reads)
  for shard in shards {
    reader.check_at(shard.start)
    while reader.bytes.position() < shard.end {
      _ = reader.read_name()
      reader.read_rest_of_record()
    }

    reader.check_at(shard.end)
  }

  reader.check_at(reads.size)
}

// Checks that for both files, and that each record's mate is in the same shard.
pub fn confirm_pair(reads: Input, read_shards: [Range], mates: Input, mate_shards: [Range]) {
  require read_shards.size == mate_shards.size

  var first = PlainReader(reads), second = PlainReader(mates)
  for index, shard in read_shards {
    first.check_at(shard.start)
    second.check_at(mate_shards[index].start)
    while first.bytes.position() < shard.end {
      if not names.are_mates(first.read_name(), second.read_name()) {
        fail second.problem(:not_mates)
      }

      first.read_rest_of_record()
      second.read_rest_of_record()
    }

    first.check_at(shard.end)
    second.check_at(mate_shards[index].end)
  }

  first.check_at(reads.size)
  second.check_at(mates.size)
}
