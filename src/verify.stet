// Confirms a plan by a plain read from the start, a line at a time. It has the last word on
// whatever the sweep can't confirm, and the tests compare the two. So it shares only the buffer and
// the comparison of names with the fast code: it has its own reading of lines, and its own
// statement of the format. To name a flaw, it can also start where the sweep stopped.
import ./contents { Contents, Cut }
import ./fastq { are_records, is_marked_line, is_record, is_valid, next_line, record_end, text_end }
import ./input { Input }
import ./line_numbers
import ./names { Unpaired }
import ./plan { Range }
import ./window { Window, bulk_capacity }

pub type Flaw =
  | no_name
  | bad_dna
  | no_separator
  | control_byte
  | bad_quality
  | wrong_length
  | cut_short
  | unpaired(Unpaired)
  | not_as_planned

fn Flaw.message(self) -> LogLine {
  match self {
    :no_name => "a record has to start with @"
    :bad_dna => "the DNA has something other than letters and dots"
    :no_separator => "the separator has to start with +"
    :control_byte => "a name or a separator can't hold a zero, or any other byte below 32 but a tab"
    :bad_quality => "the quality scores have to be from ! to ~"
    :wrong_length => "the DNA and its quality scores differ in length"
    :cut_short => "the file ends in the middle of a record"
    :unpaired(why) => "this name and its mate's {why.verdict()}"
    :not_as_planned => "the plan doesn't match the records here"
  }
}

// `line` counts from 1.
pub data Unconfirmed { file: Text, line: Size, flaw: Flaw }

pub Unconfirmed is Shown {
  fn text(self) -> LogLine { "{@file}: line {@line}: {@flaw.message()}" }
}

type PlainReader { window: Window, position: Size, lines_read: Size = 0 }

fn PlainReader.new(input: Input, position: Size = 0) -> PlainReader {
  PlainReader { window: Window(input, bulk_capacity), position }
}

// Whether it's somewhere in a file that has these contents.
spec fn PlainReader.is_in(self, file: [u8]) -> Bool {
  @window.shows(file) and @position <= file.size
}

// A flaw in the last line that was read.
fn PlainReader.problem(self, flaw: Flaw) -> Unconfirmed {
  Unconfirmed { file: @window.input.name(), line: @lines_read, flaw }
}

fn PlainReader.is_at_end(self) -> Bool { @position == @window.input.size }

// Passes over the next byte if it's this one.
fn PlainReader.accept(edit self, byte: u8) -> Bool {
  claim every file: List<u8> {
    if succeeds and (old self).is_in(file) {
      @is_in(file)
        and result == (file.get((old self).position) == byte)
        and @position == (old self).position + Int(result)
    }
  }

  if @window.byte_at(@position) != byte { return false }

  @position += 1
  true
}

// Returns how many bytes it passed over. None is kept, so a line of any length can be read.
inline fn PlainReader.skip_while(edit self, is_allowed: fn(u8) -> Bool) -> Size {
  claim every file: List<u8> {
    if succeeds and (old self).is_in(file) {
      @is_in(file)
        and @position == (old self).position + result
        and (@position == file.size or not is_allowed(file[@position]))
        and every i in (old self).position..@position { is_allowed(file[i]) }
    }
  }

  start = @position
  while not @is_at_end() {
    invariant every file: List<u8> {
      if (old self).is_in(file) {
        @is_in(file) and every i in start..@position { is_allowed(file[i]) }
      }
    }

    bytes = @window.bytes_from(@position)
    stop = bytes.find_where(byte => not is_allowed(byte))
    @position += stop else bytes.size
    if stop is not none { break }
  }

  @position - start
}

fn PlainReader.start_line(edit self) {
  if @is_at_end() { fail @problem(:cut_short) }

  @lines_read += 1
}

// Returns the size of what's left of the line, without its LF or CR LF.
inline fn PlainReader.finish_line(edit self, is_allowed: fn(u8) -> Bool, flaw: Flaw) -> Size {
  spec start = (old self).position
  claim every file: List<u8> {
    if succeeds and (old self).is_in(file) and not is_allowed('\r') and not is_allowed('\n') {
      @is_in(file)
        and @position == next_line(file, start)
        and start + result == text_end(file, start)
        and every i in start..start + result { is_allowed(file[i]) }
    }
  }

  size = @skip_while(is_allowed)
  _ = @accept('\r')
  if not @accept('\n') and not @is_at_end() { fail @problem(flaw) }

  size
}

fn PlainReader.read_marked_line(edit self, marker: u8, flaw: Flaw) {
  require marker is '@' | '+'
  claim every file: List<u8> {
    if succeeds and (old self).is_in(file) {
      @is_in(file)
        and is_marked_line(file, (old self).position, marker)
        and @position == next_line(file, (old self).position)
    }
  }

  @start_line()
  if not @accept(marker) { fail @problem(flaw) }

  _ = @finish_line(byte => byte >= ' ' or byte == '\t', :control_byte)
}

// Returns the line's size, without its LF or CR LF.
inline fn PlainReader.read_line_of(edit self, is_allowed: fn(u8) -> Bool, flaw: Flaw) -> Size {
  spec start = (old self).position
  claim every file: List<u8> {
    if succeeds and (old self).is_in(file) and not is_allowed('\r') and not is_allowed('\n') {
      @is_in(file)
        and start < @position == next_line(file, start)
        and start + result == text_end(file, start)
        and every i in start..start + result { is_allowed(file[i]) }
    }
  }

  @start_line()
  @finish_line(is_allowed, flaw)
}

fn PlainReader.read_name(edit self) { @read_marked_line('@', :no_name) }

fn PlainReader.read_rest_of_record(edit self) {
  claim every file: List<u8> {
    if succeeds and (old self).is_in(file) {
      @is_in(file) and every name: Int {
        if is_marked_line(file, name, '@') and next_line(file, name) == (old self).position {
          is_record(file, name) and @position == record_end(file, name)
        }
      }
    }
  }

  letters = @read_line_of(byte => byte.is_letter() or byte == '.', :bad_dna)
  @read_marked_line('+', :no_separator)
  scores = @read_line_of(byte => byte is '!'..='~', :bad_quality)
  if scores != letters { fail @problem(:wrong_length) }
}

fn PlainReader.read_record(edit self) {
  claim every file: List<u8> {
    if succeeds and (old self).is_in(file) {
      @is_in(file) and are_records(file, (old self).position, @position)
    }
  }

  @read_name()
  @read_rest_of_record()
}

fn PlainReader.check_at(self, offset: Size) {
  if @position != offset { fail @problem(:not_as_planned) }
}

spec fn PlainReader.has_read_records(self, input: Input) -> Bool {
  every file: List<u8> {
    if input.holds(file) { @is_in(file) and are_records(file, 0, @position) }
  }
}

// Checks that the shards hold every record, whole and once.
pub fn confirm(reads: Input, shards: [Range]) {
  claim every file: List<u8> {
    if succeeds and reads.holds(file) { is_valid(file) }
  }

  var reader = PlainReader(reads)
  for shard in shards {
    invariant reader.has_read_records(reads)

    reader.check_at(shard.start)
    while reader.position < shard.end { reader.read_record() }

    reader.check_at(shard.end)
  }

  reader.check_at(reads.size)
}

// Reads a record and its mate. The names are compared in two other windows on the same files.
fn PlainReader.read_pair(
  edit self,
  edit mates: PlainReader,
  edit read_names: Window,
  edit mate_names: Window,
) {
  claim if succeeds {
    read_names.follows(old read_names) and mate_names.follows(old mate_names)
  }

  claim every file: List<u8> {
    every mate_file: List<u8> {
      if succeeds
          and (old self).is_in(file)
          and (old read_names).shows(file)
          and (old mates).is_in(mate_file)
          and (old mate_names).shows(mate_file) {
        @is_in(file)
          and mates.is_in(mate_file)
          and fastq.are_pairs(
            file,
            old @position,
            @position,
            mate_file,
            old mates.position,
            mates.position,
          )
      }
    }
  }

  (name, mate_name) = (@position, mates.position)
  @read_name()
  mates.read_name()
  if names.why_unpaired(edit read_names, name, edit mate_names, mate_name) is some(why) {
    fail mates.problem(:unpaired(why))
  }

  @read_rest_of_record()
  mates.read_rest_of_record()
}

spec fn have_read_pairs(
  first: PlainReader,
  reads: Input,
  second: PlainReader,
  mates: Input,
) -> Bool {
  every files: Contents {
    if files.are_in(reads, mates) and files.mates is some(mate_file) {
      first.is_in(files.reads)
        and second.is_in(mate_file)
        and fastq.are_pairs(files.reads, 0, first.position, mate_file, 0, second.position)
    }
  }
}

// Checks that for both files, and that each record's mate is in the same shard.
pub fn confirm_pair(reads: Input, read_shards: [Range], mates: Input, mate_shards: [Range]) {
  require read_shards.size == mate_shards.size
  claim every files: Contents {
    if succeeds and files.are_in(reads, mates) { files.are_valid() }
  }

  var first = PlainReader(reads), second = PlainReader(mates)
  var read_names = Window(reads), mate_names = Window(mates)
  for index, shard in read_shards {
    invariant have_read_pairs(first, reads, second, mates)
    invariant read_names.is_on(reads) and mate_names.is_on(mates)

    first.check_at(shard.start)
    second.check_at(mate_shards[index].start)
    while first.position < shard.end {
      invariant have_read_pairs(first, reads, second, mates)
      invariant read_names.is_on(reads) and mate_names.is_on(mates)

      spec name = first.position
      spec mate_name = second.position
      first.read_pair(edit second, edit read_names, edit mate_names)
      prove every files: Contents {
        if files.are_in(reads, mates) and files.mates is some(mate_file) {
          fastq.are_pairs(files.reads, name, first.position, mate_file, mate_name, second.position)
        }
      }
    }

    first.check_at(shard.end)
    second.check_at(mate_shards[index].end)
  }

  first.check_at(reads.size)
  second.check_at(mates.size)
}

// A reader that began at `start` has numbered its lines from there. This adds those before it.
fn Unconfirmed.after_lines_before(self, input: Input, start: Size) -> Unconfirmed {
  Unconfirmed { ..self, line: @line + line_numbers.lines_at(input.first_bytes(start), [start])[0] }
}

// Fails with the first flaw from the record at `start` on, if there is one.
pub fn refuse_first_flaw(input: Input, start: Size) {
  var reader = PlainReader(input, start)
  while not reader.is_at_end() {
    reader.read_record() catch Unconfirmed(problem) {
      fail problem.after_lines_before(input, start)
    }
  }
}

// Fails with that flaw only if it's a zero, or a control byte in a name or a separator.
pub fn refuse_control_byte(input: Input, start: Size) {
  var reader = PlainReader(input, start)
  while not reader.is_at_end() {
    reader.read_record() catch Unconfirmed(problem) {
      if problem.flaw is not :control_byte and not reader.accept(0) { return }
      fail problem.after_lines_before(input, start)
    }
  }
}

// Like `refuse_first_flaw`, for both files and their names. They have as many lines before `start`.
pub fn refuse_first_flaw_in_pair(reads: Input, mates: Input, start: Cut) {
  var first = PlainReader(reads, start.offset), second = PlainReader(mates, start.mate)
  var read_names = Window(reads), mate_names = Window(mates)
  while not first.is_at_end() {
    first.read_pair(edit second, edit read_names, edit mate_names) catch Unconfirmed(problem) {
      fail problem.after_lines_before(reads, start.offset)
    }
  }
}
