// Checks records one after another, from a place that's taken to start one. It's the check on the
// search for cuts, so it has its own statement of the format. It only says that something is wrong,
// and leaves the plain reader to say what.
import io
import ./bgzf { BadBlock }
import ./fastq { are_pairs, are_records, next_line }
import ./names { Unpaired }
import ./search { Class }
import ./short_records
import ./window { Window }

pub type Doubt =
  | bad_record
  | unpaired(Unpaired)  // Two records are valid, but their names aren't a pair.
  | misplaced_cut       // A cut isn't where reading the records puts it.

pub type RecordReader { pub window: Window, pub readonly position: Size }

pub fn RecordReader.new(take window: Window, position: Size) -> RecordReader {
  RecordReader { window, position }
}

fn RecordReader.is_at_end(self) -> Bool { @position == @window.input.size }

// Passes over the next byte if it's this one.
fn RecordReader.accept(edit self, byte: u8) -> Bool {
  claim if succeeds { @position == old @position + Int(result) }
  claim every file: List<u8> {
    if succeeds and (old @window).shows(file) {
      @window.shows(file) and result == (file.get(old @position) == byte)
    }
  }

  is_next = @window.byte_at(@position) == byte
  @position += Int(is_next)
  is_next
}

// Passes over a line whose bytes all have to be in one class, and returns how many there are.
inline fn RecordReader.read_line_of(edit self, class: Class) -> Size {
  require class is not :line
  claim every file: List<u8> {
    if succeeds and (old @window).shows(file) {
      @window.shows(file)
        and old @position < @position == next_line(file, old @position)
        and old @position + result == fastq.text_end(file, old @position)
        and old @position + result <= file.size
        and every i in old @position..old @position + result { class.has(file[i]) }
    }
  }

  if @is_at_end() { fail Doubt.bad_record }

  start = @position
  @position = @window.run_end(start, class)
  size = @position - start
  _ = @accept('\r')
  if not @accept('\n') and not @is_at_end() { fail Doubt.bad_record }

  size
}

// Passes over a line of text that has to begin with `marker`.
inline fn RecordReader.read_marked_line(edit self, marker: u8) {
  require marker is '@' | '+'
  claim every file: List<u8> {
    if succeeds and (old @window).shows(file) {
      @window.shows(file)
        and fastq.is_marked_line(file, old @position, marker)
        and @position == next_line(file, old @position)
    }
  }

  if not @accept(marker) { fail Doubt.bad_record }
  _ = @read_line_of(:text)
}

// Reads a record of any shape or length.
fn RecordReader.read_record(edit self) {
  claim every file: List<u8> {
    if succeeds and (old @window).shows(file) {
      @window.shows(file)
        and fastq.is_record(file, old @position)
        and @position == fastq.record_end(file, old @position)
    }
  }

  @read_marked_line('@')
  letters = @read_line_of(:dna)
  @read_marked_line('+')
  if @read_line_of(:quality) != letters { fail Doubt.bad_record }
}

// Returns what's ahead, which is enough for a short record unless the file ends first.
fn RecordReader.ahead(edit self) -> edit [u8] fails io.Error | BadBlock {
  @window.at_least(short_records.reach, @position)
}

// Reads the short records that are ahead, until it's at or past `limit`, or else one other record.
inline fn RecordReader.read_some(edit self, limit: Size) {
  claim every file: List<u8> {
    if succeeds and (old @window).shows(file) {
      @window.shows(file) and are_records(file, old @position, @position)
    }
  }

  start = @position
  bytes = @ahead()
  length = short_records.skip(bytes, limit - start)
  prove every file: List<u8> {
    if (old @window).shows(file) { are_records(file, start, start + length) }
  } by {
    fastq.records_in_part(bytes, file, start, 0, length)
  }

  @position += length
  if length == 0 { @read_record() }
}

// Reads records until it's at or past `limit`.
pub fn RecordReader.read_to(edit self, limit: Size) {
  require @position <= @window.input.size
  claim if succeeds { @position >= limit }
  claim every file: List<u8> {
    if succeeds and (old @window).shows(file) {
      @window.shows(file) and are_records(file, old @position, @position)
    }
  }

  while @position < limit { @read_some(limit) }
}

// Whether two readers have passed over nothing but pairs, since they were `was` and `mates_were`.
spec fn have_read_pairs(
  was: RecordReader,
  reads: RecordReader,
  mates_were: RecordReader,
  mates: RecordReader,
) -> Bool {
  reads.window.follows(was.window)
    and mates.window.follows(mates_were.window)
    and every file: List<u8> {
      every mate_file: List<u8> {
        if was.window.shows(file) and mates_were.window.shows(mate_file) {
          reads.window.shows(file)
            and mates.window.shows(mate_file)
            and are_pairs(
              file, was.position, reads.position, mate_file, mates_were.position, mates.position,
            )
        }
      }
    }
}

// Like `read_some`, and reads each record's mate too.
pub inline fn RecordReader.read_some_pairs(edit self, limit: Size, edit mates: RecordReader) {
  claim if succeeds { have_read_pairs(old self, self, old mates, mates) }

  (start, mate_start) = (@position, mates.position)
  first = @ahead()
  second = mates.ahead()
  (length, mate_length) = short_records.skip_pairs(first, second, limit - start)
  prove every file: List<u8> {
    every mate_file: List<u8> {
      if (old @window).shows(file) and (old mates.window).shows(mate_file) {
        are_pairs(file, start, start + length, mate_file, mate_start, mate_start + mate_length)
      }
    }
  } by {
    fastq.pairs_in_parts(
      first,
      file,
      start,
      0,
      length,
      second,
      mate_file,
      mate_start,
      0,
      mate_length,
    )
  }

  @position += length
  mates.position += mate_length
  if length == 0 {
    // The names are compared while the windows are on them. Finding out why they aren't a pair
    // reads further, and could meet a bad block, so that waits until both records have passed.
    are_mates = names.are_mates(edit @window, start, edit mates.window, mate_start)
    @read_record()
    mates.read_record()
    if not are_mates {
      fail Doubt.unpaired(Unpaired.of(edit @window, start, edit mates.window, mate_start))
    }
  }
}

// Like `read_to`, and reads each record's mate too.
pub fn RecordReader.read_pairs_to(edit self, limit: Size, edit mates: RecordReader) {
  require @position <= @window.input.size, mates.position <= mates.window.input.size
  claim if succeeds {
    @position >= limit and have_read_pairs(old self, self, old mates, mates)
  }

  while @position < limit { @read_some_pairs(limit, edit mates) }
}
