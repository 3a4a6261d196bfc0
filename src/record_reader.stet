// Checks records one after another, from a place that's taken to start one. It's the check on the
// search for cuts, so it has its own statement of the format. It only says that something is wrong,
// and leaves the plain reader to say what.
import io
import ./input { Input }
import ./lines { copy_line }
import ./names
import ./search { Class }
import ./short_records
import ./window { Window }

pub type Doubt = bad_record | out_of_step

pub type RecordReader { pub window: Window, pub readonly position: Size, name: List<u8> }

pub fn RecordReader.new(take window: Window, position: Size) -> RecordReader {
  RecordReader { window, position, name: [] }
}

fn RecordReader.is_at_end(self) -> Bool { @position == @window.input.size }

// Passes over the next byte if it's this one.
fn RecordReader.accept(edit self, byte: u8) -> Bool {
  is_next = not @is_at_end() and @window.bytes_from(@position)[0] == byte
  @position += Int(is_next)
  is_next
}

// Passes over a line whose bytes all have to be in one class, and returns how many there are.
inline fn RecordReader.read_line_of(edit self, class: Class) -> Size {
  if @is_at_end() { fail Doubt.bad_record }

  start = @position
  @position = @window.run_end(start, class)
  size = @position - start
  _ = @accept('\r')
  if not @accept('\n') and not @is_at_end() { fail Doubt.bad_record }

  size
}

// Reads a record of any shape or length, and keeps its name.
fn RecordReader.read_record(edit self) {
  copy_line(edit @window, @position, edit @name)
  if not @accept('@') { fail Doubt.bad_record }

  _ = @read_line_of(:line)
  letters = @read_line_of(:dna)
  if not @accept('+') { fail Doubt.bad_record }

  _ = @read_line_of(:line)
  if @read_line_of(:quality) != letters { fail Doubt.bad_record }
}

// Returns what's ahead, which is enough for a short record unless the file ends first.
fn RecordReader.ahead(edit self) -> edit [u8] fails io.Error {
  @window.at_least(short_records.reach, @position)
}

// Reads records until it's at or past `limit`.
pub fn RecordReader.read_to(edit self, limit: Size) {
  while @position < limit {
    left = limit - @position
    length = short_records.skip(@ahead(), left)
    @position += length
    if length == 0 { @read_record() }
  }
}

// Does the same, and reads each record's mate too.
pub fn RecordReader.read_pairs_to(edit self, limit: Size, edit mates: RecordReader) {
  while @position < limit {
    left = limit - @position
    (length, mate_length) = short_records.skip_pairs(@ahead(), mates.ahead(), left)
    @position += length
    mates.position += mate_length
    if length == 0 {
      @read_record()
      mates.read_record()
      if not names.are_mates(@name, mates.name) { fail Doubt.out_of_step }
    }
  }
}
