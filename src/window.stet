// A buffer that slides over a file, forward or backward, so that a line of any length takes the
// same memory. It reads little after a jump, and more each time that it has to go on.
import io
import ./bgzf { BadBlock }
import ./input { Input }
import ./search { Class }
import ./source { Source }

pub type Capacity = Size where it >= 1

// A search for one cut shouldn't read far past the lines that it needs.
const search_capacity = 24 * 1024

// This suits a read of every byte. It stays in a core's cache between being read and being checked.
pub const bulk_capacity = 128 * 1024

// This is enough for the lines around a cut in a file of short reads.
const first_read_size = 2048
const growth = 4

// `buffer[..size]` has the file's bytes from `start` on.
pub type Window {
  pub readonly input: read Input,
  source: Source,
  capacity: Capacity,
  start: Size,
  size: Size,
  buffer: List<u8>,
} where size <= buffer.size
  claim @source.input.is_like(@input)
  claim @start + @size <= @input.size

// Whether the input has these contents, and had them when the buffer was filled.
pub spec fn Window.shows(self, file: [u8]) -> Bool {
  @input.holds(file)
    and @source.agrees_with(file)
    and @buffer[..@size] == file[@start..@start + @size]
}

pub spec fn Window.is_on(self, input: Input) -> Bool {
  @input.is_like(input) and every file: List<u8> {
    if input.holds(file) { @shows(file) }
  }
}

// Whether it still shows what it did, when it was as in `earlier`.
pub spec fn Window.follows(self, earlier: Window) -> Bool {
  @input.is_like(earlier.input) and every file: List<u8> {
    if earlier.shows(file) { @shows(file) }
  }
}

pub fn Window.new(input: Input, capacity: Capacity = search_capacity) -> Window {
  claim result.is_on(input)

  Window { input, source: Source(input), capacity, start: 0, size: 0, buffer: [] }
}

fn Window.has(self, offset: Size) -> Bool { @start <= offset < @start + @size }

// Whether it has all of the file's bytes from `start` up to `end`.
fn Window.covers(self, start: Size, end: Size) -> Bool {
  @start <= start and min(end, @input.size) <= @start + @size
}

fn Window.next_read_size(self) -> Size { min(max(@size * growth, first_read_size), @capacity) }

// Reads `size` bytes, or as many as the file has left.
fn Window.load(edit self, start: Size, size: Size) {
  require start <= @input.size
  claim if succeeds { @start == start and @size == min(size, @input.size - start) }
  claim every file: List<u8> {
    if succeeds and (old self).shows(file) { @shows(file) }
  }

  length = min(size, @input.size - start)
  @size = 0
  @buffer.grow_to(length, 0)
  @source.read_into(start, edit @buffer[..length])
  (@start, @size) = (start, length)
}

// Gets ready to read on both sides of an offset from `start` to `start + spread`.
pub fn Window.center_on(edit self, start: Size, spread: Size = 0) {
  require start <= @input.size
  claim every file: List<u8> {
    if succeeds and (old self).shows(file) { @shows(file) }
  }

  margin = min(first_read_size, @capacity) / 2
  first = max(start - margin, 0)
  if @covers(first, start + margin) { return }

  @load(first, if @has(first) { @next_read_size() } else { min(spread + 2 * margin, @capacity) })
}

// Returns one or more bytes, of which the first is at `offset`.
pub inline fn Window.bytes_from(edit self, offset: Size) -> edit [u8] fails io.Error | BadBlock {
  require offset < @input.size

  if not @has(offset) { @load(offset, @next_read_size()) }
  @buffer[offset - @start..@size]
}

// Returns none past the end of the file.
pub inline fn Window.byte_at(edit self, offset: Size) -> u8? {
  claim if succeeds { @follows(old self) }
  claim every file: List<u8> {
    if succeeds and (old self).shows(file) { result == file.get(offset) }
  }

  if offset < @input.size { @bytes_from(offset)[0] } else { none }
}

// Returns `count` or more bytes from `offset` on, if the file and the capacity allow.
pub fn Window.at_least(edit self, count: Size, offset: Size) -> edit [u8]
    fails io.Error | BadBlock {
  require offset <= @input.size

  if not @covers(offset, offset + count) { @load(offset, @next_read_size()) }
  @buffer[offset - @start..@size]
}

// Returns one or more bytes, of which the last is just before `offset`.
pub inline fn Window.bytes_before(edit self, offset: Size) -> edit [u8] fails io.Error | BadBlock {
  require 0 < offset <= @input.size

  if not @has(offset - 1) {
    size = min(@next_read_size(), offset)
    @load(offset - size, size)
  }

  @buffer[..offset - @start]
}

// Returns where the run of this class that starts at `start` ends.
pub inline fn Window.run_end(edit self, start: Size, class: Class) -> Size {
  require start <= @input.size
  claim if succeeds { start <= result <= @input.size }
  claim every file: List<u8> {
    if succeeds and (old self).shows(file) {
      @shows(file)
        and (every i in start..result { class.has(file[i]) })
        and (result == file.size or not class.has(file[result]))
    }
  }

  var end = start
  while end < @input.size {
    invariant every file: List<u8> {
      if (old self).shows(file) {
        @shows(file) and every i in start..end { class.has(file[i]) }
      }
    }

    bytes = @bytes_from(end)
    length = class.run(bytes)
    end += length
    if length < bytes.size { break }
  }

  end
}

// Returns where the run of this class that ends at `end` starts.
pub inline fn Window.run_start(edit self, end: Size, class: Class) -> Size {
  require end <= @input.size
  claim if succeeds { result <= end }
  claim every file: List<u8> {
    if succeeds and (old self).shows(file) {
      @shows(file)
        and (every i in result..end { class.has(file[i]) })
        and (result == 0 or not class.has(file[result - 1]))
    }
  }

  var start = end
  while start > 0 {
    invariant every file: List<u8> {
      if (old self).shows(file) {
        @shows(file) and every i in start..end { class.has(file[i]) }
      }
    }

    bytes = @bytes_before(start)
    length = class.final_run(bytes)
    start -= length
    if length < bytes.size { break }
  }

  start
}
