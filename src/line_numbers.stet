// Converts between byte offsets and line numbers, which count from 0. Either way takes one read of
// the whole file, on all cores, and keeps nothing but the answers.
import cores
import ./fastq { follows_lines, line_ends_before, line_number, starts_line }
import ./input { Input }
import ./search
import ./window { Window, bulk_capacity }

pub type Stride = Size where it >= 1

// A line is located to within a block, which is then read again to find it.
const default_block_size = 8192

// A core takes this many bytes at a time.
const default_section_size = 16 * 1024 * 1024

// A line that starts after the first `line_ends` line ends from `block_start` on.
pub data Location { block_start: Size, line_ends: Size }

pub spec fn Location.is_of(self, file: [u8], line: Int) -> Bool {
  if @line_ends == 0 { return follows_lines(file, @block_start, line) }
  line_ends_before(file, @block_start) + @line_ends == line
}

pub data LineLocations { locations: List<Location>, line_count: Size }

// The line ends from `start` up to each of some offsets, and in `total` up to `end`.
type Tally { start: Size, offsets: List<Size>, counts: List<Size>, end: Size, total: Size }
  claim @counts.size == @offsets.size

spec fn Tally.is_of(self, file: [u8]) -> Bool {
  opaque

  before = line_ends_before(file, @start)
  before + @total == line_ends_before(file, @end)
    and every i, offset in @offsets { before + @counts[i] == line_ends_before(file, offset) }
}

fn count_between(edit window: Window, start: Size, end: Size) -> Size {
  require start <= end <= window.input.size
  claim if succeeds { window.follows(old window) }
  claim every file: List<u8> {
    if succeeds and (old window).shows(file) {
      line_ends_before(file, start) + result == line_ends_before(file, end)
    }
  }

  var at = start, count: Size = 0
  while at < end {
    invariant at <= end and window.follows(old window)
    invariant every file: List<u8> {
      if (old window).shows(file) {
        line_ends_before(file, start) + count == line_ends_before(file, at)
      }
    }

    bytes = window.bytes_from(at).first_items(end - at)
    count += search.count_line_ends(bytes)
    prove every file: List<u8> {
      if (old window).shows(file) {
        line_ends_before(file, start) + count == line_ends_before(file, at + bytes.size)
      }
    } by {
      fastq.line_ends_in_part(bytes, file, at)
    }

    at += bytes.size
  }

  count
}

fn tally(input: Input, start: Size, take offsets: List<Size>, end: Size) -> Tally {
  claim if succeeds {
    result.start == start and result.offsets == offsets and result.end == end
  }

  claim every file: List<u8> {
    if succeeds and input.holds(file) { result.is_of(file) }
  }

  var window = Window(input, bulk_capacity), counts = List<Size>(), at = start, total: Size = 0
  for done, offset in offsets {
    invariant window.is_on(input) and counts.size == done
    invariant every file: List<u8> {
      if input.holds(file) {
        Tally { start, offsets: offsets[..done], counts, end: at, total }.is_of(file)
      }
    }

    total += count_between(edit window, at, offset)
    at = offset
    counts.push(total)
  }

  Tally { start, offsets, counts, end, total: total + count_between(edit window, at, end) }
}

fn steps(start: Size, end: Size, step: Size) -> List<Size> {
  List.filled_by((end - start).ceil_div(step), k => start + k * step)
}

fn has_open_line(input: Input) -> Bool {
  claim every file: List<u8> {
    if succeeds and input.holds(file) { result == not starts_line(file, file.size) }
  }

  var window = Window(input)
  input.size > 0 and window.byte_at(input.size - 1) != '\n'
}

fn count_below(offsets: [Size], limit: Size) -> Size {
  claim result <= offsets.size
  claim if offsets.is_sorted() {
    every i, offset in offsets { (i < result) == (offset < limit) }
  }

  offsets.partition_point(offset => offset < limit)
}

// Returns the number of the line that starts at each offset, or the line count at the file's end.
pub fn lines_at(
  input: Input,
  offsets: [Size],
  section_size: Stride = default_section_size,
) -> List<Size> {
  require offsets.is_sorted()
  claim if succeeds { result.size == offsets.size }
  claim every file: List<u8> {
    if succeeds and input.holds(file) {
      every i, offset in offsets {
        if starts_line(file, offset) or offset == file.size {
          result.get(i) == line_number(file, offset)
        }
      }
    }
  }

  sections = cores.fold(
    steps(0, input.size, section_size),
    :in_order,
    List<Tally>(),
    start => {
      end = min(start + section_size, input.size)
      tally(input, start, offsets[count_below(offsets, start)..count_below(offsets, end)], end)
    },
    (edit all, take section) => all.push(section),
  )

  prove sections.size == input.size.ceil_div(section_size)
  prove every k, section in sections {
    section.start == k * section_size
      and section.end == min(section.start + section_size, input.size)
      and section.offsets
        == offsets[count_below(offsets, section.start)..count_below(offsets, section.end)]
  }

  prove every file: List<u8> {
    if input.holds(file) {
      every section in sections { section.is_of(file) }
    }
  }

  var lines = List<Size>(), line_ends: Size = 0
  spec var reached: Size = 0
  for k, section in sections {
    invariant reached == min(k * section_size, input.size)
      and lines.size == count_below(offsets, reached)
    invariant every file: List<u8> {
      if input.holds(file) {
        line_ends == line_ends_before(file, reached)
          and every i, line in lines { line == line_ends_before(file, offsets[i]) }
      }
    }

    prove section.start == reached
    lines.append(section.counts.map(count => Size(line_ends + count)))
    line_ends += section.total
    spec reached = section.end
  }

  prove reached == input.size
  lines.grow_to(offsets.size, line_ends + Int(has_open_line(input)))
  lines
}

// What the sections up to `end` have found. Only proofs keep their tallies, which would fill the
// memory.
type Locator {
  lines: List<Size>,
  found: List<Location> = [],
  end: Size = 0,
  line_ends: Size = 0,
  sections: ProofOnly<List<Tally>> = proof_only([]),
}
  claim @lines.is_sorted() and @found.size <= @lines.size
  claim if @end == 0 {
    @line_ends == 0
  } else {
    every i in @found.size..@lines.size { @lines[i] > @line_ends }
  }
  claim every file: List<u8> {
    if (every section in @sections { section.is_of(file) }) {
      @line_ends == line_ends_before(file, @end)
        and every i, location in @found { location.is_of(file, @lines[i]) }
    }
  }

// Locates the line that follows the section's first `line_ends` line ends.
fn Tally.locate(self, line_ends: Size) -> Location {
  require @offsets.first() == @start, line_ends > 0 or @start == 0
  claim every file: List<u8> {
    if @is_of(file) {
      result.is_of(file, line_ends_before(file, @start) + line_ends)
    }
  }

  // This block has the end of the line before.
  block = @counts[1..].partition_point(count => count < line_ends)
  Location { block_start: @offsets[block], line_ends: line_ends - @counts[block] }
}

fn Locator.add(edit self, section: Tally) {
  require section.start == @end, section.start < section.end
  claim @sections == old @sections + [section] and @lines == old @lines and @end == section.end

  while @lines.get(@found.size) is some(line) and line <= @line_ends + section.total {
    @found.push(section.locate(line - @line_ends))
  }

  (@end, @line_ends) = (section.end, @line_ends + section.total)
  @sections = proof_only(@sections + [section])
}

// Locates each of these lines. One that the file doesn't have is put at its end.
pub fn locate(
  input: Input,
  lines: [Size],
  section_size: Stride = default_section_size,
  block_size: Stride = default_block_size,
) -> LineLocations {
  require lines.is_sorted()
  claim if succeeds { result.locations.size == lines.size }
  claim every file: List<u8> {
    if succeeds and input.holds(file) {
      result.line_count == line_number(file, file.size) and every i, line in lines {
        line > result.line_count or result.locations[i].is_of(file, line)
      }
    }
  }

  locator = cores.fold(
    steps(0, input.size, section_size),
    :in_order,
    Locator { lines },
    start => {
      end = min(start + section_size, input.size)
      tally(input, start, steps(start, end, block_size), end)
    },
    (edit so_far, take section) => so_far.add(section),
  )

  prove every file: List<u8> {
    if input.holds(file) {
      every section in locator.sections { section.is_of(file) }
    }
  }

  prove locator.end == input.size

  line_count = locator.line_ends + Int(has_open_line(input))
  var locations = locator.found
  locations.grow_to(lines.size, Location { block_start: input.size, line_ends: 0 })
  LineLocations { locations, line_count }
}

// Returns the offset at which the line starts, and leaves the window around it.
pub fn Location.offset(self, edit window: Window) -> Size {
  claim if succeeds { window.follows(old window) }
  claim every file: List<u8> {
    every line: Int {
      if succeeds and (old window).shows(file) and @is_of(file, line) {
        follows_lines(file, result, line)
      }
    }
  }

  window.center_on(@block_start, default_block_size)
  var at = @block_start, left = @line_ends
  while left > 0 {
    invariant left <= @line_ends and (left > 0 or @line_ends == 0 and at == @block_start)
    invariant every file: List<u8> {
      if (old window).shows(file) {
        window.shows(file)
          and line_ends_before(file, at) + left == line_ends_before(file, @block_start) + @line_ends
      }
    }

    if at == window.input.size { fail window.input.changed() }

    bytes = window.bytes_from(at)
    if search.skip_lines(bytes, left) is some(length) {
      prove every file: List<u8> {
        if (old window).shows(file) {
          follows_lines(file, at + length, line_ends_before(file, at) + left)
        }
      } by {
        fastq.line_ends_in_part(bytes[..length], file, at)
      }

      prove every file: List<u8> {
        every line: Int {
          if (old window).shows(file) and @is_of(file, line) {
            line == line_ends_before(file, at) + left
          }
        }
      }

      return at + length
    }

    prove every file: List<u8> {
      if (old window).shows(file) {
        line_ends_before(file, at + bytes.size)
          == line_ends_before(file, at) + bytes.count(b => b == '\n')
      }
    } by {
      fastq.line_ends_in_part(bytes, file, at)
    }

    left -= search.count_line_ends(bytes)
    at += bytes.size
  }

  at
}
