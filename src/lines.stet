// Reads lines from anywhere in a file, forward or backward. It holds one page at a time, so a line
// of any length takes the same memory.
import ./input { Input }
import ./search

// The narrowest class that has all of a line's bytes. DNA letters are also valid quality scores.
pub type Letters = dna | quality | other

pub data Line {
  start: Size,
  size: Size,  // This leaves out the LF or CR LF.
  next: Size,  // where the next line starts, or the file ends
  first: u8?,
  letters: Letters,
} where letters is not :dna or (first != '@' and first != '+')

pub type PageSize = Size where it >= 1

// This is enough for the lines around a cut in a file of short reads.
const default_page_size = 16 * 1024

pub type Scanner {
  pub readonly input: read Input,
  page_size: PageSize,
  page_start: Size,
  page: List<u8>,
}

pub fn Scanner.new(input: Input, page_size: PageSize = default_page_size) -> Scanner {
  Scanner { input, page_size, page_start: 0, page: [] }
}

// Loads the page that has the byte at `offset`, and returns that byte's position in it.
fn Scanner.load(edit self, offset: Size) -> Size {
  require offset < @input.size

  if not (@page_start <= offset < @page_start + @page.size) {
    start = offset - offset % @page_size
    @page = @input.read(start, min(start + @page_size, @input.size))
    @page_start = start
  }

  offset - @page_start
}

fn Scanner.byte_at(edit self, offset: Size) -> u8 {
  at = @load(offset)
  @page[at]
}

// Returns where a run that starts at `start` ends. `run` measures the part of it that's in one
// page.
fn Scanner.run_end(edit self, start: Size, run: fn([u8]) -> Size) -> Size {
  var end = start
  while end < @input.size {
    at = @load(end)
    length = run(@page[at..])
    end += length
    if at + length < @page.size { break }
  }

  end
}

pub fn Scanner.line_at(edit self, start: Size) -> Line {
  require start < @input.size
  claim if succeeds { result.start == start }

  first = @byte_at(start)

  // Each class contains the one before, so the three searches together pass over the line once.
  dna_end = @run_end(start, search.dna_run)
  quality_end = @run_end(dna_end, search.quality_run)
  line_end = @run_end(quality_end, search.line_run)
  end = if line_end > start and @byte_at(line_end - 1) == '\r' { line_end - 1 } else { line_end }

  Line {
    start,
    size: end - start,
    next: min(line_end + 1, @input.size),
    first: if end > start { first } else { none },
    letters: if dna_end == end { :dna } else if quality_end == end { :quality } else { :other },
  }
}

// Returns the start of the last line that starts before `offset`.
pub fn Scanner.line_start_before(edit self, offset: Size) -> Size {
  require 0 < offset <= @input.size

  var end: Size = offset - 1
  while end > 0 {
    last = @load(end - 1)
    if search.last_line_end(@page[..last + 1]) is some(at) { return @page_start + at + 1 }
    end = @page_start
  }

  0
}
