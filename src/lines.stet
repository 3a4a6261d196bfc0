// Reads lines from anywhere in a file, forward or backward.
import ./search
import ./window { Window }

// The narrowest class that has all of a line's bytes. DNA letters are also valid quality scores.
pub type Letters = dna | quality | other

pub data Line {
  start: Size,
  size: Size,  // This leaves out the LF or CR LF.
  next: Size,  // where the next line starts, or the file ends
  first: u8?,
  letters: Letters,
} where letters is not :dna or (first != '@' and first != '+')

pub fn line_at(edit window: Window, start: Size) -> Line {
  require start < window.input.size
  claim if succeeds { result.start == start }

  first = window.bytes_from(start)[0]

  // Each class contains the one before, so the three searches together pass over the line once.
  dna_end = window.run_end(start, search.dna_run)
  quality_end = window.run_end(dna_end, search.quality_run)
  line_end = window.run_end(quality_end, search.line_run)
  end = line_end - Int(line_end > start and window.bytes_before(line_end).last() == '\r')

  Line {
    start,
    size: end - start,
    next: min(line_end + 1, window.input.size),
    first: if end > start { first } else { none },
    letters: if dna_end == end { :dna } else if quality_end == end { :quality } else { :other },
  }
}

// Returns the line before the one that starts at `next`. This too passes over it once, backward.
pub fn line_before(edit window: Window, next: Size) -> Line {
  require 0 < next <= window.input.size
  claim if succeeds { result.start < next }

  line_end = next - 1
  end = line_end - Int(line_end > 0 and window.bytes_before(line_end).last() == '\r')
  dna_start = window.run_start(end, search.final_dna_run)
  quality_start = window.run_start(dna_start, search.final_quality_run)
  start = window.run_start(quality_start, search.final_line_run)

  Line {
    start,
    size: end - start,
    next,
    first: if end > start { window.bytes_from(start)[0] } else { none },
    letters: if dna_start == start {
      :dna
    } else if quality_start == start {
      :quality
    } else {
      :other
    },
  }
}

// Returns the start of the last line that starts before `offset`.
pub fn line_start_before(edit window: Window, offset: Size) -> Size {
  require 0 < offset <= window.input.size

  window.run_start(offset - 1, search.final_line_run)
}

// Replaces `text` with the line that starts at `start`, without its LF or CR LF.
pub fn copy_line(edit window: Window, start: Size, edit text: List<u8>) {
  text.clear()
  _ = window.run_end(start, bytes => {
    length = search.line_run(bytes)
    text.extend(bytes[..length])
    length
  })

  if text.ends_with("\r") { text.truncate(text.size - 1) }
}
