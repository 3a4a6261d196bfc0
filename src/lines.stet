// Reads lines from anywhere in a file, forward or backward.
must only panic explicitly

import ./fastq { is_dna, is_score, is_text, next_line, starts_line, text_end }
import ./input { Input }
import ./window { Window }

// The narrowest class that has all of a line's bytes. DNA letters are also valid quality scores,
// and those are text, as a name has to be.
pub type Letters = dna | quality | text | other

pub data Line {
  start: Size,
  size: Size,  // This leaves out the LF or CR LF.
  next: Size,  // where the next line starts, or the file ends
  first: u8?,
  letters: Letters,
} where letters is not :dna or (first != '@' and first != '+')

// Whether this describes one of the file's lines.
pub spec fn Line.is_in(self, file: [u8]) -> Bool {
  opaque

  claim if result {
    starts_line(file, @start) and @start < @next == next_line(file, @start)
  }

  end = text_end(file, @start)
  @start < file.size
    and starts_line(file, @start)
    and @start + @size == end
    and @next == next_line(file, @start)
    and @first == (if @size > 0 { file[@start] } else { none })
    and (@letters is :dna) == (every i in @start..end { is_dna(file[i]) })
    and (@letters is :dna | :quality) == (every i in @start..end { is_score(file[i]) })
    and (@letters is not :other) == every i in @start..end { is_text(file[i]) }
}

// Classifies a line by whether a run of each class covers it. `first` may come from another read of
// the same byte, and can only disagree if the file was rewritten.
inline fn letters_of(
  input: Input,
  first: u8?,
  is_all_dna: Bool,
  is_all_scores: Bool,
  is_all_text: Bool,
) -> Letters {
  if is_all_dna and first is some('@' | '+') { fail input.changed() }

  if is_all_dna {
    :dna
  } else if is_all_scores {
    :quality
  } else if is_all_text {
    :text
  } else {
    :other
  }
}

pub fn line_at(edit window: Window, start: Size) -> Line {
  require start < window.input.size
  claim if succeeds { result.start == start and result.next <= window.input.size }
  claim every file: List<u8> {
    if succeeds and (old window).shows(file) {
      window.shows(file) and if starts_line(file, start) { result.is_in(file) }
    }
  }

  first_byte = window.bytes_from(start)[0]

  // Each class contains the one before, so the four searches together pass over the line once.
  dna_end = window.run_end(start, :dna)
  quality_end = window.run_end(dna_end, :quality)
  name_end = window.run_end(quality_end, :text)
  line_end = window.run_end(name_end, :line)
  end = line_end - Int(line_end > start and window.bytes_before(line_end).last() == '\r')
  first = if end > start { first_byte } else { none }

  Line {
    start,
    size: end - start,
    next: min(line_end + 1, window.input.size),
    first,
    letters: letters_of(window.input, first, dna_end == end, quality_end == end, name_end == end),
  }
}

// Returns the line before the one that starts at `next`. This too passes over it once, backward.
pub fn line_before(edit window: Window, next: Size) -> Line {
  require 0 < next <= window.input.size
  claim if succeeds { result.start < result.next == next }
  claim every file: List<u8> {
    if succeeds and (old window).shows(file) {
      window.shows(file) and if starts_line(file, next) { result.is_in(file) }
    }
  }

  line_end = next - 1
  end = line_end - Int(line_end > 0 and window.bytes_before(line_end).last() == '\r')
  dna_start = window.run_start(end, :dna)
  quality_start = window.run_start(dna_start, :quality)
  name_start = window.run_start(quality_start, :text)
  start = window.run_start(name_start, :line)
  first = if end > start { window.bytes_from(start)[0] } else { none }

  Line {
    start,
    size: end - start,
    next,
    first,
    letters: letters_of(
      window.input,
      first,
      dna_start == start,
      quality_start == start,
      name_start == start,
    ),
  }
}

// Returns the start of the last line that starts before `offset`.
pub fn line_start_before(edit window: Window, offset: Size) -> Size {
  require 0 < offset <= window.input.size
  claim if succeeds { result < offset }
  claim every file: List<u8> {
    if succeeds and (old window).shows(file) {
      window.shows(file) and starts_line(file, result) and offset <= next_line(file, result)
    }
  }

  window.run_start(offset - 1, :line)
}
