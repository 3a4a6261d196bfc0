// Establishes a record boundary by reading only the lines near it.
import ./excerpt { Excerpt, lines_per_record }
import ./input { Input }
import ./lines { Line, line_at, line_before, line_start_before }
import ./window { Window }

// A place between two records, and where the first of them starts. A file's ends are boundaries
// too.
pub data Boundary { offset: Size, record_before: Size? }

// The lines from byte `start` to byte `end` can't be read as records.
pub data NoBoundary { file: Text, start: Size, end: Size, place: Place }

pub table Place | problem: LogLine {
  start         | "it doesn't start with a four-line FASTQ record"
  compressed    | "it's compressed with gzip, and has to be unpacked before it can be divided"
  middle        | "there's no certain boundary for a cut, since the records there are damaged"
  end           | "it doesn't end with a whole record, and may have been cut short"
}

pub NoBoundary is Shown {
  fn text(self) -> LogLine { "{@file}: bytes {@start} to {@end}: {@place.problem}" }
}

const gzip_first_byte = 0x1f

fn no_boundary(input: Input, proposed: Size, lines: [Line]) -> NoBoundary {
  (some(first), some(last)) = (lines.first(), lines.last()) else panic("no lines fit any reading")
  place: Place = if proposed == 0 {
    if first.first == gzip_first_byte { :compressed } else { :start }
  } else if proposed == input.size {
    :end
  } else {
    :middle
  }

  NoBoundary { file: input.name(), start: first.start, end: last.next, place }
}

// One record isn't enough. If it has lost its name, the quality line before it can pass for one.
const lines_to_look_back = 2 * lines_per_record

// The search reads at most seven lines past the proposed cut.
const most_lines = lines_to_look_back + 7

// Returns the last few lines that start before `offset`.
fn lines_leading_to(edit window: Window, offset: Size) -> List<Line> {
  claim window.input.size == old window.input.size
  claim if succeeds {
    every line in result { line.start < window.input.size }
  }

  claim if succeeds and offset == 0 { result.is_empty() }

  var lines = List<Line>()
  lines.reserve(most_lines)
  if offset == 0 { return lines }

  last_start = line_start_before(edit window, offset)
  var start = last_start
  while start > 0 and lines.size < lines_to_look_back - 1 {
    line = line_before(edit window, start)
    start = line.start
    lines.push(line)
  }

  lines.reverse()
  lines.push(line_at(edit window, last_start))
  lines
}

// Returns the first boundary at or after `proposed`. The records on both sides of it are whole.
pub fn boundary_from(edit window: Window, proposed: Size) -> Boundary {
  require proposed <= window.input.size
  claim if succeeds { proposed <= result.offset <= window.input.size }
  claim if succeeds and proposed == 0 { result.offset == 0 }

  size = window.input.size
  window.center_on(proposed)
  var lines = lines_leading_to(edit window, proposed)
  lines_before = lines.size
  starts_file = lines.is_empty() or lines[0].start == 0
  loop {
    invariant if proposed == 0 and lines.size > 0 { lines[0].start == 0 }

    next = lines.last()?.next else 0
    match Excerpt { lines, lines_before, starts_file, ends_file: next == size }.judge() {
      :unsettled => lines.push(line_at(edit window, next))
      :malformed => fail no_boundary(window.input, proposed, lines)
      :boundary(cut) => {
        offset = lines.get(cut)?.start else size

        // Reading forward can only disagree with reading backward if the file was rewritten.
        if offset < proposed { fail window.input.changed() }

        return Boundary { offset, record_before: lines.get(cut - lines_per_record)?.start }
      }
    }
  }
}

// Returns the size of a file's first four lines.
pub fn first_record_size(edit window: Window) -> Size {
  var end: Size = 0
  for _ in 0..lines_per_record {
    if end < window.input.size { end = line_at(edit window, end).next }
  }

  end
}
