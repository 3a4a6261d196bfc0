// Establishes a record boundary by reading only the lines near it.
must only panic explicitly

import ./excerpt { Excerpt, are_lines_of, lines_per_record }
import ./fastq { are_records, is_record, starts_line }
import ./input { Input }
import ./lines { Line, line_at, line_before, line_start_before }
import ./window { Window }

// A place between two records, and where the first of them starts. A file's ends are boundaries
// too.
pub data Boundary { offset: Size, record_before: Size? }

// In any file, damaged or not, the records on both sides are whole. In a valid one, a plain read
// from the start comes here too.
pub spec fn Boundary.is_in(self, file: [u8]) -> Bool {
  opaque

  (@offset == file.size or starts_line(file, @offset) and is_record(file, @offset))
    and (@offset == 0
      or @record_before is some(start)
        and starts_line(file, start)
        and is_record(file, start)
        and fastq.record_end(file, start) == @offset)
    and if fastq.is_valid(file) { are_records(file, 0, @offset) }
}

pub proof fn no_boundary_is_skipped(found: Boundary, file: [u8], proposed: Int) {
  require fastq.is_valid(file), found.is_in(file)
  require if found.record_before is some(start) { start < proposed }
  claim every at in proposed..found.offset { not are_records(file, 0, at) } by {
    if found.offset > 0 and found.record_before is some(start) {
      fastq.no_boundary_inside(file, start, at)
    }
  }
}

// The lines from byte `start` to byte `end` can't be read as records.
pub data NoBoundary { file: Text, start: Size, end: Size, place: Place }

pub table Place | problem: LogLine {
  start         | "it doesn't start with a four-line FASTQ record"
  middle        | "there's no certain boundary for a cut, since the records there are damaged"
  end           | "it doesn't end with a whole record, and may have been cut short"
}

pub NoBoundary is Shown {
  fn text(self) -> LogLine { "{@file}: bytes {@start} to {@end}: {@place.problem}" }
}

fn no_boundary(input: Input, proposed: Size, lines: [Line]) -> NoBoundary {
  (some(first), some(last)) = (lines.first(), lines.last()) else panic("no lines fit any reading")
  place: Place = if proposed == 0 {
    :start
  } else if proposed == input.size {
    :end
  } else {
    :middle
  }

  NoBoundary { file: input.name(), start: first.start, end: last.next, place }
}

// One record isn't enough. If it has lost its name, the quality line before it can pass for one.
const lines_to_look_back = 2 * lines_per_record

// The search reads at most seven lines past the proposed cut.
const most_lines = lines_to_look_back + 7

// Returns the last few lines that start before `offset`.
fn lines_leading_to(edit window: Window, offset: Size) -> List<Line> {
  require offset <= window.input.size
  claim window.input.size == old window.input.size
  claim if succeeds {
    every line in result {
      line.start < window.input.size and line.next <= window.input.size
    }
  }

  claim if succeeds and offset == 0 { result.is_empty() }
  claim if succeeds and offset > 0 {
    result.size > 0
      and (result.size == lines_to_look_back or result[0].start == 0)
      and every line in result { line.start < offset }
  }

  claim every file: List<u8> {
    if succeeds and (old window).shows(file) {
      window.shows(file) and are_lines_of(result, file) and offset <= (result.last()?.next else 0)
    }
  }

  var lines = List<Line>()
  lines.reserve(most_lines)
  if offset == 0 { return lines }

  last_start = line_start_before(edit window, offset)
  var start = last_start
  while start > 0 and lines.size < lines_to_look_back - 1 {
    invariant start == (lines.last()?.start else last_start)
      and start < offset
      and lines.size < lines_to_look_back
    invariant every i, line in lines {
      line.start < offset and line.next == if i == 0 { last_start } else { lines[i - 1].start }
    }

    invariant every file: List<u8> {
      if (old window).shows(file) {
        window.shows(file) and starts_line(file, start) and every line in lines { line.is_in(file) }
      }
    }

    line = line_before(edit window, start)
    start = line.start
    lines.push(line)
  }

  lines.reverse()
  lines.push(line_at(edit window, last_start))
  lines
}

// Returns the first boundary at or after `proposed`. The records on both sides of it are whole.
pub fn boundary_from(edit window: Window, proposed: Size) -> Boundary {
  require proposed <= window.input.size
  claim if succeeds { proposed <= result.offset <= window.input.size }
  claim if succeeds and proposed == 0 { result.offset == 0 }
  claim if succeeds and result.record_before is some(start) { start < proposed }
  claim every file: List<u8> {
    if succeeds and (old window).shows(file) { window.shows(file) and result.is_in(file) }
  }

  claim every file: List<u8> {
    if fails NoBoundary and (old window).shows(file) { not fastq.is_valid(file) }
  }

  size = window.input.size
  window.center_on(proposed)
  var lines = lines_leading_to(edit window, proposed)
  lines_before = lines.size
  starts_file = lines.is_empty() or lines[0].start == 0
  loop {
    invariant if proposed == 0 and lines.size > 0 { lines[0].start == 0 }
    invariant lines_before <= lines.size
      and every i in 0..lines_before { lines[i].start < proposed }
    invariant every line in lines { line.next <= size }
    invariant starts_file == (lines.is_empty() or lines[0].start == 0)
    invariant every file: List<u8> {
      if (old window).shows(file) { window.shows(file) and are_lines_of(lines, file) }
    }

    next = lines.last()?.next else 0
    around = Excerpt { lines, lines_before, starts_file, ends_file: next == size }
    verdict = around.judge()
    prove every file: List<u8> {
      if (old window).shows(file) and fastq.is_valid(file) {
        verdict is not :malformed
          and if verdict is :boundary(cut) { are_records(file, 0, around.offset_of(cut)) }
      }
    } by {
      excerpt.valid_file_is_cut_truly(around, file)
    }

    match verdict {
      :unsettled => lines.push(line_at(edit window, next))
      :malformed => fail no_boundary(window.input, proposed, lines)
      :boundary(cut) => {
        offset = lines.get(cut)?.start else size

        // Reading forward can only disagree with reading backward if the file was rewritten.
        if offset < proposed { fail window.input.changed() }

        found = Boundary { offset, record_before: lines.get(cut - lines_per_record)?.start }
        prove every file: List<u8> {
          if (old window).shows(file) { found.is_in(file) }
        } by {
          excerpt.cut_is_between_records(around, file, cut)
        }

        return found
      }
    }
  }
}

// Whether the file would have a boundary at its end, if it ended at `offset`.
pub fn follows_records(edit window: Window, offset: Size) -> Bool {
  require offset <= window.input.size
  claim window.input.size == old window.input.size
  claim every file: List<u8> {
    if succeeds and (old window).shows(file) {
      window.shows(file)
        and if result and starts_line(file, offset) { fastq.follows_record(file, offset) }
    }
  }

  lines = lines_leading_to(edit window, offset)
  before = Excerpt {
    lines,
    lines_before: lines.size,
    starts_file: lines.is_empty() or lines[0].start == 0,
    ends_file: offset == window.input.size,
  }

  is_reading = before.allows_cut(lines.size)
  prove every file: List<u8> {
    if (old window).shows(file) and starts_line(file, offset) and is_reading and offset > 0 {
      fastq.follows_record(file, offset)
    }
  } by {
    excerpt.reading_has_records(before, file, lines.size, lines.size - 4)
  }

  is_reading
}

// Returns the size of a file's first four lines.
pub fn first_record_size(edit window: Window) -> Size {
  claim if succeeds { window.follows(old window) }

  var end: Size = 0
  for _ in 0..lines_per_record {
    if end < window.input.size { end = line_at(edit window, end).next }
  }

  end
}
