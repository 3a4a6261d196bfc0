// Carries a verdict on some lines over to the bytes that they were read from.
part of excerpt

// Whether these are consecutive lines of the file.
pub spec fn are_lines_of(lines: [Line], file: [u8]) -> Bool {
  (every line in lines { line.is_in(file) })
    and every i in 1..lines.size { lines[i].start == lines[i - 1].next }
}

// Where line `at` starts. It may be the one after the last.
pub spec fn Excerpt.offset_of(self, at: Int) -> Int {
  if 0 <= at < @lines.size { @lines[at].start } else { @lines.last()?.next else 0 }
}

pub spec fn Excerpt.is_from(self, file: [u8]) -> Bool {
  are_lines_of(@lines, file)
    and @starts_file == (@offset_of(0) == 0)
    and @ends_file == (@offset_of(@lines.size) == file.size)
}

// In any file, a cut has a whole record on each side where the excerpt goes on.
pub proof fn cut_is_between_records(excerpt: Excerpt, file: [u8], cut: Size) {
  require excerpt.is_from(file), excerpt.judge() == :boundary(cut)
  claim excerpt.offset_of(cut) == file.size
    or fastq.starts_line(file, excerpt.offset_of(cut)) and is_record(file, excerpt.offset_of(cut))
  claim if cut >= 4 {
    is_record(file, excerpt.offset_of(cut - 4))
      and record_end(file, excerpt.offset_of(cut - 4)) == excerpt.offset_of(cut)
  }

  // The one reading that's left covers both sides.
  if cut >= 4 { reading_has_records(excerpt, file, cut, cut - 4) }
  if cut < excerpt.lines.size { reading_has_records(excerpt, file, cut, cut) }
}

pub proof fn reading_has_records(excerpt: Excerpt, file: [u8], cut: Int, at: Int) {
  require excerpt.is_from(file), is_reading(excerpt, cut)
  require 0 <= at, at + 4 <= excerpt.lines.size, (at - cut).floor_mod(4) == 0
  claim is_record(file, excerpt.offset_of(at))
    and record_end(file, excerpt.offset_of(at)) == excerpt.offset_of(at + 4)

  lines = excerpt.lines
  prove plays_part(lines, at, 0) and plays_part(lines, at + 1, 1)
  lines_make_record(file, lines[at], lines[at + 1], lines[at + 2], lines[at + 3])
}

proof fn lines_make_record(file: [u8], name: Line, dna: Line, separator: Line, quality: Line) {
  require name.is_in(file), dna.is_in(file), separator.is_in(file), quality.is_in(file)
  require name.next == dna.start, dna.next == separator.start, separator.next == quality.start
  require name.first == '@', dna.letters is :dna, separator.first == '+'
  require name.letters is not :other, separator.letters is not :other
  require quality.letters is :dna | :quality, quality.size == dna.size
  claim is_record(file, name.start) and record_end(file, name.start) == quality.next
}

// A valid file is never refused, and is cut only where a plain read from its start would stop.
pub proof fn valid_file_is_cut_truly(excerpt: Excerpt, file: [u8]) {
  require excerpt.is_from(file), fastq.is_valid(file)
  claim excerpt.judge() is not :malformed
  claim if excerpt.judge() is :boundary(cut) { are_records(file, 0, excerpt.offset_of(cut)) }

  skipped = line_number(file, excerpt.offset_of(0))
  true_cut = excerpt.lines_before + (0 - skipped - excerpt.lines_before).floor_mod(4)
  prove every at in 0..excerpt.lines.size {
    plays_part(excerpt.lines, at, (at - true_cut).floor_mod(4))
  } by {
    line_of_valid_file(excerpt, file, at)
  }

  line_of_valid_file(excerpt, file, excerpt.lines.size)
  prove is_reading(excerpt, true_cut)
  if excerpt.judge() is :boundary(cut) { line_of_valid_file(excerpt, file, cut) }
}

proof fn line_of_valid_file(excerpt: Excerpt, file: [u8], at: Int) {
  require excerpt.is_from(file), fastq.is_valid(file), 0 <= at <= excerpt.lines.size

  spec position = (line_number(file, excerpt.offset_of(0)) + at).floor_mod(4)
  claim at == excerpt.lines.size or plays_part(excerpt.lines, at, position)
  claim are_records(file, 0, excerpt.offset_of(at)) == (position == 0)

  lines_are_numbered(excerpt, file, at)
  prove line_number(file, 0) == 0
  fastq.lines_of_records(file, 0, excerpt.offset_of(at))
  if at < excerpt.lines.size {
    if at >= 2 and position == 3 { fastq.lines_of_records(file, 0, excerpt.offset_of(at - 2)) }
  }
}

proof fn lines_are_numbered(excerpt: Excerpt, file: [u8], at: Int) {
  require excerpt.is_from(file), 0 <= at <= excerpt.lines.size
  claim line_number(file, excerpt.offset_of(at)) == line_number(file, excerpt.offset_of(0)) + at
  decreases at

  if at > 0 {
    lines_are_numbered(excerpt, file, at - 1)
    fastq.next_line_number(file, excerpt.lines[at - 1].start)
  }
}
