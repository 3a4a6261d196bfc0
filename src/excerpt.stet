// Decides where a record starts among a few lines from the middle of a file.
//
// A line's first byte doesn't settle that, because a quality line can begin with `@` or `+`. But
// one of any four lines in a row is a name, so there are just four ways to read them. A cut is made
// only once three of those readings have been ruled out.
part proofs/excerpt

import ./fastq { are_records, is_record, line_number, record_end }
import ./lines { Line }

pub const lines_per_record = 4

// Consecutive lines around a proposed cut.
pub data Excerpt {
  lines: [Line],
  lines_before: Size,  // how many of them start before the proposed cut
  starts_file: Bool,
  ends_file: Bool,
} where lines_before <= lines.size

pub type Verdict =
  | boundary(Size)  // This line starts a record. If it's one past the last, the file ends there.
  | unsettled       // It takes another line to tell.
  | malformed       // No reading fits.

// Whether `lines[at]` is valid as the line at this position of its record.
spec fn plays_part(lines: [Line], at: Int, position: Int) -> Bool {
  require 0 <= at < lines.size

  line = lines[at]
  if position == 0 { return line.first == '@' and line.letters is not :other }
  if position == 1 { return line.letters is :dna }
  if position == 2 { return line.first == '+' and line.letters is not :other }

  line.letters is :dna | :quality and (at < 2 or line.size == lines[at - 2].size)
}

// Whether the excerpt can be read as records, one of which starts at line `cut`.
spec fn is_reading(excerpt: Excerpt, cut: Int) -> Bool {
  (not excerpt.starts_file or cut.floor_mod(4) == 0)
    and (not excerpt.ends_file or (excerpt.lines.size - cut).floor_mod(4) == 0)
    and every at in 0..excerpt.lines.size { plays_part(excerpt.lines, at, (at - cut).floor_mod(4)) }
}

// Whether line `at` is what it would have to be if line `cut` were a name.
fn Excerpt.line_fits(self, at: Size, cut: Size) -> Bool {
  require at < @lines.size
  claim result == plays_part(@lines, at, (at - cut).floor_mod(4))

  line = @lines[at]
  match (at - cut).floor_mod(lines_per_record) {
    0 => line.first == '@' and line.letters is not :other
    1 => line.letters is :dna
    2 => line.first == '+' and line.letters is not :other
    else => line.letters is :dna | :quality and (at < 2 or line.size == @lines[at - 2].size)
  }
}

pub fn Excerpt.allows_cut(self, cut: Size) -> Bool {
  claim result == is_reading(self, cut)

  if @starts_file and cut % lines_per_record != 0 { return false }
  if @ends_file and (@lines.size - cut) % lines_per_record != 0 { return false }

  for at in 0..@lines.size {
    if not @line_fits(at, cut) { return false }
  }

  true
}

// Finds the first record boundary at or after the proposed cut.
pub fn Excerpt.judge(self) -> Verdict {
  spec candidates_end = @lines_before + 4

  // A cut is made only where the lines can be read in just one way.
  claim if result is :boundary(cut) {
    @lines_before <= cut < candidates_end
      and is_reading(self, cut)
      and (cut + 4 <= @lines.size or @ends_file and cut == @lines.size)
      and every other in @lines_before..candidates_end {
        other == cut or not is_reading(self, other)
      }
  }

  claim (result is :malformed)
    == every cut in @lines_before..candidates_end { not is_reading(self, cut) }

  // The search ends, at the latest with the seventh line from the proposed cut.
  claim if @ends_file or @lines.size >= @lines_before + 7 { result is not :unsettled }

  var found: Size? = none
  for cut in @lines_before..@lines_before + lines_per_record {
    if not @allows_cut(cut) { continue }
    if found is some(earlier) {
      if @ends_file or @lines.size >= 4 {
        proof readings_differ(self, earlier, cut)
      }

      return :unsettled
    }

    found = cut
  }

  cut = found else return :malformed

  // The last reading left may only be the least wrong, so it has to hold for a whole record more.
  if @ends_file or cut + lines_per_record <= @lines.size { :boundary(cut) } else { :unsettled }
}

// Among the first four lines, one reading's name would be another's DNA or separator.
proof fn readings_differ(excerpt: Excerpt, a: Int, b: Int) {
  require excerpt.ends_file or excerpt.lines.size >= 4, a < b < a + 4
  claim not (is_reading(excerpt, a) and is_reading(excerpt, b))

  if not excerpt.ends_file and is_reading(excerpt, a) and is_reading(excerpt, b) {
    prove plays_part(excerpt.lines, a.floor_mod(4), 0)
  }
}
