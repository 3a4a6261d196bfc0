// Decides where a record starts among a few lines from the middle of a file.
//
// A line's first byte doesn't settle that, because a quality line can begin with `@` or `+`. But
// one of any four lines in a row is a name, so there are just four ways to read them. A cut is made
// only once three of those readings have been ruled out.
import ./lines { Line }

pub const lines_per_record = 4

// Consecutive lines around a proposed cut.
pub data Excerpt {
  lines: [Line],
  lines_before: Size,  // how many of them start before the proposed cut
  starts_file: Bool,
  ends_file: Bool,
} where lines_before <= lines.size

pub type Verdict =
  | boundary(Size)  // This line starts a record. If it's one past the last, the file ends there.
  | unsettled       // It takes another line to tell.
  | malformed       // No reading fits.

// Whether line `at` is what it would have to be if line `cut` were a name.
fn Excerpt.line_fits(self, at: Size, cut: Size) -> Bool {
  require at < @lines.size

  line = @lines[at]
  match (at - cut).floor_mod(lines_per_record) {
    0 => line.first == '@'
    1 => line.letters is :dna
    2 => line.first == '+'
    else => line.letters is not :other and (at < 2 or line.size == @lines[at - 2].size)
  }
}

// Whether the lines can be read as records, one of which starts at line `cut`.
fn Excerpt.allows_cut(self, cut: Size) -> Bool {
  if @starts_file and cut % lines_per_record != 0 { return false }
  if @ends_file and (@lines.size - cut) % lines_per_record != 0 { return false }

  for at in 0..@lines.size {
    if not @line_fits(at, cut) { return false }
  }

  true
}

// Finds the first record boundary at or after the proposed cut.
pub fn Excerpt.judge(self) -> Verdict {
  var found: Size? = none
  for cut in @lines_before..@lines_before + lines_per_record {
    if not @allows_cut(cut) { continue }
    if found is not none { return :unsettled }
    found = cut
  }

  cut = found else return :malformed

  // The last reading left may only be the least wrong, so it has to hold for a whole record more.
  if @ends_file or cut + lines_per_record <= @lines.size { :boundary(cut) } else { :unsettled }
}
