fn line_of(text: Str, letters: lines.Letters) -> Line {
  Line { start: 0, size: text.size, next: 0, first: text.get(0), letters }
}

const name = line_of("@r1", :quality)
const dna = line_of("ACG", :dna)
const plus = line_of("+", :quality)

// These are valid quality lines for that DNA, and each could pass for another kind of line.
const like_name = line_of("@II", :quality)
const like_dna = line_of("GGC", :dna)
const like_plus = line_of("+II", :quality)

fn middle(lines: [Line]) -> Excerpt {
  Excerpt { lines, lines_before: 0, starts_file: false, ends_file: false }
}

test "a quality line is never taken for another kind" {
  quality = each(like_name, like_dna, like_plus)
  expect middle([quality, name, dna, plus, quality]).judge() == :boundary(1)
  expect middle([plus, quality, name, dna, plus, quality]).judge() == :boundary(2)
  expect middle([dna, plus, quality, name, dna, plus, quality]).judge() == :boundary(3)
}

test "lines that can be read in two ways settle nothing" {
  expect middle([]).judge() == :unsettled
  expect middle([like_name]).judge() == :unsettled
  expect middle([like_plus]).judge() == :unsettled
}

test "the one reading that's left needs a whole record after the cut" {
  expect middle([like_name, name, dna, plus]).judge() == :unsettled
}

test "lines that no reading fits are malformed" {
  expect middle([name, dna, dna, plus]).judge() == :malformed
  expect middle([name, dna, plus, line_of("II", :dna)]).judge() == :malformed
  expect middle([name, dna, plus, line_of("I I", :text)]).judge() == :malformed
  expect middle([name, dna, plus, line_of("I\0I", :other)]).judge() == :malformed
  expect middle([line_of("@\0", :other), dna, plus, like_dna]).judge() == :malformed
  expect middle([name, dna, line_of("+\0", :other), like_dna]).judge() == :malformed
  expect middle([name, line_of("A7G", :quality), plus, like_dna]).judge() == :malformed
}

test "a file starts with a name and ends with a quality line" {
  expect Excerpt { ..middle([dna, plus]), starts_file: true }.judge() == :malformed
  expect Excerpt { ..middle([name, dna, plus]), ends_file: true }.judge() == :malformed
  expect Excerpt { ..middle([like_name]), ends_file: true }.judge() == :boundary(1)
}
