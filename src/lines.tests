import io
import system { FakeDisk }
import ./samples { input_of }

with Fs, Disk, FileInfo, FileControl = FakeDisk.new()

table Piece | text: Str {
  lf        | "\n"
  cr        | "\r"
  base      | "A"
  marker    | "@"
  space     | " "
  tab       | "\t"
  zero      | "\0"
  long_dna  | "ACGTNacgtn.ACGTNacgtn.ACGTNacgtn.ACGTNacgtn.ACGTNacgtn.ACGTNacgtn.ACGT"
}

fn plain_lines(text: [u8]) -> List<Line> {
  var lines = List<Line>(), start = 0
  while start < text.size {
    (whole, rest) = text[start..].cut('\n')
    content = whole.strip_suffix("\r") else whole
    next = start + whole.size + Int(rest is not none)
    letters: Letters = if content.all(b => b.is_letter() or b == '.') {
      :dna
    } else if content.all(b => 33 <= b <= 126) {
      :quality
    } else if content.all(b => b >= 32 or b == 9) {
      :text
    } else {
      :other
    }

    lines.push(Line { start, size: content.size, next, first: content.first(), letters })
    start = next
  }

  lines
}

test "lines match a plain split, wherever the pages end" (pieces: List<Piece>, page: u8) {
  text = pieces.map(piece => piece.text).join("")
  input = input_of(text)
  var window = Window(input, Int(page) + 1)
  for line in plain_lines(text) {
    expect line_at(edit window, line.start) == line
    if line.next < text.size { expect line_before(edit window, line.next) == line }
    for offset in [line.start + 1, (line.start + line.next + 1) / 2, line.next] {
      expect line_start_before(edit window, offset) == line.start
    }
  }
}

test "a CR LF that two pages share is one line end" {
  input = input_of("ACG\r\nI")
  var window = Window(input, 4)
  expect line_at(edit window, 0) == Line { start: 0, size: 3, next: 5, first: 'A', letters: :dna }
  expect line_before(edit window, 5) == line_at(edit window, 0)
}

test "a file that shrinks is reported, and not taken to end early" {
  input = input_of("ACGT\nACGT\n")
  io.open_to_write("reads.fq").resize(7)
  var window = Window(input, 4)
  expect line_at(edit window, 5) fails io.Error { reason: :changed, .. }
}
