// Cuts a companion file at the same records as the first file.
//
// A record's mate is the one at the same position in the other file. Searching for its name would
// read far less, but names can repeat, and so could put a cut at the wrong record. So positions
// come from counting every line of both files, and names only confirm them.
import ./excerpt { lines_per_record }
import ./input { Input }
import ./line_index { LineIndex }
import ./lines { Line }
import ./names
import ./probe { Boundary }
import ./window { Window }

pub type OutOfStep =
  | stray_lines(file: Text, offset: Size)
  | record_counts(reads: Size, mates: Size)
  | different_names(read_offset: Size, mate_offset: Size)

pub OutOfStep is Shown {
  fn text(self) -> LogLine {
    match self {
      :stray_lines(file, offset) =>
        "{file}: a line is missing or extra somewhere before byte {offset}"
      :record_counts(reads, mates) =>
        "the files aren't in step: they have {reads} and {mates} records"
      :different_names(read_offset, mate_offset) =>
        "the files aren't in step: the names at bytes {read_offset} and {mate_offset} aren't a pair"
    }
  }
}

fn check_names(reads: Input, read_name: Line?, mates: Input, mate_name: Line?) {
  // There's no name before a file's start, or after its end.
  (some(first), some(second)) = (read_name, mate_name) else return
  first_text = reads.read(first.start, first.start + first.size)
  second_text = mates.read(second.start, second.start + second.size)
  if not names.are_mates(first_text, second_text) {
    fail OutOfStep.different_names(first.start, second.start)
  }
}

// Returns the number of records before a boundary.
fn records_before(input: Input, index: LineIndex, offset: Size) -> Size {
  line = index.line_at(offset)
  if line % lines_per_record != 0 { fail OutOfStep.stray_lines(input.name(), offset) }

  line / lines_per_record
}

// For each of the cuts in `reads`, returns the boundary in `mates` with as many records before it.
pub fn matching_cuts(reads: Input, cuts: [Boundary], mates: Input) -> List<Boundary> {
  var window = Window(mates)

  // The wrong file usually shows at one end, so look there before reading it all.
  _ = probe.boundary_from(edit window, 0)
  _ = probe.boundary_from(edit window, mates.size)

  read_index = LineIndex.of(reads)
  mate_index = LineIndex.of(mates)
  read_count = records_before(reads, read_index, reads.size)
  mate_count = records_before(mates, mate_index, mates.size)
  if read_count != mate_count { fail OutOfStep.record_counts(read_count, mate_count) }

  cuts.map(cut => {
    offset = mate_index.offset_of(records_before(reads, read_index, cut.offset) * lines_per_record)
    mate_cut = probe.boundary_from(edit window, offset)
    if mate_cut.offset != offset { fail OutOfStep.stray_lines(mates.name(), offset) }

    check_names(reads, cut.name_before, mates, mate_cut.name_before)
    check_names(reads, cut.name_after, mates, mate_cut.name_after)
    mate_cut
  })
}
