// Cuts a companion file at the same records as the first file.
//
// A record's mate is the one at the same position in the other file. Searching for its name would
// read far less, but names can repeat, and so could put a cut at the wrong record. So positions
// come from counting every line of both files, and names only confirm them.
import cores
import ./excerpt { lines_per_record }
import ./input { Input }
import ./line_numbers
import ./lines { copy_line }
import ./names
import ./probe { Boundary }
import ./window { Window }

pub type OutOfStep =
  | stray_lines(file: Text, offset: Size)
  | record_counts(reads: Size, mates: Size)
  | different_names(read_offset: Size, mate_offset: Size)

pub OutOfStep is Shown {
  fn text(self) -> LogLine {
    match self {
      :stray_lines(file, offset) =>
        "{file}: a line is missing or extra somewhere before byte {offset}"
      :record_counts(reads, mates) =>
        "the files aren't in step: they have {reads} and {mates} records"
      :different_names(read_offset, mate_offset) =>
        "the files aren't in step: the names at bytes {read_offset} and {mate_offset} aren't a pair"
    }
  }
}

// A file, with the name that was last read from it.
type Side { window: Window, name: List<u8> = [] }

fn check_names(edit reads: Side, read_record: Size, edit mates: Side, mate_record: Size) {
  copy_line(edit reads.window, read_record, edit reads.name)
  copy_line(edit mates.window, mate_record, edit mates.name)
  if not names.are_mates(reads.name, mates.name) {
    fail OutOfStep.different_names(read_record, mate_record)
  }
}

// Checks that `mate_offset` is a boundary, and that the names on each side of the cut are pairs.
fn check_cut(edit reads: Side, cut: Boundary, edit mates: Side, mate_offset: Size) {
  mate_cut = probe.boundary_from(edit mates.window, mate_offset)
  if mate_cut.offset != mate_offset {
    fail OutOfStep.stray_lines(mates.window.input.name(), mate_offset)
  }

  // There's no name before a file's start, or after its end.
  reads.window.center_on(cut.offset)
  if (cut.record_before, mate_cut.record_before) is (some(read_record), some(mate_record)) {
    check_names(edit reads, read_record, edit mates, mate_record)
  }

  if cut.offset < reads.window.input.size {
    check_names(edit reads, cut.offset, edit mates, mate_offset)
  }
}

// Returns the number of records before a boundary, which is at this line and this offset.
fn records_before(input: Input, line: Size, offset: Size) -> Size {
  if line % lines_per_record != 0 { fail OutOfStep.stray_lines(input.name(), offset) }

  line / lines_per_record
}

type BatchSize = Size where it >= 1

// A core checks this many cuts at a time.
const default_batch_size = 256

// For each of the cuts in `reads`, returns the boundary in `mates` with as many records before it.
pub fn matching_cuts(
  reads: Input,
  cuts: [Boundary],
  mates: Input,
  batch_size: BatchSize = default_batch_size,
) -> List<Size> {
  require cuts.last()?.offset == reads.size

  // The wrong file usually shows at one end, so look there before reading it all.
  var window = Window(mates)
  _ = probe.boundary_from(edit window, 0)
  _ = probe.boundary_from(edit window, mates.size)

  lines = line_numbers.lines_at(reads, cuts.map(cut => cut.offset))
  located = line_numbers.locate(mates, lines)
  read_count = records_before(reads, lines[lines.size - 1], reads.size)
  mate_count = records_before(mates, located.line_count, mates.size)
  if read_count != mate_count { fail OutOfStep.record_counts(read_count, mate_count) }

  cores.fold(
    List.filled_by(cuts.size.ceil_div(batch_size), batch => batch * batch_size),
    :in_order,
    List<Size>(),
    first => {
      var read_side = Side { window: Window(reads) }, mate_side = Side { window: Window(mates) }
      List.filled_by(min(batch_size, cuts.size - first), k => {
        index = first + k
        _ = records_before(reads, lines[index], cuts[index].offset)
        offset = located.locations[index].offset(edit mate_side.window)
        check_cut(edit read_side, cuts[index], edit mate_side, offset)
        offset
      })
    },
    (edit offsets, take batch) => offsets.extend(batch),
  )
}
