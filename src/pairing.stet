// Checks that a companion file is in step with the first file: by their first names, before
// anything else is read, and by cutting both at the same records, if the sweep has a doubt.
//
// A record's mate is the one at the same position in the other file. Searching for its name would
// read far less, but names can repeat, and so could put a cut at the wrong record. So positions
// come from counting every line of both files, and names only confirm them.
import cores
import ./bgzf { BadBlock }
import ./block_walk { open_first_lines }
import ./contents { Contents, Cut }
import ./excerpt { lines_per_record }
import ./fastq { follows_lines }
import ./input { Input }
import ./line_numbers { Location }
import ./names { Unpaired }
import ./probe { Boundary }
import ./record_reader { Doubt, RecordReader }
import ./window { Window }

pub type OutOfStep =
  | stray_lines(file: Text, offset: Size)
  | record_counts(reads: Size, mates: Size)
  | unpaired(read_offset: Size, mate_offset: Size, why: Unpaired)

pub OutOfStep is Shown {
  fn text(self) -> LogLine {
    match self {
      :stray_lines(file, offset) =>
        "{file}: a line is missing or extra somewhere before byte {offset}"
      :record_counts(reads, mates) =>
        "the files aren't in step: they have {reads} and {mates} records"
      :unpaired(read_offset, mate_offset, why) => {
        finding: LogLine = "the names at bytes {read_offset} and {mate_offset} {why.verdict()}"
        if why is :swapped { finding } else { "the files aren't in step: {finding}" }
      }
    }
  }
}

// The wrong MATES usually shows in its first name, so this looks no further. It fails only if both
// first records are valid, and leaves any damage to the checks that say where it is.
pub fn check_first_names(reads: Input, mates: Input) {
  require reads.blocks is none, mates.blocks is none

  text = open_first_lines(reads, lines_per_record) catch BadBlock(_) { return }
  mate_text = open_first_lines(mates, lines_per_record) catch BadBlock(_) { return }
  var first = RecordReader(Window(text), 0), second = RecordReader(Window(mate_text), 0)
  first.read_pairs_to(1, edit second) catch Doubt(doubt) {
    if doubt is :unpaired(why) { fail OutOfStep.unpaired(0, 0, why) }
  }
}

fn check_names(edit reads: Window, read_record: Size, edit mates: Window, mate_record: Size) {
  claim if succeeds { mates.follows(old mates) }

  if names.why_unpaired(edit reads, read_record, edit mates, mate_record) is some(why) {
    fail OutOfStep.unpaired(read_record, mate_record, why)
  }
}

// Checks that `mate_offset` is a boundary, and that the names on each side of the cut are pairs.
fn check_cut(edit reads: Window, cut: Boundary, edit mates: Window, mate_offset: Size) {
  claim if succeeds { mates.follows(old mates) }

  mate_cut = probe.boundary_from(edit mates, mate_offset)
  if mate_cut.offset != mate_offset { fail OutOfStep.stray_lines(mates.input.name(), mate_offset) }

  // There's no name before a file's start, or after its end.
  reads.center_on(cut.offset)
  if (cut.record_before, mate_cut.record_before) is (some(read_record), some(mate_record)) {
    check_names(edit reads, read_record, edit mates, mate_record)
  }

  if cut.offset < reads.input.size { check_names(edit reads, cut.offset, edit mates, mate_offset) }
}

// Returns the number of records before a boundary, which is at this line and this offset.
fn records_before(input: Input, line: Size, offset: Size) -> Size {
  if line % lines_per_record != 0 { fail OutOfStep.stray_lines(input.name(), offset) }

  line / lines_per_record
}

// The cuts in READS, the number of each one's line, and roughly where MATES has that line.
type Targets { cuts: [Boundary], lines: [Size], locations: [Location] }
  where lines.size == cuts.size and locations.size == cuts.size

// Whether each of `found` is where MATES has the line of its target, counting from `first`.
spec fn Targets.are_met(self, first: Int, found: [Size], mate_file: [u8]) -> Bool {
  0 <= first and first + found.size <= @cuts.size and every k, mate in found {
    is_match(@lines[first + k], @locations[first + k], mate, mate_file)
  }
}

spec fn is_match(line: Int, location: Location, mate: Int, mate_file: [u8]) -> Bool {
  opaque

  line % 4 == 0 and if location.is_of(mate_file, line) { follows_lines(mate_file, mate, line) }
}

fn match_batch(
  reads: Input,
  mates: Input,
  targets: Targets,
  first: Size,
  count: Size,
) -> List<Size> {
  require first + count <= targets.cuts.size
  claim if succeeds { result.size == count }
  claim every file: List<u8> {
    if succeeds and mates.holds(file) { targets.are_met(first, result, file) }
  }

  var read_window = Window(reads), mate_window = Window(mates)
  var found = List<Size>()
  for index in first..first + count {
    invariant mate_window.is_on(mates) and first + found.size == index

    cut = targets.cuts[index]
    _ = records_before(reads, targets.lines[index], cut.offset)
    mate = targets.locations[index].offset(edit mate_window)
    check_cut(edit read_window, cut, edit mate_window, mate)
    found.push(mate)
  }

  found
}

type BatchSize = Size where it >= 1

// How many cuts a core checks at a time. Even a few are shared out, since each can take a block or
// some long records.
fn batch_size_for(cuts: Size) -> BatchSize { (cuts / 16).clamp(1, 256) }

fn match_all(reads: Input, mates: Input, targets: Targets, batch_size: BatchSize) -> List<Size> {
  claim if succeeds { result.size == targets.cuts.size }
  claim every file: List<u8> {
    if succeeds and mates.holds(file) { targets.are_met(0, result, file) }
  }

  count = targets.cuts.size
  batches = cores.fold(
    List.filled_by(count.ceil_div(batch_size), batch => batch * batch_size),
    :in_order,
    List<List<Size>>(),
    first => match_batch(reads, mates, targets, first, min(batch_size, count - first)),
    (edit all, take batch) => all.push(batch),
  )

  prove every k, batch in batches { batch.size == min(batch_size, count - k * batch_size) }
  prove every file: List<u8> {
    if mates.holds(file) {
      every k, batch in batches { targets.are_met(k * batch_size, batch, file) }
    }
  }

  var found = List<Size>()
  for k, batch in batches {
    invariant found.size == min(k * batch_size, count)

    found.extend(batch)
  }

  found
}

// Pairs each of the cuts in `reads` with the boundary in `mates` that has as many records before
// it.
pub fn matching_cuts(
  reads: Input,
  cuts: [Boundary],
  mates: Input,
  batch_size: BatchSize? = none,
) -> List<Cut> {
  require cuts.last()?.offset == reads.size
  claim if succeeds {
    result.size == cuts.size and every i, cut in cuts { result[i].offset == cut.offset }
  }

  claim every files: Contents {
    if succeeds and files.are_in(reads, mates) and (every cut in cuts { cut.is_in(files.reads) }) {
      files.are_in_step_at(files.end()) and every cut in result { files.are_in_step_at(cut) }
    }
  }

  // A damaged file often shows it at one end, so look there before reading it all.
  var window = Window(mates)
  _ = probe.boundary_from(edit window, 0)
  _ = probe.boundary_from(edit window, mates.size)

  lines = line_numbers.lines_at(reads, cuts.map(cut => cut.offset))
  located = line_numbers.locate(mates, lines)
  read_count = records_before(reads, lines[lines.size - 1], reads.size)
  mate_count = records_before(mates, located.line_count, mates.size)
  if read_count != mate_count { fail OutOfStep.record_counts(read_count, mate_count) }

  targets = Targets { cuts, lines, locations: located.locations }
  offsets = match_all(reads, mates, targets, batch_size else batch_size_for(cuts.size))
  List.filled_by(cuts.size, i => Cut { offset: cuts[i].offset, mate: offsets[i] })
}
