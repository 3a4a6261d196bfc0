// Copies a file's bytes for one core. If much of the file is being read, and the system has it
// cached in huge pages, a memory map is the faster way. Otherwise ordinary reads are. They also
// take over if a map can't be made or read, and are the ones to report what's wrong.
import shared_memory { Mapping }
import ./input { Input }

const huge_page_size = 2 * 1024 * 1024

// The pages that a map has touched count as the program's memory, so it's dropped after each part.
// Smaller parts are slower.
const part_size = 4 * huge_page_size

// A map isn't worth trying for less than this.
const unmapped_bytes = 512 * 1024

// Cores that share an open file slow each other down, so each opens its own after this many reads.
const shared_reads = 16

type Method = undecided | reading | mapping

pub type Source {
  input: read Input,
  method: Method,
  part: Size,
  read_in_part: Size,
  mapping: Mapping?,
  read_count: Size,
  own_input: Input?,
}

pub fn Source.new(input: Input) -> Source {
  Source {
    input,
    method: :undecided,
    part: 0,
    read_in_part: 0,
    mapping: none,
    read_count: 0,
    own_input: none,
  }
}

// The most that it's best to read at once. A small piece stays in a core's first-level cache, and
// wastes little near a cut, but a long run of system calls is faster with large ones.
pub fn Source.piece_size(self) -> Size {
  if @mapping is none and @read_in_part > unmapped_bytes { 128 * 1024 } else { 20 * 1024 }
}

// The system doesn't say how large its pages are, but only the first touch of each one is slow. A
// wrong answer costs nothing but time.
fn is_huge_page(mapping: Mapping, start: Size) -> Bool {
  page = mapping.all().part(start, huge_page_size) else return false
  _ = page.load_u8(0) catch _ { return false }

  began = Clock.monotonic()
  for k in 1..8 {
    _ = page.load_u8(k * huge_page_size / 8) catch _ { return false }
    if Clock.monotonic() - began > 4us { return false }
  }

  true
}

fn Source.choose_method(edit self, offset: Size) {
  @mapping = @input.map()
  if @mapping is some(mapping) and is_huge_page(mapping, offset - offset % huge_page_size) {
    @method = :mapping
  } else {
    @method = :reading
    @mapping = none
  }
}

// A map is kept up for as long as enough of each part is read.
fn Source.enter(edit self, part: Size) {
  @mapping = none
  if @method is :mapping {
    if @read_in_part > unmapped_bytes { @mapping = @input.map() } else { @method = :undecided }
  }

  (@part, @read_in_part) = (part, 0)
}

fn Source.read_unmapped(edit self, start: Size, edit buffer: [u8]) {
  @read_count += 1
  if @read_count == shared_reads { @own_input = @input.reopened() }
  if @own_input is some(own) {
    own.read_into(start, edit buffer)
  } else {
    @input.read_into(start, edit buffer)
  }
}

pub fn Source.read_into(edit self, start: Size, edit buffer: [u8]) {
  require start + buffer.size <= @input.size

  if start / part_size != @part { @enter(start / part_size) }
  @read_in_part += buffer.size
  if @method is :undecided and @read_in_part > unmapped_bytes { @choose_method(start) }

  if @mapping is some(mapping) {
    mapping.all().copy_to(start, edit buffer) catch _ { @read_unmapped(start, edit buffer) }
  } else {
    @read_unmapped(start, edit buffer)
  }
}
