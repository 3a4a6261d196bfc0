// Copies a file's bytes for one core. Where much of a part of the file is being read, it goes
// through a memory map, which saves a system call for each piece. If a map can't be made or read,
// an ordinary read takes over, and is the one to report what's wrong.
import shared_memory { Mapping }
import ./input { Input }

// The pages that a map has touched count as the program's memory, so it's dropped after each part.
// Smaller parts are slower.
const part_size = 8 * 1024 * 1024

// A map isn't worth making for less than this.
const unmapped_bytes = 512 * 1024

pub type Source {
  input: read Input,
  part: Size,
  read_in_part: Size,
  map_after: Size,  // how much of this part to read before it's mapped
  mapping: Mapping?,
}

pub fn Source.new(input: Input) -> Source {
  Source { input, part: 0, read_in_part: 0, map_after: unmapped_bytes, mapping: none }
}

// If most of the last part was read, the same is expected of this one.
fn Source.enter(edit self, part: Size) {
  @map_after = if @read_in_part > part_size / 2 { 0 } else { unmapped_bytes }
  @part = part
  @read_in_part = 0
  @mapping = none
}

pub fn Source.read_into(edit self, start: Size, edit buffer: [u8]) {
  require start + buffer.size <= @input.size

  if start / part_size != @part { @enter(start / part_size) }
  if @read_in_part <= @map_after < @read_in_part + buffer.size { @mapping = @input.map() }
  @read_in_part += buffer.size

  if @mapping is some(mapping) {
    mapping.all().copy_to(start, edit buffer) catch _ { @input.read_into(start, edit buffer) }
  } else {
    @input.read_into(start, edit buffer)
  }
}
