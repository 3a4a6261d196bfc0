// Reads a file for one core. Cores that share an open file slow each other down, so one that makes
// many reads opens its own.
import ./input { Input }

const shared_reads = 16

pub type Source { pub readonly input: read Input, read_count: Size, own_input: Input? }
  claim if @own_input is some(own) { own.is_like(@input) }

pub fn Source.new(input: Input) -> Source { Source { input, read_count: 0, own_input: none } }

pub fn Source.read_into(edit self, start: Size, edit buffer: [u8]) {
  require start + buffer.size <= @input.size
  claim every file: List<u8> {
    if succeeds and @input.holds(file) { buffer == file[start..start + buffer.size] }
  }

  @read_count += 1
  if @read_count == shared_reads { @own_input = @input.reopened() }
  if @own_input is some(own) {
    own.read_into(start, edit buffer)
  } else {
    @input.read_into(start, edit buffer)
  }
}
