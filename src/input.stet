// A file that's read in pieces, and whose size is fixed when it's opened. If it has `blocks`, it
// stands for their text, and `size` is that text's.
import io
import ./bgzf { BadBlock, Blocks }
import ./fastq
import ./packing

pub type Input {
  path: Path,
  file: io.File,
  opened_as: io.Stat,
  pub readonly size: Size,
  pub readonly blocks: Frozen<Blocks>? = none,
}
  claim @file.name == @path.display()

// Whether the file has these contents, as far as its size and every read of it have shown. Another
// program could write it at any time, so this is the condition of each claim about what was read.
pub spec fn Input.holds(self, file: [u8]) -> Bool {
  file.size == @size
    and if @blocks is some(blocks) {
      @unpacks_to(blocks.value, file)
    } else {
      io.holds(@file.name, file)
    }
}

spec fn Input.unpacks_to(self, blocks: Blocks, text: [u8]) -> Bool {
  every io.File.read_exact(file, at, _) returned got {
    file.name != @file.name or if got is some(bytes) { packing.agrees(blocks, at, bytes, text) }
  }
}

// Whether it reads as `text` for as long as the file holds `stored`.
pub spec fn Input.stands_for(self, stored: [u8], text: [u8]) -> Bool {
  text.size == @size
    and if @blocks is some(blocks) {
      packing.all_agree(blocks.value, stored, text)
    } else {
      text == stored
    }
}

// Whether it has every block of a compressed file, or none for a plain one.
pub spec fn Input.has_blocks_of(self, stored: [u8]) -> Bool {
  (@blocks is not none) == packing.is_compressed(stored)
    and if @blocks is some(blocks) { packing.are_all_blocks_of(blocks.value, stored) }
}

pub spec fn Input.is_like(self, other: Input) -> Bool {
  @file.name == other.file.name and @size == other.size and @blocks == other.blocks
}

// A plan is made of offsets, so this refuses a pipe or anything else that isn't a regular file.
pub fn Input.open(path: Path) -> Input {
  file = io.open(path)
  opened_as = file.stat()
  if opened_as.kind is :folder { fail file.error(:is_folder) }
  if opened_as.kind is not :file { fail file.error(:not_file) }

  Input { path, file, opened_as, size: opened_as.size }
}

pub fn Input.name(self) -> Str { @file.name }

pub fn Input.is_same_file(self, other: Input) -> Bool { @opened_as.is_same_file(other.opened_as) }

pub fn Input.read_into(self, start: Size, edit buffer: [u8]) {
  require start + buffer.size <= @size, @blocks is none
  claim every file: List<u8> {
    if succeeds and @holds(file) { buffer == file[start..start + buffer.size] }
  }

  if @file.read_at(start, edit buffer) < buffer.size { fail @changed() }
}

// No record begins with gzip's mark.
pub fn Input.is_compressed(self) -> Bool {
  @file.read_exact(0, 2) is some(mark) and mark == bgzf.magic[..2]
}

pub fn Input.bad_block(self, offset: Size, flaw: bgzf.Flaw) -> BadBlock {
  BadBlock { file: @name(), offset, flaw }
}

// Returns the text of one of the file's blocks.
pub fn Input.unpack(self, blocks: Blocks, index: Size) -> List<u8> {
  require index < blocks.count()
  claim if succeeds {
    blocks.edges[index].text_offset + result.size == blocks.edges[index + 1].text_offset
  }

  claim every whole: List<u8> {
    if succeeds and @unpacks_to(blocks, whole) {
      fastq.is_part_of(result, whole, blocks.edges[index].text_offset)
    }
  }

  claim every stored: List<u8> {
    if succeeds
        and io.holds(@file.name, stored)
        and packing.block_end(stored, blocks.edges[index].offset)
          == blocks.edges[index + 1].offset {
      packing.good_text(stored, blocks.edges[index].offset) is not none
        or packing.text_size(stored, blocks.edges[index].offset) != result.size
    }
  }

  (start, end) = (blocks.edges[index], blocks.edges[index + 1])
  block = @file.read_exact(start.offset, end.offset - start.offset) else fail @changed()
  text = bgzf.unpack(block) else fail @bad_block(start.offset, :damaged)
  if text.size != end.text_offset - start.text_offset { fail @changed() }

  text
}

// Opens the path again, to be read as if the file had been cut to `size`.
pub fn Input.first_bytes(self, size: Size) -> Input {
  require size <= @size
  claim if succeeds {
    result.file.name == @file.name and result.size == size and result.blocks == @blocks
  }

  file = io.open(@path)
  if not file.stat().is_same_file(@opened_as) { fail @changed() }

  Input { path: @path, file, opened_as: @opened_as, size, blocks: @blocks }
}

// Opens the path again, since an open file can't be copied. Fails if it's now another file.
pub fn Input.reopen(self) -> Input {
  claim if succeeds { result.is_like(self) }

  @first_bytes(@size)
}

// Opens the path again, to be read as the text of these blocks.
pub fn Input.text_in(self, take blocks: Blocks) -> Input {
  claim if succeeds {
    result.name() == @name() and result.blocks is some(kept) and kept.value == blocks
  }

  claim every stored: List<u8> {
    if succeeds and packing.are_blocks_of(blocks, stored) {
      result.stands_for(stored, packing.text_in(blocks, stored))
    }
  } by {
    packing.blocks_agree(blocks, stored)
  }

  var text = @reopen()
  text.size = blocks.end().text_offset
  text.blocks = Frozen.of(blocks)
  text
}

// Like `reopen`, for a caller that can do without.
pub fn Input.try_reopen(self) -> Input? {
  claim if result is some(own) { own.is_like(self) }

  @reopen() catch _ { return none }
}

// The failure for a read that doesn't find what an earlier one did.
pub fn Input.changed(self) -> io.Error { @file.error(:changed) }

// A plan for a file that's still being written would leave records out. The jobs will open the file
// by its path, so a plan is no good either if that now leads elsewhere.
pub fn Input.check_unchanged(self) {
  require @blocks is none

  // The reads show that the file ends where the plan does, which the other claims suppose.
  claim every file: List<u8> {
    if succeeds and io.holds(@file.name, file) { @holds(file) }
  }

  // A file system can give the wrong size, so ask for the last byte and one more.
  last = max(@size - 1, 0)
  var tail = [u8(0); 2]
  if last + @file.read_at(last, edit tail) != @size { fail @changed() }

  if @file.stat() != @opened_as or io.stat(@path) != @opened_as { fail @changed() }
}

// Checks one file, or both of a pair.
pub fn check_unchanged(first: Input, second: read Input?) {
  first.check_unchanged()
  if second is some(other) { other.check_unchanged() }
}

// Runs `work`, and then checks that the files haven't changed. A file that's being rewritten can
// look damaged or unfinished, so a change is reported in place of any failure of the work.
pub inline fn unless_changed<T, E>(
  first: Input,
  second: read Input?,
  work: fn() -> T fails E,
) -> T {
  found = work() catch e {
    check_unchanged(first, second)
    fail e
  }

  check_unchanged(first, second)
  found
}

pub spec fn was_unchanged(input: Input) -> Bool {
  any Input.check_unchanged(checked) returned _ { checked.name() == input.name() }
}
