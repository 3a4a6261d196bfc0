import gzip
import system { FakeDisk }
import ./bgzf { Flaw }
import ./packed_samples { block_of, five_block_file, five_blocks }
import ./samples { input_of }

with Fs, Disk, FileInfo, FileControl = FakeDisk.new()

fn edges_in(file: [u8], first: Size = 0, enough: Int? = none) -> List<(Size, Size)> {
  find_blocks(input_of(file), first, enough).edges.map(edge => (edge.offset, edge.text_offset))
}

fn flaw_in(file: [u8]) -> (Size, Flaw)? {
  _ = edges_in(file) catch BadBlock(found) { return (found.offset, found.flaw) }
  none
}

test "every block is found, empty or not" {
  expect edges_in(five_block_file) == [(0, 0), (51, 20), (94, 32), (122, 32), (185, 64), (213, 64)]
}

test "a walk that has enough text reads no further" {
  expect edges_in(five_block_file[..100], 51, 12) == [(51, 0), (94, 12)]
  expect edges_in(five_block_file[..185], 51, 13) == [(51, 0), (94, 12), (122, 12), (185, 44)]
}

test "a block or a BC field inside another extra field isn't taken for one" {
  decoy = concat(["XY\u{1c}\0", five_blocks[4]])
  block = block_of("text", decoy, decoy)
  expect edges_in(block + five_blocks[4]) == [(0, 0), (block.size, 4), (block.size + 28, 4)]
}

test "a file that's cut anywhere but after an empty block is refused" {
  for size in 1..five_block_file.size {
    block = [0, 51, 94, 122, 185].last_where(offset => offset < size) else panic("0 is below")
    match size {
      122 => expect flaw_in(five_block_file[..size]) is none
      51 | 94 | 185 => expect flaw_in(five_block_file[..size]) == (block, :not_empty)
      else => expect flaw_in(five_block_file[..size]) == (block, :unfinished)
    }
  }
}

test "other gzip data is refused, even after BGZF blocks" {
  other = each(gzip.compress("text"), block_of("text").replace("BC", "RA"))
  expect flaw_in(other) == (0, :other_gzip)
  expect flaw_in(concat([five_block_file, other, five_block_file])) == (213, :other_gzip)
}

test "nothing but blocks may follow the first" {
  expect flaw_in(concat([five_block_file, each("\0", "@r\nA\n+\nI\n")])) == (213, :no_header)
}

test "a block that gives a wrong size for itself is the one that's blamed" {
  var file = copy five_block_file
  for size in 0..60 {
    file[51 + 16] = u8(size)
    if size != 42 { expect flaw_in(file) == (51, :damaged) }
  }
}

test "a block that wrongly says it's empty, or says it has too much text, is refused" {
  var file = copy five_block_file
  file.store_le32(90, each(0, 65_537))
  expect flaw_in(file) == (51, :damaged)
}
