import system { FakeDisk }
import ./samples { input_of }

with Fs, Disk, FileInfo, FileControl = FakeDisk.new()

// Spaces in a table stand for tabs.
fn shard_in(text: Str, number: Int, is_mate: Bool = false) -> Shard {
  find_shard(input_of(text.replace(" ", "\t")), number, is_mate)
}

fn flaw_in(text: Str, number: Int = 1, is_mate: Bool = false) -> Flaw? {
  _ = shard_in(text, number, is_mate) catch BadPlan(found) { return found.flaw }
  none
}

fn shard_of(start: Size, end: Size, text_size: Size, position: (Size, Size)? = none) -> Shard {
  Shard {
    range: Range { start, end },
    position: position.map(((block, skip)) => Position { block, skip }),
    text_size,
  }
}

const single = "shard start end"
const paired = "shard start end mate_start mate_end"

test "each file's shard comes from its own columns" {
  expect shard_in("{single}\n1 0 5\n2 5 9\n", 1) == shard_of(0, 5, 9)
  expect shard_in("{single} block skip\n1 0 5 0 0\n2 5 9 3 4\n", 2) == shard_of(5, 9, 9, (3, 4))

  both = "{paired} block skip mate_block mate_skip\n1 0 5 0 6 0 0 0 0\n2 5 8 6 9 1 2 3 4\n"
  expect shard_in(both, 2) == shard_of(5, 8, 8, (1, 2))
  expect shard_in(both, 2, true) == shard_of(6, 9, 9, (3, 4))

  first = "{paired} block skip\n1 0 5 0 6 28 0\n"
  expect shard_in(first, 1) == shard_of(0, 5, 5, (28, 0))
  expect shard_in(first, 1, true) == shard_of(0, 6, 6)

  second = "{paired} mate_block mate_skip\n1 0 5 0 6 28 0\n"
  expect shard_in(second, 1) == shard_of(0, 5, 5)
  expect shard_in(second, 1, true) == shard_of(0, 6, 6, (28, 0))
}

test "a pair's shards come from one row, which has to have both" {
  both = "{paired} mate_block mate_skip\n1 0 5 0 6 0 0\n2 5 8 6 9 3 4\n"
  expect find_pair(input_of(both.replace(" ", "\t")), 2)
    == (shard_of(5, 8, 8), shard_of(6, 9, 9, (3, 4)))
  expect find_pair(input_of("shard\tstart\tend\n1\t0\t5\n"), 1) fails BadPlan { flaw: :no_pair, .. }
}

test "a table may be longer than the buffer" {
  var text = "{single}\n"
  for number in 1..=3000 { text.add("{number} {number - 1} {number}\n") }
  expect shard_in(text, 2999) == shard_of(2998, 2999, 3000)
}

test "only the headers that planning prints are accepted" {
  header = each(
    "",
    single,
    "{single}\r\n",
    "{single} \n",
    "shard end start\n",
    "{single} block\n",
    "{single} mate_block mate_skip\n",
    "{single} block skip mate_start mate_end\n",
  )
  expect flaw_in(header) == :wrong_header
}

fn flaw_after_first_row(rest: Str) -> Flaw? { flaw_in("{paired}\n1 0 5 0 6\n{rest}") }

test flaw_after_first_row {
  "2 5 8 6 9\n"                   => none
  "2 5 8 6 9"                     => :malformed_row(3)
  "2 5 8 6 9\r\n"                 => :malformed_row(3)
  "2 5 8 6\n"                     => :malformed_row(3)
  "2 5 8 6 9 9\n"                 => :malformed_row(3)
  "2 5 8 6 \n"                    => :malformed_row(3)
  "2 5 8 6 +9\n"                  => :malformed_row(3)
  "2 5 8 6 09\n"                  => :malformed_row(3)
  "2 5 8 6 9000000000000000000\n" => :malformed_row(3)
  "\n"                            => :malformed_row(3)
  "1 5 8 6 9\n"                   => :wrong_number(3)
  "3 5 8 6 9\n"                   => :wrong_number(3)
  "2 4 8 6 9\n"                   => :wrong_range(3)
  "2 6 8 6 9\n"                   => :wrong_range(3)
  "2 5 5 6 9\n"                   => :wrong_range(3)
  "2 5 8 5 9\n"                   => :wrong_range(3)
  "2 5 8 7 9\n"                   => :wrong_range(3)
  "2 5 8 6 6\n"                   => :wrong_range(3)
}

test "the first ranges start at 0" {
  expect flaw_in("{paired}\n{each("1 1 5 0 6", "1 0 5 1 6")}\n") == :wrong_range(2)
}

test "a shard that the plan doesn't have is refused" {
  expect flaw_in("{single}\n") == :no_such_shard(1, 0)
  expect flaw_in("{single}\n1 0 5\n", 1, true) == :no_mates
  for number in [-1, 0, 2] {
    expect flaw_in("{single}\n1 0 5\n", number) == :no_such_shard(number, 1)
  }
}
