import system { FakeDisk }
import ./samples { input_of }

with Fs, Disk, FileInfo, FileControl = FakeDisk.new()

// It has 11 bytes, and its quality line starts at byte 8.
const record = "@a\nAC\n+\n@a\n"

fn shards_of(bounds: [(Size, Size)]) -> List<Range> {
  bounds.map(((start, end)) => Range { start, end })
}

test "of all the ways to cut a file in two, only those between records are confirmed" {
  input = input_of(record.repeat(3))
  for cut in 0..=33 {
    shards = shards_of([(0, cut), (cut, 33)])
    if cut % 11 == 0 {
      expect confirm(input, shards) succeeds
    } else {
      expect confirm(input, shards) fails Unconfirmed { flaw: :not_as_planned, .. }
    }
  }
}

test "a plan that leaves a record out, or has it twice, isn't confirmed" {
  input = input_of(record.repeat(3))
  wrong = each(
    shards_of([(0, 11), (22, 33)]),
    shards_of([(0, 22), (11, 33)]),
    shards_of([(11, 22), (22, 33)]),
    shards_of([(0, 11), (11, 22)]),
  )

  right = shards_of([(0, 11), (11, 33)])
  expect confirm(input, wrong) fails Unconfirmed { flaw: :not_as_planned, .. }
  expect confirm_pair(input, wrong, input, right) fails Unconfirmed { flaw: :not_as_planned, .. }
  expect confirm_pair(input, right, input, wrong) fails Unconfirmed { flaw: :not_as_planned, .. }
}

test "a plan that sends mates to different jobs isn't confirmed" {
  input = input_of(record.repeat(3))
  early = shards_of([(0, 11), (11, 33)])
  late = shards_of([(0, 22), (22, 33)])
  expect confirm_pair(input, early, input, early) succeeds
  expect confirm_pair(input, early, input, late) fails Unconfirmed { flaw: :not_as_planned, .. }
  expect confirm_pair(input, late, input, early) fails Unconfirmed { flaw: :not_as_planned, .. }
}

test "a plan that leaves out the end of just one file isn't confirmed" {
  (short, long) = (input_of(record), input_of(record.repeat(2), "long.fq"))
  first = shards_of([(0, 11)])
  expect confirm_pair(short, first, long, first) fails Unconfirmed { flaw: :not_as_planned, .. }
  expect confirm_pair(long, first, short, first) fails Unconfirmed { flaw: :not_as_planned, .. }
}

fn flaw_in(second_record: Str) -> (Size, Flaw)? {
  input = input_of(record + second_record)
  confirm(input, shards_of([(0, input.size)])) catch Unconfirmed(found) {
    return (found.line, found.flaw)
  }

  none
}

test "each flaw is reported with its line" {
  expect flaw_in("@b\r\n\r\n+b\r\n\r\n") is none
  expect flaw_in("\n") == (5, :no_name)
  expect flaw_in("@b c\0\nAC\n+\nII\n") == (5, :control_byte)
  expect flaw_in("@b\nAC\n+\r\r\nII\n") == (7, :control_byte)
  expect flaw_in("@b\nA7\n+\nII\n") == (6, :bad_dna)
  expect flaw_in("@b\nAC\nAC\n+\n") == (7, :no_separator)
  expect flaw_in("@b\nAC\n+\nI \n") == (8, :bad_quality)
  expect flaw_in("@b\nAC\n+\nIII\n") == (8, :wrong_length)
  expect flaw_in("@b\nAC\n+\n") == (7, :cut_short)
}

fn expect_model_verdict(file: [u8]) {
  input = input_of(file)
  whole = shards_of([(0, input.size)])
  if samples.model_names(file) is none {
    expect confirm(input, whole) fails Unconfirmed { .. }
    expect confirm_pair(input, whole, input, whole) fails Unconfirmed { .. }
  } else {
    expect confirm(input, whole) succeeds
    expect confirm_pair(input, whole, input, whole) succeeds
  }
}

test "every byte value in every place of a record gets the model's verdict" {
  var file = copy each(record, "@\r\nA\r\n+\r\nI", "@a b\nA\n+a b\nI\n").bytes
  at = each(0..file.size)
  for value in 0..256 {
    file[at] = u8(value)
    expect_model_verdict(file)
  }
}
