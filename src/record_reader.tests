import system { FakeDisk }
import ./input { Input }
import ./plan { Range }
import ./samples { Damage, PairSample, Sample, damaged, input_of }
import ./verify

with Fs, Disk, FileInfo, FileControl = FakeDisk.new()

fn whole(input: Input) -> List<Range> { [Range { start: 0, end: input.size }] }

fn plain_reader_accepts(reads: Input, mates: read Input?) -> Bool {
  {
    if mates is some(second) {
      verify.confirm_pair(reads, whole(reads), second, whole(second))
    } else {
      verify.confirm(reads, whole(reads))
    }
  } catch verify.Unconfirmed(_) {
    return false
  }

  true
}

fn accepts(reads: Input, mates: read Input?, capacity: Size) -> Bool {
  var reader = RecordReader(Window(reads, capacity), 0)
  second = mates else {
    reader.read_to(reads.size) catch Doubt(_) { return false }
    return true
  }

  var mate_reader = RecordReader(Window(second, capacity), 0)
  reader.read_pairs_to(reads.size, edit mate_reader) catch Doubt(_) { return false }
  mate_reader.is_at_end()
}

test "it accepts just the files that the plain reader does" (
  sample: Sample,
  damage: Damage?,
  size: u8,
) {
  reads = input_of(damaged(sample.text(), [damage]))
  expect accepts(reads, none, 8 * Int(size) + 1) == plain_reader_accepts(reads, none)
}

test "it accepts just the pairs that the plain reader does" (
  sample: PairSample,
  damage: (Damage?, Damage?),
  is_numbered: Bool,
  size: u8,
) {
  (suffix, mate_suffix) = if is_numbered { ("/1", "/2") } else { (" 1:N", " 2:N") }
  (first, second) = sample.files()
  reads = input_of(damaged(first.text(suffix), [damage.0]))
  mates = input_of(damaged(second.text(mate_suffix), [damage.1]), "mates.fq")
  expect accepts(reads, mates, 8 * Int(size) + 1) == plain_reader_accepts(reads, mates)
}

test "it agrees with the plain reader wherever a file ends" {
  text = each("@r\r\n\r\n+\r\n\r\n\r\n", "@r\n\n+\n\n\n", "@\r\nA\r\n+\r\nI\r\r\n")
  for end in 0..=text.size {
    reads = input_of(text[..end])
    expect accepts(reads, none, 4) == plain_reader_accepts(reads, none)
  }
}
