import system { FakeDisk }
import ./samples { Sample, input_of }

with Fs, Disk, FileInfo, FileControl = FakeDisk.new()

fn boundary_in(input: Input, proposed: Size) -> Boundary {
  var window = Window(input)
  boundary_from(edit window, proposed)
}

test "it finds the first boundary at or after any offset" (sample: Sample, position: u16) {
  input = input_of(sample.text())
  offsets = sample.boundaries()
  var proposals = [Int(position) % (input.size + 1)] + offsets
  for offset in offsets[1..] { proposals.push(offset - 1) }
  for offset in offsets[..offsets.size - 1] { proposals.push(offset + 1) }

  for proposed in proposals {
    index = offsets.count(offset => offset < proposed)
    found = boundary_in(input, proposed)
    expect found.offset == offsets[index]
    expect found.record_before == offsets.get(index - 1)
  }
}

test "from every byte of a file whose quality lines all look like names" {
  input = input_of("@a\nAC\n+\n@a\n".repeat(5))
  for proposed in 0..=input.size {
    expect boundary_in(input, proposed).offset == proposed.round_up(11)
  }
}

test "a record may be longer than many pages" {
  record = "@long\n{"A".repeat(50_000)}\n+\n{"@".repeat(50_000)}\n"
  input = input_of(record.repeat(2))
  expect boundary_in(input, each(3, 30_000, 70_000)).offset == record.size
}

// Its record is wrapped at four letters, and four of the quality lines read as a record themselves.
test "a record that's imitated inside a wrapped one is never used" {
  whole = "@r\nACGT\n+\nIIII\n"
  wrapped = "@w\n{"ACGT\n".repeat(6)}+\nIIII\n@III\nACGC\n+III\nIIII\nIIII\n"
  input = input_of(whole + wrapped + whole)
  for proposed in 1..=whole.size + wrapped.size {
    expect boundary_in(input, proposed) fails NoBoundary { place: :middle, .. }
  }
}

test "no cut is made beside a record that has lost a line" {
  whole = "@r\nACGT\n+\n@III\n"
  damaged = each("ACGT\n+\n@III\n", "@r\n+\n@III\n", "@r\nACGT\n@III\n", "@r\nACGT\n+\n")
  input = input_of(whole.repeat(3) + damaged + whole.repeat(3))
  for proposed in 2 * whole.size + 1..=3 * whole.size + damaged.size {
    expect boundary_in(input, proposed) fails NoBoundary { place: :middle, .. }
  }
}

test "no cut is made beside a name or a separator that holds a control byte" {
  whole = "@r c\nACGT\n+r c\n@III\n"
  var bytes = whole.repeat(5).into_bytes()
  bytes[2 * whole.size + each(1, 2, 11, 12)] = each(0, '\r', 31)
  input = input_of(bytes)
  for proposed in whole.size + 1..=3 * whole.size {
    expect boundary_in(input, proposed) fails NoBoundary { place: :middle, .. }
  }
}

test "a file that's cut short anywhere in a record has no boundary at its end" {
  record = "@r\nACGT\n+\n@III\n"
  for kept in 1..record.size - 1 {
    input = input_of(record.repeat(2) + record[..kept])
    expect boundary_in(input, input.size) fails NoBoundary { place: :end, .. }
  }
}

test "other formats are refused at their start" {
  expect boundary_in(input_of(">chr1\nACGT\n"), 0) fails NoBoundary { place: :start, .. }
  expect boundary_in(input_of([0x1f, 0x8b, 8, 0]), 0) fails NoBoundary { place: :start, .. }
}

test "one changed byte never moves a cut into a record" (sample: Sample, position: u16, which: u8) {
  var bytes = sample.text().into_bytes()
  if bytes.is_empty() { return }

  damaged_at = Int(position) % bytes.size
  bytes[damaged_at] = "\n@+A \r"[Int(which) % 6]
  input = input_of(bytes)
  boundaries = sample.boundaries()
  for proposed in max(damaged_at - 30, 0)..=min(damaged_at + 30, input.size) {
    found = boundary_in(input, proposed) catch NoBoundary(_) { continue }
    expect boundaries.has(found.offset)
  }
}
