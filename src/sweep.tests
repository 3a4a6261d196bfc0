import system { FakeDisk }
import ./plan { Plan }
import ./samples { Damage, PairSample, Sample, damaged, input_of }
import ./verify

with Fs, Disk, FileInfo, FileControl = FakeDisk.new()

// The plain version: make a plan, and then have the plain reader confirm it.
fn plain_cuts(reads: Input, mates: read Input?, shards: ShardCount) -> List<Cut>? {
  var found: List<Cut> = [file_start]
  if mates is some(second) {
    plan = Plan.of_pair(reads, second, shards) catch _ { return none }
    mate_ranges = try plan.mates
    verify.confirm_pair(reads, plan.reads, second, mate_ranges) catch _ { return none }
    for k, range in plan.reads {
      found.push(Cut { offset: range.end, mate: mate_ranges[k].end })
    }
  } else {
    plan = Plan.of(reads, shards) catch _ { return none }
    verify.confirm(reads, plan.reads) catch _ { return none }
    for range in plan.reads { found.push(Cut { offset: range.end, mate: 0 }) }
  }

  found
}

fn swept(
  reads: Input,
  mates: read Input?,
  shards: ShardCount,
  section_size: SectionSize,
) -> List<Cut>? {
  confirmed_cuts(reads, mates, shards, section_size) catch _ { return none }
}

test "one file gets the plain version's answer" (
  sample: Sample,
  damage: Damage?,
  extra: u8,
  section: u8,
) {
  reads = input_of(damaged(sample.text(), [damage]))
  shards = Int(extra) % 20 + 1
  expect swept(reads, none, shards, 128 * Int(section) + 1) == plain_cuts(reads, none, shards)
}

test "a pair gets the plain version's answer" (
  sample: PairSample,
  damage: (Damage?, Damage?),
  extra: u8,
  section: u8,
) {
  (first, second) = sample.files()
  reads = input_of(damaged(first.text(" 1"), [damage.0]))
  mates = input_of(damaged(second.text(" 2"), [damage.1]), "mates.fq")
  shards = Int(extra) % 20 + 1
  expect swept(reads, mates, shards, 128 * Int(section) + 1) == plain_cuts(reads, mates, shards)
}

test "a pair is confirmed when repeated names mislead the guesses" {
  (short, long) = ("@r\nA\n+\n@\n", "@r\nACGTACGTAC\n+\n@IIIIIIIII\n")
  reads = input_of(short.repeat(8))
  mates = input_of(long.repeat(4) + short.repeat(4), "mates.fq")
  expect confirmed_cuts(reads, mates, 2, each(1, 300))
    == [file_start, Cut { offset: 36, mate: 108 }, Cut { offset: 72, mate: 144 }]
}

// A record of 9 bytes for each letter, which is its name.
fn lettered_records(names: Str) -> Text {
  names.char_list().map(name => "@{name}\nA\n+\nI\n").join("")
}

test "a record without a mate is never confirmed, even between two sections" {
  reads = input_of(lettered_records("abcd"))
  expect swept(reads, input_of(lettered_records("abcd"), "same.fq"), 2, 1) is not none

  mates =
    input_of(lettered_records(each("xabcd", "abxcd", "abcdx", "abbcd", "acd", "")), "mates.fq")
  expect swept(reads, mates, 2, 1) is none
  expect swept(mates, reads, 2, 1) is none
}

// From the second @ of a name on, the rest of a file reads as whole records.
const two_markers = "@a@a\nA\n+\nI\n"

fn in_two_sections(reads: Input, mates: read Input?, middle: Cut) -> List<Cut>? {
  end = Cut { offset: reads.size, mate: mates?.size else 0 }
  {
    done = read_sections(
      reads,
      mates,
      1,
      file_start,
      reads.size,
      last => if last.end == file_start { middle } else { end },
    )

    join(done, end, proof_only(1))
  } catch _ {
    return none
  }
}

test "sections are confirmed only if they meet between two records" {
  reads = input_of(two_markers.repeat(3))
  for offset in 1..reads.size {
    is_confirmed = in_two_sections(reads, none, Cut { offset, mate: 0 }) is not none
    expect is_confirmed == (offset % two_markers.size == 0)
  }
}

test "a pair's sections are confirmed only if they meet at the same record of both files" {
  (reads, mates) = (input_of(two_markers.repeat(3)), input_of(two_markers.repeat(3), "mates.fq"))
  offset = each(1..reads.size)
  for mate in 0..=mates.size {
    is_confirmed = in_two_sections(reads, mates, Cut { offset, mate }) is not none
    expect is_confirmed == (offset % two_markers.size == 0 and mate == offset)
  }
}

test "a cut isn't confirmed if the search puts it before or after where the read did" {
  reads = input_of(two_markers.repeat(3))
  var window = Window(reads)
  proposed = each(1..=reads.size)
  for offset in 0..=reads.size {
    if offset == proposed.round_up(two_markers.size) {
      expect compare_with_search(edit window, proposed, offset) succeeds
    } else {
      expect compare_with_search(edit window, proposed, offset) fails Doubt.misplaced_cut
    }
  }
}

fn stop_of(reads: Input, mates: read Input?, section_size: SectionSize) -> Cut? {
  _ = confirmed_cuts(reads, mates, 3, section_size) catch Stopped(stopped) { return stopped.at }
  none
}

// The plain reader takes over from there, so a later place would hide the flaw, a place between
// other records would get a good pair refused, and a much earlier one would be slow.
test "it stops at a pair of records just before the first flaw, even after wrong guesses" {
  names = each("abcdefghijklmnopqrst", "aaaaaaaaaaaaaaaaaaaa", "abcdefghiiiiiiiiiiii")
  (flaw, at) = (each("@z\nA\n+\nI\n", "@a\n7\n+\nI\n", "\0"), each(3..17))
  (before, after) = (lettered_records(names[..at]), lettered_records(names[at + 1..]))
  good = input_of(lettered_records(names).replace("A\n+\nI", "AC\n+\nII"))
  bad = input_of(before + flaw + after, "bad.fq")
  stop = stop_of(good, bad, 20) else panic("it's damaged")
  expect stop.offset % 11 == 0 and stop.mate == stop.offset / 11 * 9
  expect at - 4 <= stop.mate / 9 <= at

  other = stop_of(bad, good, 20) else panic("it's damaged")
  expect other.mate % 11 == 0 and other.offset == other.mate / 11 * 9
  expect at - 4 <= other.offset / 9 <= at
}

test "the earliest doubt stops it, whichever core has one first" {
  reads = input_of(lettered_records("abcdefghijkl"))
  mates = input_of(lettered_records("abcdxfghyjzl"), "mates.fq")
  simulate(only: [], () => {
    expect stop_of(reads, mates, 1) == Cut { offset: 36, mate: 36 }
  })
}

test "a pair is confirmed when the guesses go wrong only after some sections" {
  names = "abcdefgh"[..each(0..8)] + "r".repeat(8)
  reads = input_of(lettered_records(names))
  mates = input_of(lettered_records(names).replace("A\n+\nI", "AC\n+\nII"), "mates.fq")
  shards = each(1, 3, 99)
  expect swept(reads, mates, shards, each(1, 20)) is some(cuts)
    and cuts == plain_cuts(reads, mates, shards)
}

test "one file's first doubt is looked for only from the offset on" {
  input =
    input_of("\0" + lettered_records("abcdefghij") + "@k\n7\n+\nI\n" + lettered_records("lmnopq"))
  expect first_doubt(input, 28, 1) is some(offset) and offset is 73 | 82 | 91
  expect first_doubt(input, 127, 1) is none
}
