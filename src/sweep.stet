// Makes a plan and confirms it in a single read of every record, on all cores.
//
// The files are divided into sections, each of which one core reads. The first starts at the start,
// and each has to end exactly where the next begins, in both files. So together they have the same
// records as one read from the start would see, however their ends were chosen. Each cut in READS
// has to be where both this read and the search near the cut put it.
import cores
import io
import ./balance { even_cut_after, is_next_cut }
import ./bgzf { BadBlock }
import ./contents { Contents, Cut, file_start }
import ./cuts { ShardCount, next_even_cut }
import ./fastq { are_records, is_valid }
import ./input { Input }
import ./line_numbers
import ./mate_search
import ./probe
import ./record_reader { Doubt, RecordReader }
import ./window { Window, bulk_capacity }

type Section { start: Cut, end: Cut }

// The sections before `at` were confirmed, and the one from there wasn't. Either the first flaw is
// in that section or just after it, or its end in MATES was a wrong guess.
pub data Stopped { at: Cut, may_be_wrong_guess: Bool = false }

// Whether a plain read from the section's start would come to each of the cuts, and to the
// section's end.
spec fn is_sound(files: Contents, section: Section, cuts: [Cut]) -> Bool {
  files.are_whole(section.start, section.end)
    and every cut in cuts { files.are_whole(section.start, cut) }
}

// Whether they're just the cuts that the even cuts inside the section lead to.
spec fn are_all_cuts(file: [u8], shards: Int, section: Section, cuts: [Cut]) -> Bool {
  (cuts.last() else section.start).offset <= section.end.offset
    and balance.are_all_cuts(
      file,
      shards,
      section.start.offset,
      cuts.map(cut => Int(cut.offset)),
      section.end.offset,
    )
}

spec fn are_confirmed(reads: Input, mates: read Input?, shards: Int, cuts: [Cut]) -> Bool {
  every files: Contents {
    if files.are_in(reads, mates) {
      files.confirm(cuts) and every i in 1..cuts.size {
        is_next_cut(files.reads, shards, cuts[i - 1].offset, cuts[i].offset)
      }
    }
  }
}

pub type SectionSize = Size where it >= 1

const default_section_size = 32 * 1024 * 1024

// Sections shrink toward the end of the file, by up to this factor, so that the cores finish
// together.
const taper = 16

// Checks that the search near `proposed` also puts the cut at `offset`.
fn compare_with_search(edit window: Window, proposed: Size, offset: Size) {
  claim if succeeds {
    any probe.boundary_from(_, from) returned searched {
      from == proposed and searched.offset == offset
    }
  }

  claim if succeeds { window.follows(old window) }
  claim every file: List<u8> {
    if succeeds and (old window).shows(file) and is_valid(file) {
      proposed <= offset
        and are_records(file, 0, offset)
        and every at in proposed..offset { not are_records(file, 0, at) }
    }
  }

  searched = probe.boundary_from(edit window, proposed)
  if searched.offset != offset { fail Doubt.misplaced_cut }

  prove every file: List<u8> {
    if (old window).shows(file) and is_valid(file) {
      every at in proposed..offset { not are_records(file, 0, at) }
    }
  } by {
    probe.no_boundary_is_skipped(searched, file, proposed)
  }
}

// Returns the cuts after the section's start, up to and including its end.
fn read_section(
  reads: Input,
  mates: read Input?,
  shards: ShardCount,
  section: Section,
) -> List<Cut> {
  require section.start.offset <= reads.size, section.start.mate <= (mates?.size else 0)
  claim every files: Contents {
    if succeeds and files.are_in(reads, mates) { is_sound(files, section, result) }
  }

  claim every file: List<u8> {
    if succeeds and reads.holds(file) and is_valid(file) {
      are_all_cuts(file, shards, section, result)
    }
  }

  claim if succeeds {
    every cut in result { compare_with_search(offset: cut.offset) returned _ }
  }

  var reader = RecordReader(Window(reads, bulk_capacity), section.start.offset)
  var mate_reader: RecordReader? = none
  if mates is some(input) {
    mate_reader = RecordReader(Window(input, bulk_capacity), section.start.mate)
  }

  var found = List<Cut>(), reached = section.start
  while reached.offset < section.end.offset {
    spec last_cut = found.last() else section.start

    invariant every files: Contents {
      if files.are_in(reads, mates) { is_sound(files, Section { ..section, end: reached }, found) }
    }

    invariant every file: List<u8> {
      if reads.holds(file) and is_valid(file) {
        are_all_cuts(file, shards, Section { ..section, end: last_cut }, found)
      }
    }

    invariant reached == last_cut
      or (last_cut.offset <= section.end.offset <= reached.offset
        and section.end.offset < even_cut_after(reads.size, shards, last_cut.offset))

    invariant (mates is none) == (mate_reader is none)
    invariant reader.position == reached.offset and reader.window.is_on(reads)
    invariant if mates is some(input) {
      mate_reader is some(second) and second.position == reached.mate and second.window.is_on(input)
    }

    proposed = next_even_cut(reads.size, shards, reached.offset)
    limit = min(proposed, section.end.offset)
    if edit mate_reader is some(second) {
      reader.read_pairs_to(limit, edit second)
    } else {
      reader.read_to(limit)
    }

    spec last = reached
    reached = Cut { offset: reader.position, mate: mate_reader?.position else 0 }
    prove every files: Contents {
      if files.are_in(reads, mates) { files.are_whole(last, reached) }
    }

    if proposed <= section.end.offset {
      compare_with_search(edit reader.window, proposed, reached.offset)
      found.push(reached)
    }
  }

  if reached != section.end {
    fail Stopped { at: section.start, may_be_wrong_guess: section.end.offset < reads.size }
  }

  found
}

// Guesses the offset in `mates` that matches `offset`, on the basis that the two files go on at the
// rate that they did in the `last` section. What's left of them would be a poor guide, since one
// file may have a lane too many.
fn guess_mate(edit reads: Window, mates: Input, last: Section, offset: Size) -> Size {
  size = reads.input.size
  if offset == size { return mates.size }

  (start, length) = (last.end.mate, offset - last.end.offset)
  average = mates.size.mul_div(length, size, :floor) else never

  // Before the first section, only the average rate is known.
  recent = (start - last.start.mate).mul_div(length, last.end.offset - last.start.offset, :floor)
  distance = min(recent else average, mates.size - start)
  end = min(start + 2 * max(distance, average), mates.size)

  // If the name isn't there, the section is still worth reading, since it may find a flaw that
  // explains why. Giving it all of MATES leaves nothing for later guesses to search.
  mate_search.guess(edit reads, offset, mates, start, start + distance, end) else mates.size
}

// Returns where the section from `start` ends in READS.
fn section_end_offset(edit reads: Window, start: Size, section_size: SectionSize) -> Size {
  left = reads.input.size - start
  length = (left / taper).clamp(section_size.ceil_div(taper), section_size)
  probe.boundary_from(edit reads, start + min(length, left)).offset
}

fn guess_section_end(
  reads: Input,
  mates: read Input?,
  last: Section,
  section_size: SectionSize,
) -> Cut {
  var window = Window(reads)
  offset = section_end_offset(edit window, last.end.offset, section_size)
  Cut {
    offset,
    mate: if mates is some(input) { guess_mate(edit window, input, last, offset) } else { 0 },
  }
}

// A section that has been read without a doubt, and the cuts that were found in it.
type Swept { section: Section, cuts: List<Cut> }

// Returns the files' start and then each section's cuts, if the sections run from there to `end`.
fn join(swept: [Swept], end: Cut, shards: ProofOnly<Int>) -> List<Cut> {
  claim every file: List<u8> {
    if succeeds and (every done in swept { are_all_cuts(file, shards, done.section, done.cuts) }) {
      every i in 1..result.size {
        is_next_cut(file, shards, result[i - 1].offset, result[i].offset)
      }
    }
  }

  claim every files: Contents {
    if succeeds and (every done in swept { is_sound(files, done.section, done.cuts) }) {
      is_sound(files, Section { start: file_start, end }, result)
    }
  }

  var found: List<Cut> = [file_start], reached = file_start
  for done in swept {
    invariant every files: Contents {
      if (every each in swept { is_sound(files, each.section, each.cuts) }) {
        is_sound(files, Section { start: file_start, end: reached }, found)
      }
    }

    invariant every file: List<u8> {
      if (every each in swept { are_all_cuts(file, shards, each.section, each.cuts) }) {
        last = found[found.size - 1].offset
        are_records(file, 0, last)
          and last <= reached.offset < even_cut_after(file.size, shards, last)
          and every i in 1..found.size {
            is_next_cut(file, shards, found[i - 1].offset, found[i].offset)
          }
      }
    }

    if done.section.start != reached { fail Stopped { at: reached } }

    found.extend(done.cuts)
    reached = done.section.end
  }

  if reached != end { fail Stopped { at: reached } }

  found
}

spec fn are_sound(reads: Input, mates: read Input?, shards: Int, swept: [Swept]) -> Bool {
  (every files: Contents {
    if files.are_in(reads, mates) {
      every done in swept { is_sound(files, done.section, done.cuts) }
    }
  })
    and every file: List<u8> {
      if reads.holds(file) and is_valid(file) {
        every done in swept { are_all_cuts(file, shards, done.section, done.cuts) }
      }
    }
}

// Reads sections from `first` to the offset `end` in READS. `section_end` chooses where a section
// ends, given the one before, which at first is empty. The fold is in order, so the earliest doubt
// stops it.
fn read_sections(
  reads: Input,
  mates: read Input?,
  shards: ShardCount,
  first: Cut,
  end: Size,
  section_end: concurrent fn(Section) -> Cut fails io.Error | BadBlock | probe.NoBoundary,
) -> List<Swept> {
  claim if succeeds { are_sound(reads, mates, shards, result) } except [section_end]

  (swept, _) = cores.fold_stream(
    Section { start: first, end: first },
    (edit last) => {
      start = last.end
      if start.offset >= end { return none }

      last = Section {
        start,
        end: section_end(last) catch probe.NoBoundary(_) { fail Stopped { at: start } },
      }

      last
    },
    :in_order,
    List<Swept>(),
    (take section) => {
      cuts = read_section(reads, mates, shards, section) catch e {
        match e {
          io.Error(error) => fail error
          BadBlock(problem) => fail problem
          Stopped(stopped) => fail stopped
          probe.NoBoundary(_) | Doubt(_) => fail Stopped { at: section.start }
        }
      }

      Swept { section, cuts }
    },
    (edit all, take done) => all.push(done),
  )

  swept
}

// Finds the ends of the same sections without guessing, at the cost of another read of both files.
// It leaves any flaw between the files' ends for a section to find, since that shows where the
// first is.
fn counted_section_ends(reads: Input, mates: Input, section_size: SectionSize) -> List<Cut> {
  // A file that's cut short can be refused without that read.
  var window = Window(reads), mate_window = Window(mates)
  _ = probe.boundary_from(edit window, reads.size)
  _ = probe.boundary_from(edit mate_window, mates.size)

  var offsets = List<Size>(), offset: Size = 0
  while offset < reads.size {
    offset = section_end_offset(edit window, offset, section_size) catch probe.NoBoundary(_) {
      reads.size
    }

    offsets.push(offset)
  }

  located = line_numbers.locate(mates, line_numbers.lines_at(reads, offsets))
  var ends = List<Cut>()
  for k, location in located.locations {
    ends.push(Cut { offset: offsets[k], mate: location.offset(edit mate_window) })
  }

  ends
}

// Reads every section again, after a wrong guess at the end of the one from `stop`.
fn read_counted_sections(
  reads: Input,
  mates: Input,
  shards: ShardCount,
  stop: Cut,
  section_size: SectionSize,
) -> List<Swept> {
  claim if succeeds { are_sound(reads, mates, shards, result) }

  ends = counted_section_ends(reads, mates, section_size) catch probe.NoBoundary(_) {
    fail Stopped { at: stop }
  }

  // Any flaw is after `stop`, so that part goes first.
  later = read_sections(reads, mates, shards, stop, reads.size, last => end_after(ends, last.end))
  read_sections(reads, mates, shards, file_start, stop.offset, last => end_after(ends, last.end))
    + later
}

fn end_after(ends: [Cut], start: Cut) -> Cut {
  ends[ends.partition_point(end => end.offset <= start.offset)]
}

// Returns every cut, with both ends of the files. `Stopped` only means that they aren't confirmed.
pub fn confirmed_cuts(
  reads: Input,
  mates: read Input?,
  shards: ShardCount,
  section_size: SectionSize = default_section_size,
) -> List<Cut> {
  claim if succeeds { are_confirmed(reads, mates, shards, result) }

  swept = read_sections(
    reads,
    mates,
    shards,
    file_start,
    reads.size,
    last => guess_section_end(reads, mates, last, section_size),
  ) catch Stopped(stopped) {
    if not stopped.may_be_wrong_guess { fail stopped }
    read_counted_sections(reads, mates else fail stopped, shards, stopped.at, section_size)
  }

  join(swept, Cut { offset: reads.size, mate: mates?.size else 0 }, proof_only(shards))
}

// Reads one file from the record at `offset` on. Returns where the first section with a doubt
// starts, or none if they're all whole records.
pub fn first_doubt(
  input: Input,
  offset: Size,
  section_size: SectionSize = default_section_size,
) -> Size? {
  _ = read_sections(
    input,
    none,
    1,
    Cut { offset, mate: 0 },
    input.size,
    last => guess_section_end(input, none, last, section_size),
  ) catch Stopped(stopped) {
    return stopped.at.offset
  }

  none
}
