// READS and MATES taken together: places in both, and the words for claims about both.
import ./fastq { are_pairs, are_records }
import ./input { Input }

// Offsets with as many records before them in each file. Without MATES, `mate` is 0.
pub data Cut { offset: Size, mate: Size }

pub const file_start = Cut { offset: 0, mate: 0 }

// What READS holds, and MATES if there is one.
pub data Contents { reads: List<u8>, mates: List<u8>? }

pub spec fn Contents.are_in(self, reads: Input, mates: read Input?) -> Bool {
  reads.holds(@reads)
    and if mates is some(input) {
      @mates is some(file) and input.holds(file)
    } else {
      @mates is none
    }
}

// Whether there are only whole records between two cuts, and with MATES, only pairs.
pub spec fn Contents.are_whole(self, from: Cut, to: Cut) -> Bool {
  opaque

  mates = @mates else return are_records(@reads, from.offset, to.offset)
  are_pairs(@reads, from.offset, to.offset, mates, from.mate, to.mate)
}

pub spec fn Contents.end(self) -> Cut { Cut { offset: @reads.size, mate: @mates?.size else 0 } }

// Whether a plain read from the start would come to each of the cuts, and to the end of both files.
pub spec fn Contents.confirm(self, cuts: [Cut]) -> Bool {
  opaque

  claim if result { fastq.is_valid(@reads) }

  @are_whole(file_start, @end()) and every cut in cuts { @are_whole(file_start, cut) }
}

pub proof fn parts_join(files: Contents, start: Cut, middle: Cut, end: Cut) {
  require files.are_whole(start, middle), files.are_whole(middle, end)

  about files.are_whole(start, middle), files.are_whole(middle, end)
  claim files.are_whole(start, end)
}

pub proof fn part_between(files: Contents, from: Cut, to: Cut) {
  require files.are_whole(file_start, from),
    files.are_whole(file_start, to),
    from.offset <= to.offset
  claim files.are_whole(from, to)
  claim if files.mates is not none {
    from.mate <= to.mate and (from.mate == to.mate) == (from.offset == to.offset)
  }

  if files.mates is some(mates) {
    fastq.pairs_split(files.reads, 0, from.offset, to.offset, mates, 0, from.mate, to.mate)
  } else {
    fastq.records_split(files.reads, 0, from.offset, to.offset)
  }
}

pub proof fn cuts_make_shards(files: Contents, cuts: [Cut]) {
  require files.confirm(cuts), cuts.first()?.offset == 0, cuts.last()?.offset == files.reads.size
  require every i in 1..cuts.size { cuts[i - 1].offset < cuts[i].offset }
  claim every i in 1..cuts.size { files.are_whole(cuts[i - 1], cuts[i]) }
  claim if files.mates is some(file) {
    cuts.first()?.mate == 0
      and cuts.last()?.mate == file.size
      and every i in 1..cuts.size { cuts[i - 1].mate < cuts[i].mate }
  }

  prove files.are_whole(file_start, file_start)

  part_between(files, file_start, cuts[0])
  part_between(files, cuts[cuts.size - 1], files.end())
  prove every i in 1..cuts.size {
    files.are_whole(cuts[i - 1], cuts[i])
      and (files.mates is none or cuts[i - 1].mate < cuts[i].mate)
  } by {
    part_between(files, cuts[i - 1], cuts[i])
  }
}
