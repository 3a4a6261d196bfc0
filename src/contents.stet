// READS and MATES taken together: places in both, and the words for claims about both.
part proofs/contents

import ./fastq { are_pairs, are_records, follows_lines, line_number }
import ./input { Input }
import ./packing

// Offsets with as many records before them in each file. Without MATES, `mate` is 0.
pub data Cut { offset: Size, mate: Size }

pub const file_start = Cut { offset: 0, mate: 0 }

// What READS holds, and MATES if there is one.
pub data Contents { reads: List<u8>, mates: List<u8>? }

pub spec fn Contents.are_in(self, reads: Input, mates: read Input?) -> Bool {
  reads.holds(@reads)
    and if mates is some(input) {
      @mates is some(file) and input.holds(file)
    } else {
      @mates is none
    }
}

// Whether these are the texts of two files, each of which may be compressed.
pub spec fn Contents.are_text_of(self, stored: Contents) -> Bool {
  @reads == packing.text_of(stored.reads)
    and if stored.mates is some(file) {
      @mates is some(text) and text == packing.text_of(file)
    } else {
      @mates is none
    }
}

pub spec fn Contents.have_bad_block(self) -> Bool {
  packing.has_bad_block(@reads) or @mates is some(file) and packing.has_bad_block(file)
}

// Whether there are only whole records between two cuts, and with MATES, only pairs.
pub spec fn Contents.are_whole(self, from: Cut, to: Cut) -> Bool {
  opaque

  mates = @mates else return are_records(@reads, from.offset, to.offset)
  are_pairs(@reads, from.offset, to.offset, mates, from.mate, to.mate)
}

pub spec fn Contents.end(self) -> Cut { Cut { offset: @reads.size, mate: @mates?.size else 0 } }

// Whether READS is valid, and so is any MATES, with the mate of each record in turn.
pub spec fn Contents.are_valid(self) -> Bool { @are_whole(file_start, @end()) }

pub spec fn Contents.have_zero(self) -> Bool {
  @reads.has(0) or @mates is some(file) and file.has(0)
}

// Whether the cut is between lines in both files, after as many groups of four in each.
pub spec fn Contents.are_in_step_at(self, cut: Cut) -> Bool {
  opaque

  count = line_number(@reads, cut.offset)
  count % 4 == 0
    and follows_lines(@reads, cut.offset, count)
    and @mates is some(file)
    and follows_lines(file, cut.mate, count)
}

// Whether a plain read from the start would come to each of the cuts, and to the end of both files.
pub spec fn Contents.confirm(self, cuts: [Cut]) -> Bool {
  opaque

  claim if result { fastq.is_valid(@reads) }

  @are_valid() and every cut in cuts { @are_whole(file_start, cut) }
}
