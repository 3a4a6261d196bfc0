part of contents

pub proof fn parts_join(files: Contents, start: Cut, middle: Cut, end: Cut) {
  require files.are_whole(start, middle), files.are_whole(middle, end)

  about files.are_whole(start, middle), files.are_whole(middle, end)
  claim files.are_whole(start, end)
}

pub proof fn valid_files_have_no_zero(files: Contents) {
  claim if files.are_valid() { not files.have_zero() }

  if files.are_valid() {
    fastq.records_have_no_zero(files.reads, 0, files.reads.size)
    if files.mates is some(file) { fastq.records_have_no_zero(file, 0, file.size) }
  }
}

pub proof fn part_between(files: Contents, from: Cut, to: Cut) {
  require files.are_whole(file_start, from),
    files.are_whole(file_start, to),
    from.offset <= to.offset
  claim files.are_whole(from, to)
  claim if files.mates is not none {
    from.mate <= to.mate and (from.mate == to.mate) == (from.offset == to.offset)
  }

  if files.mates is some(mates) {
    fastq.pairs_split(files.reads, 0, from.offset, to.offset, mates, 0, from.mate, to.mate)
  } else {
    fastq.records_split(files.reads, 0, from.offset, to.offset)
  }
}

pub proof fn cuts_make_shards(files: Contents, cuts: [Cut]) {
  require files.confirm(cuts), cuts.first()?.offset == 0, cuts.last()?.offset == files.reads.size
  require every i in 1..cuts.size { cuts[i - 1].offset < cuts[i].offset }
  claim every i in 1..cuts.size { files.are_whole(cuts[i - 1], cuts[i]) }
  claim if files.mates is some(file) {
    cuts.first()?.mate == 0
      and cuts.last()?.mate == file.size
      and every i in 1..cuts.size { cuts[i - 1].mate < cuts[i].mate }
  }

  part_between(files, file_start, cuts[0])
  part_between(files, cuts[cuts.size - 1], files.end())
  prove every i in 1..cuts.size {
    files.are_whole(cuts[i - 1], cuts[i])
      and (files.mates is none or cuts[i - 1].mate < cuts[i].mate)
  } by {
    part_between(files, cuts[i - 1], cuts[i])
  }
}

// Whatever the files hold, cuts that are in step divide MATES as they do READS.
pub proof fn cuts_in_step(files: Contents, cuts: [Cut]) {
  require files.are_in_step_at(files.end()), every cut in cuts { files.are_in_step_at(cut) }
  require cuts.first()?.offset == 0, cuts.last()?.offset == files.reads.size
  require every i in 1..cuts.size { cuts[i - 1].offset < cuts[i].offset }
  claim cuts.first() == file_start and cuts.last() == files.end()
  claim every i in 1..cuts.size { cuts[i - 1].mate < cuts[i].mate }
  claim if files.are_valid() { files.confirm(cuts) }

  same_order(files, cuts[cuts.size - 1], files.end())
  prove every i in 1..cuts.size { cuts[i - 1].mate < cuts[i].mate } by {
    same_order(files, cuts[i - 1], cuts[i])
  }

  if files.are_valid() {
    prove every cut in cuts { files.are_whole(file_start, cut) } by { in_step_is_whole(files, cut) }
  }
}

proof fn same_order(files: Contents, a: Cut, b: Cut) {
  require files.are_in_step_at(a), files.are_in_step_at(b)
  claim (a.offset < b.offset) == (a.mate < b.mate) and (a.offset == b.offset) == (a.mate == b.mate)

  fastq.line_numbers_rise(files.reads, a.offset, b.offset)
  fastq.line_numbers_rise(files.reads, b.offset, a.offset)
}

proof fn in_step_is_whole(files: Contents, cut: Cut) {
  require files.are_valid(), files.are_in_step_at(cut)
  claim files.are_whole(file_start, cut)

  fastq.lines_of_records(files.reads, 0, cut.offset)
  fastq.same_line_is_same_pair(files.reads, 0, cut.offset, files.mates else never, 0, cut.mate)
}
