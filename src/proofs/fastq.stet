part of fastq

pub proof fn records_join(file: [u8], start: Int, middle: Int, end: Int) {
  require are_records(file, start, middle), are_records(file, middle, end)

  about are_records(file, start, middle), are_records(file, middle, end)
  claim are_records(file, start, end)

  decreases file.size - start

  if start != middle { records_join(file, record_end(file, start), middle, end) }
}

pub proof fn records_have_no_zero(file: [u8], start: Int, end: Int) {
  require are_records(file, start, end)
  claim every i in start..end { file[i] != 0 }
  decreases file.size - start

  if start != end { records_have_no_zero(file, record_end(file, start), end) }
}

pub proof fn pairs_join(reads: [u8], a: Int, b: Int, c: Int, mates: [u8], x: Int, y: Int, z: Int) {
  require are_pairs(reads, a, b, mates, x, y), are_pairs(reads, b, c, mates, y, z)

  about are_pairs(reads, a, b, mates, x, y), are_pairs(reads, b, c, mates, y, z)
  claim are_pairs(reads, a, c, mates, x, z)

  decreases reads.size - a

  if a != b {
    pairs_join(reads, record_end(reads, a), b, c, mates, record_end(mates, x), y, z)
  }
}

pub proof fn records_split(file: [u8], start: Int, middle: Int, end: Int) {
  require are_records(file, start, middle), are_records(file, start, end), middle <= end
  claim are_records(file, middle, end)
  decreases file.size - start

  if start != middle { records_split(file, record_end(file, start), middle, end) }
}

pub proof fn pairs_split(reads: [u8], a: Int, b: Int, c: Int, mates: [u8], x: Int, y: Int, z: Int) {
  require are_pairs(reads, a, b, mates, x, y), are_pairs(reads, a, c, mates, x, z), b <= c
  claim are_pairs(reads, b, c, mates, y, z)
  decreases reads.size - a

  if a != b {
    pairs_split(reads, record_end(reads, a), b, c, mates, record_end(mates, x), y, z)
  }
}

// What's found in a buffer is also true of the file that has that buffer at `offset`.
pub spec fn is_part_of(bytes: [u8], file: [u8], offset: Int) -> Bool {
  0 <= offset and offset + bytes.size <= file.size and bytes == file[offset..offset + bytes.size]
}

pub proof fn line_ends_in_part(bytes: [u8], file: [u8], offset: Int) {
  require is_part_of(bytes, file, offset)
  claim line_ends_before(file, offset + bytes.size)
    == line_ends_before(file, offset) + bytes.count(b => b == '\n')
}

proof fn record_in_part(bytes: [u8], file: [u8], offset: Int, at: Int) {
  require is_part_of(bytes, file, offset),
    is_record(bytes, at),
    starts_line(bytes, record_end(bytes, at))
  claim is_record(file, offset + at)
    and record_end(file, offset + at) == offset + record_end(bytes, at)
  claim line_text(file, offset + at) == line_text(bytes, at)
}

pub proof fn records_in_part(bytes: [u8], file: [u8], offset: Int, start: Int, end: Int) {
  require is_part_of(bytes, file, offset), are_records(bytes, start, end), starts_line(bytes, end)
  claim are_records(file, offset + start, offset + end)
  decreases bytes.size - start

  if start != end {
    records_in_part(bytes, file, offset, record_end(bytes, start), end)
  }
}

pub proof fn pairs_in_parts(
  first: [u8],
  reads: [u8],
  offset: Int,
  start: Int,
  end: Int,
  second: [u8],
  mates: [u8],
  mate_offset: Int,
  mate_start: Int,
  mate_end: Int,
) {
  require is_part_of(first, reads, offset), is_part_of(second, mates, mate_offset)
  require are_pairs(first, start, end, second, mate_start, mate_end)
  require starts_line(first, end), starts_line(second, mate_end)
  claim are_pairs(
    reads,
    offset + start,
    offset + end,
    mates,
    mate_offset + mate_start,
    mate_offset + mate_end,
  )
  decreases first.size - start

  if start != end {
    (next, mate_next) = (record_end(first, start), record_end(second, mate_start))
    record_in_part(first, reads, offset, start)
    record_in_part(second, mates, mate_offset, mate_start)
    pairs_in_parts(first, reads, offset, next, end, second, mates, mate_offset, mate_next, mate_end)
  }
}

pub proof fn next_line_number(file: [u8], at: Int) {
  require starts_line(file, at), at < file.size
  claim line_number(file, next_line(file, at)) == line_number(file, at) + 1
}

// What's true of the line from `at` on, if it's at this position of a valid record.
pub spec fn fits_position(file: [u8], at: Int, position: Int) -> Bool {
  opaque

  if not (0 <= at < file.size) { return false }
  if position == 0 { return is_marked_line(file, at, '@') }
  if position == 2 { return is_marked_line(file, at, '+') }
  if position == 3 {
    return every i in at..text_end(file, at) { is_score(file[i]) }
  }

  quality = next_line(file, next_line(file, at))
  text_end(file, quality) - quality == text_end(file, at) - at
    and every i in at..text_end(file, at) { is_dna(file[i]) }
}

proof fn lines_of_record(file: [u8], start: Int, at: Int) {
  require is_record(file, start), starts_line(file, start)

  spec position = line_number(file, at) - line_number(file, start)
  claim line_number(file, record_end(file, start)) == line_number(file, start) + 4
  claim if start <= at < record_end(file, start) and starts_line(file, at) {
    0 <= position < 4 and (position == 0) == (at == start) and fits_position(file, at, position)
  }

  // Each of the four lines adds one.
  dna = next_line(file, start)
  separator = next_line(file, dna)
  next_line_number(file, start)
  next_line_number(file, dna)
  next_line_number(file, separator)
  next_line_number(file, next_line(file, separator))
}

// Among whole records, a line's number says what kind of line it is.
pub proof fn lines_of_records(file: [u8], start: Int, at: Int) {
  require are_records(file, start, file.size), start <= at <= file.size
  require starts_line(file, start) or start == file.size, starts_line(file, at) or at == file.size

  spec position = (line_number(file, at) - line_number(file, start)).floor_mod(4)
  claim at == file.size or fits_position(file, at, position)
  claim are_records(file, start, at) == (position == 0)

  decreases file.size - start

  if start < file.size {
    lines_of_record(file, start, at)
    if at >= record_end(file, start) { lines_of_records(file, record_end(file, start), at) }
  }
}

pub proof fn no_boundary_inside(file: [u8], start: Int, at: Int) {
  require is_valid(file), starts_line(file, start), is_record(file, start)
  require are_records(file, 0, record_end(file, start)), start < at < record_end(file, start)
  claim not are_records(file, 0, at)

  if are_records(file, 0, at) {
    lines_of_record(file, start, at)
    lines_of_records(file, 0, at)
    lines_of_records(file, 0, record_end(file, start))
  }
}

// Only a quality line could be among the blank ones. Its separator would then be the last line of
// the record before them, and its DNA that record's separator.
pub proof fn blank_lines_follow_every_record(file: [u8], size: Int) {
  require are_blank_lines_from(file, size), follows_record(file, size)

  about has_no_record_past(file, size)
  claim has_no_record_past(file, size)
}

pub proof fn line_numbers_rise(file: [u8], at: Int, later: Int) {
  require starts_line(file, at) or at == file.size, 0 <= later <= file.size
  claim if at < later { line_number(file, at) < line_number(file, later) }
}

// In files that are in step, places with as many lines before them are at the same pair.
pub proof fn same_line_is_same_pair(
  reads: [u8],
  start: Int,
  at: Int,
  mates: [u8],
  mate_start: Int,
  mate_at: Int,
) {
  require are_pairs(reads, start, reads.size, mates, mate_start, mates.size),
    are_records(reads, start, at)
  require follows_lines(reads, start, line_number(mates, mate_start))
  require follows_lines(mates, mate_start, line_number(reads, start))
  require follows_lines(mates, mate_at, line_number(reads, at))
  claim are_pairs(reads, start, at, mates, mate_start, mate_at)
  decreases reads.size - start

  if start == at {
    line_numbers_rise(mates, mate_start, mate_at)
  } else {
    lines_of_record(reads, start, start)
    lines_of_record(mates, mate_start, mate_start)
    same_line_is_same_pair(
      reads,
      record_end(reads, start),
      at,
      mates,
      record_end(mates, mate_start),
      mate_at,
    )
  }
}

spec fn name_ends_in(file: [u8], start: Int, last: u8) -> Bool {
  name = line_text(file, start)
  name[..identifier_size(name)].last() == last
}

// Whatever else the rule for names allows, a read that ends in 2 never has a mate that ends in 1.
pub proof fn no_pair_is_swapped(reads: [u8], start: Int, mates: [u8], mate_start: Int) {
  require is_pair(reads, start, mates, mate_start)
  claim not (name_ends_in(reads, start, '2') and name_ends_in(mates, mate_start, '1'))
}

// A spec function can't be tested, so these examples are proved.
pub proof fn examples_of_records() {
  claim is_record("@r\nAc\n+\n@I\n", 0) and record_end("@r\nAc\n+\n@I\n", 0) == 11
  claim is_record("@\r\n.\r\n+r\r\nI", 0)
  claim is_record("@\n\n+\n\n", 0) and not is_record("@\n\n+\n", 0)
  claim not is_record("@\nA\n+\nII\n", 0)
  claim not is_record("@\n7\n+\nI\n", 0) and not is_record("@\nA\n+\n \n", 0)
  claim not is_record(">\nA\n+\nI\n", 0) and not is_record("@\nA\n-\nI\n", 0)
  claim is_record("@\t\u{7f}\n\n+ \n\n", 0)
  claim not is_record("@\r \n\n+\n\n", 0) and not is_record("@\n\n+\u{1f}\n\n", 0)
}
