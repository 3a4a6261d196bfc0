// The format, in terms of a file's bytes. The claims in the other modules are written in these
// words. None of this runs, and it uses none of the code that it judges.
part proofs/fastq

pub spec fn is_dna(byte: u8) -> Bool { byte is 'A'..='Z' | 'a'..='z' | '.' }

pub spec fn is_score(byte: u8) -> Bool { byte is '!'..='~' }

// What a name or a separator may hold.
pub spec fn is_text(byte: u8) -> Bool { byte >= 32 or byte == '\t' }

pub spec fn starts_line(file: [u8], at: Int) -> Bool {
  at == 0 or 0 < at <= file.size and file[at - 1] == '\n'
}

// The first LF from `at` on, or else the end of the file.
pub spec fn line_end(file: [u8], at: Int) -> Int {
  opaque

  claim 0 <= result <= file.size and (result == file.size or file[result] == '\n')
  claim if 0 <= at <= file.size {
    at <= result and every i in at..result { file[i] != '\n' }
  }

  decreases file.size - at

  if not (0 <= at < file.size) { return file.size }
  if file[at] == '\n' { at } else { line_end(file, at + 1) }
}

pub spec fn next_line(file: [u8], at: Int) -> Int { min(line_end(file, at) + 1, file.size) }

// Where the line from `start` ends, without its LF or CR LF.
pub spec fn text_end(file: [u8], start: Int) -> Int {
  end = line_end(file, start)
  if 0 <= start < end and file[end - 1] == '\r' { end - 1 } else { end }
}

pub spec fn line_text(file: [u8], start: Int) -> [u8] {
  if 0 <= start <= file.size { file[start..text_end(file, start)] } else { [] }
}

pub spec fn line_ends_before(file: [u8], at: Int) -> Int {
  opaque

  claim result >= 0 and if at == 0 { result == 0 }

  if 0 <= at <= file.size { file[..at].count(b => b == '\n') } else { 0 }
}

// How many lines start before `at`.
pub spec fn line_number(file: [u8], at: Int) -> Int {
  line_ends_before(file, at) + Int(not starts_line(file, at))
}

// Whether `at` is just past the file's first `count` lines.
pub spec fn follows_lines(file: [u8], at: Int, count: Int) -> Bool {
  (starts_line(file, at) or at == file.size) and line_number(file, at) == count
}

pub spec fn record_end(file: [u8], start: Int) -> Int {
  opaque

  claim if 0 <= start < file.size { start < result <= file.size }
  claim result == file.size or starts_line(file, result)

  next_line(file, next_line(file, next_line(file, next_line(file, start))))
}

// Whether the line from `start` is a valid name or separator, given what it has to begin with.
pub spec fn is_marked_line(file: [u8], start: Int, marker: u8) -> Bool {
  0 <= start < file.size
    and file[start] == marker
    and every i in start..text_end(file, start) { is_text(file[i]) }
}

// Whether the four lines from `name` on are a valid record.
pub spec fn is_record(file: [u8], name: Int) -> Bool {
  opaque

  claim if result { 0 <= name < file.size }

  dna = next_line(file, name)
  separator = next_line(file, dna)
  quality = next_line(file, separator)
  0 <= name < dna < separator < quality < file.size
    and is_marked_line(file, name, '@')
    and (every i in dna..text_end(file, dna) { is_dna(file[i]) })
    and is_marked_line(file, separator, '+')
    and (every i in quality..text_end(file, quality) { is_score(file[i]) })
    and text_end(file, quality) - quality == text_end(file, dna) - dna
}

// Whether a plain read from `start` finds only whole records, and stops exactly at `end`.
pub spec fn are_records(file: [u8], start: Int, end: Int) -> Bool {
  claim if result { 0 <= start <= end <= file.size }
  claim if result { end == start or end == file.size or starts_line(file, end) }
  decreases file.size - start

  if start == end { return 0 <= end <= file.size }
  is_record(file, start) and are_records(file, record_end(file, start), end)
}

pub spec fn is_valid(file: [u8]) -> Bool { are_records(file, 0, file.size) }

// Whether each line from `start` to the file's end is just an LF or a CR LF.
pub spec fn are_blank_lines_from(file: [u8], start: Int) -> Bool {
  starts_line(file, start) and every i in start..file.size {
    file[i] == '\n' or file[i] == '\r' and file.get(i + 1) == '\n'
  }
}

// Whether `at` is the file's start, or the end of a valid record.
pub spec fn follows_record(file: [u8], at: Int) -> Bool {
  at == 0 or any name in 0..at {
    starts_line(file, name) and is_record(file, name) and record_end(file, name) == at
  }
}

// Whether cutting the file to `size` would take only blank lines, none of which is in a record.
pub spec fn has_no_record_past(file: [u8], size: Int) -> Bool {
  opaque

  are_blank_lines_from(file, size) and follows_record(file, size) and every name in 0..file.size {
    if is_record(file, name) { record_end(file, name) <= size }
  }
}

// The size of a name up to its first space or tab.
pub spec fn identifier_size(name: [u8]) -> Int {
  opaque

  claim 0 <= result <= name.size and (result == name.size or name[result] is ' ' | '\t')
  claim every i in 0..result { name[i] is not ' ' | '\t' }

  name.find_where(byte => byte is ' ' | '\t') else name.size
}

// The read's name is first, and its mate's second.
pub spec fn are_paired_names(first: [u8], second: [u8]) -> Bool {
  opaque

  size = identifier_size(first)
  size == identifier_size(second) and every i in 0..size {
    first[i] == second[i]
      or (0 < i == size - 1
        and first[i - 1] is '/' | '.' | '_'
        and (first[i], second[i]) is ('1', '2'))
  }
}

pub spec fn is_pair(reads: [u8], start: Int, mates: [u8], mate_start: Int) -> Bool {
  is_record(reads, start)
    and is_record(mates, mate_start)
    and are_paired_names(line_text(reads, start), line_text(mates, mate_start))
}

// Whether both ranges are whole records, and each record's mate is at its position in the other.
pub spec fn are_pairs(
  reads: [u8],
  start: Int,
  end: Int,
  mates: [u8],
  mate_start: Int,
  mate_end: Int,
) -> Bool {
  claim if result {
    are_records(reads, start, end) and are_records(mates, mate_start, mate_end)
  }

  claim if result { (start == end) == (mate_start == mate_end) }
  decreases reads.size - start

  if start == end {
    return mate_start == mate_end and 0 <= end <= reads.size and 0 <= mate_end <= mates.size
  }

  is_pair(reads, start, mates, mate_start)
    and are_pairs(
      reads,
      record_end(reads, start),
      end,
      mates,
      record_end(mates, mate_start),
      mate_end,
    )
}
