part of fastq

pub proof fn records_join(file: [u8], start: Int, middle: Int, end: Int) {
  require are_records(file, start, middle), are_records(file, middle, end)

  about are_records(file, start, middle), are_records(file, middle, end)
  claim are_records(file, start, end)

  decreases file.size - start

  if start != middle { records_join(file, record_end(file, start), middle, end) }
}

pub proof fn pairs_join(reads: [u8], a: Int, b: Int, c: Int, mates: [u8], x: Int, y: Int, z: Int) {
  require are_pairs(reads, a, b, mates, x, y), are_pairs(reads, b, c, mates, y, z)

  about are_pairs(reads, a, b, mates, x, y), are_pairs(reads, b, c, mates, y, z)
  claim are_pairs(reads, a, c, mates, x, z)

  decreases reads.size - a

  if a != b {
    pairs_join(reads, record_end(reads, a), b, c, mates, record_end(mates, x), y, z)
  }
}

pub proof fn same_identifiers_pair(first: [u8], at: Int, second: [u8], mate_at: Int, size: Int) {
  require 0 <= at <= at + size < first.size, 0 <= mate_at <= mate_at + size < second.size
  require every k in 0..=size { first[at + k] == second[mate_at + k] }
  require first[at + size] is ' ' | '\n', every i in at..at + size { first[i] != '\n' }
  claim are_paired_names(line_text(first, at), line_text(second, mate_at))

  (name, mate_name) = (line_text(first, at), line_text(second, mate_at))
  prove every i in mate_at..mate_at + size { second[i] == first[at + (i - mate_at)] }
  if first[at + size] == '\n' {
    prove line_end(first, at) == at + size and line_end(second, mate_at) == mate_at + size
    prove name == mate_name
  } else {
    prove name.size > size and mate_name.size > size
    prove every k in 0..=size { name[k] == mate_name[k] }
    prove name[size] == ' '
    prove identifier_size(name) == identifier_size(mate_name)
  }
}

// A spec function can't be tested, so these examples are proved.
pub proof fn examples_of_records() {
  claim is_record("@r\nAc\n+\n@I\n", 0) and record_end("@r\nAc\n+\n@I\n", 0) == 11
  claim is_record("@\r\n.\r\n+r\r\nI", 0)
  claim is_record("@\n\n+\n\n", 0) and not is_record("@\n\n+\n", 0)
  claim not is_record("@\nA\n+\nII\n", 0)
  claim not is_record("@\n7\n+\nI\n", 0) and not is_record("@\nA\n+\n \n", 0)
  claim not is_record(">\nA\n+\nI\n", 0) and not is_record("@\nA\n-\nI\n", 0)
}
