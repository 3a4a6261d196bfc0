part of fastq

pub proof fn records_join(file: [u8], start: Int, middle: Int, end: Int) {
  require are_records(file, start, middle), are_records(file, middle, end)

  about are_records(file, start, middle), are_records(file, middle, end)
  claim are_records(file, start, end)

  decreases file.size - start

  if start != middle { records_join(file, record_end(file, start), middle, end) }
}

// A spec function can't be tested, so these examples are proved.
pub proof fn examples_of_records() {
  claim is_record("@r\nAc\n+\n@I\n", 0) and record_end("@r\nAc\n+\n@I\n", 0) == 11
  claim is_record("@\r\n.\r\n+r\r\nI", 0)
  claim is_record("@\n\n+\n\n", 0) and not is_record("@\n\n+\n", 0)
  claim not is_record("@\nA\n+\nII\n", 0)
  claim not is_record("@\n7\n+\nI\n", 0) and not is_record("@\nA\n+\n \n", 0)
  claim not is_record(">\nA\n+\nI\n", 0) and not is_record("@\nA\n-\nI\n", 0)
}
