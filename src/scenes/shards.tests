// Extracting a shard of one file, and refusing a file that doesn't fit its plan.
import server/scenarios { CommandResult, write_file }
import ../main { with_tool }
import ../packed_samples { bad_checksum_file, block_of, five_block_file, packed }
import ../samples { FewShards, Record, Sample, four_records }
import ./helpers {
  bad_block_at, damaged_block, extracted, last_block_has_text, model_cuts, not_records, refusal,
  save_plan, stored, table_of, wrong_end,
}

test "a shard is extracted from a plain or a compressed file, whatever its name" with scenarios {
  with_tool(() => {
    write_file("reads.fq.gz", four_records)
    write_file("plan.tsv", table_of(["shard start end", "1 0 32", "2 32 48", "3 48 64"]))
    expect extracted("2 reads.fq.gz") == CommandResult { stdout: "@r3\nACGT\n+\n@III\n" }

    write_file("b.gz", five_block_file)
    save_plan("-n 4 b.gz")
    expect extracted("2 b.gz") == CommandResult { stdout: "@r2\nACGT\n+\n@III\n" }

    save_plan("-n 2 reads.fq b.gz")
    expect extracted("2 --mate b.gz") == CommandResult { stdout: four_records[32..] }
  })
}

test "a shard keeps its CR LFs, and gets no line ending that it didn't have" with scenarios {
  mates = [1, 2, 3, 4].map(number => "@r{number}/2\r\nACGTAC\r\n+\r\n@IIIII").join("\r\n")
  with_tool(() => {
    write_file("R2.fq", mates)
    write_file("plan.tsv", table_of([
      "shard start end mate_start mate_end",
      "1 0 36 0 52",
      "2 36 72 52 102",
    ]))
    expect extracted("2 --mate R2.fq") == CommandResult { stdout: mates[52..] }
  })
}

test "each shard is extracted as just the records that the model gives it" (
  sample: Sample,
  sizes: (List<u8>?, List<u8>?),
  shards: FewShards,
) with scenarios {
  (first, second) = (sample.record_texts("/1"), sample.record_texts("/2 comment"))
  cuts = model_cuts(sample.boundaries("/1"), shards)
  with_tool(() => {
    write_file("1.fq", stored(first.join(""), sizes.0))
    write_file("2.fq", stored(second.join(""), sizes.1))
    save_plan("-n {shards} 1.fq 2.fq")
    for k in 1..cuts.size {
      (from, to) = (cuts[k - 1], cuts[k])
      expect extracted("{k} 1.fq") == CommandResult { stdout: first[from..to].join("") }
      expect extracted("{k} --mate 2.fq") == CommandResult { stdout: second[from..to].join("") }
    }
  })
}

test "a plain file that doesn't fit the plan gets no output" with scenarios {
  with_tool(() => {
    write_file("plan.tsv", table_of(["shard start end", "1 0 27", "2 27 64"]))
    expect extracted("1 reads.fq") == refusal(1, "\"reads.fq\": {not_records}")

    save_plan("-n 2 reads.fq")
    for other in ["{four_records}@r5\nACGT\n+\n@III\n", four_records[..48]] {
      write_file("reads.fq", other)
      expect extracted("1 reads.fq") == refusal(1, "\"reads.fq\": {wrong_end}")
    }
  })
}

test "a file has to be compressed just if it was when it was planned" with scenarios {
  with_tool(() => {
    write_file("b.gz", five_block_file)
    save_plan("-n 2 reads.fq b.gz")
    expect extracted("1 b.gz")
      == refusal(1, "\"b.gz\": it's compressed, but the plan is for a plain file")
    expect extracted("1 --mate reads.fq")
      == refusal(1, "\"reads.fq\": it isn't compressed, but the plan is for a compressed file")
  })
}

test "of all the ways to cut a file in two, only those between records are extracted"
    with scenarios {
  text = "@a@a\nA\n+\n@\n".repeat(2)
  cut = each(1..text.size)
  with_tool(() => {
    for (file, rows) in [
      (copy text.bytes, ["shard start end", "1 0 {cut}", "2 {cut} 22"]),
      (packed(text), ["shard start end block skip", "1 0 {cut} 0 0", "2 {cut} 22 0 {cut}"]),
    ] {
      write_file("a.fq", file)
      write_file("plan.tsv", table_of(rows.map(row => row[..])))
      for number in [1, 2] {
        expect extracted("{number} a.fq")
          == if cut == 11 {
            CommandResult { stdout: text[..11] }
          } else {
            refusal(1, "\"a.fq\": {not_records}")
          }
      }
    }
  })
}

test "the end of a block isn't taken for the end of a line" with scenarios {
  with_tool(() => {
    write_file("b.gz", packed(four_records, [15]))
    write_file("plan.tsv", table_of([
      "shard start end block skip",
      "1 0 15 0 0",
      "2 15 64 {block_of(four_records[..15]).size} 0",
    ]))
    expect extracted("1 b.gz") == refusal(1, "\"b.gz\": {not_records}")
  })
}

test "a damaged shard gets no output, and the others are still extracted" (
  records: List<Record>,
  has_crlf: Bool,
  is_compressed: Bool,
  position: u16,
) with scenarios {
  // More records follow these, so their last line has its ending.
  var text = Sample { records, has_crlf }.text().into_bytes()
  if text.is_empty() { return }

  // The last line end is also the next shard's business.
  text[Int(position) % (text.size - 1)] = 0
  sizes: List<u8>? = if is_compressed { [50, 0, 200] } else { none }
  (first, second) = (stored(text, sizes), stored(four_records, sizes))
  rows = if sizes is none {
    table_of(["shard start end", "1 0 {text.size}", "2 {text.size} {text.size + 64}"])
  } else {
    table_of([
      "shard start end block skip",
      "1 0 {text.size} 0 0",
      "2 {text.size} {text.size + 64} {first.size} 0",
    ])
  }

  with_tool(() => {
    write_file("a.fq", first + second)
    write_file("plan.tsv", rows)
    expect extracted("1 a.fq") == refusal(1, "\"a.fq\": {not_records}")
    expect extracted("2 a.fq") == CommandResult { stdout: four_records }
  })
}

test "a bad block stops just the shards that it's in" with scenarios {
  with_tool(() => {
    write_file("b.gz", five_block_file)
    save_plan("-n 2 b.gz")
    write_file("b.gz", bad_checksum_file)
    expect extracted("1 b.gz") == CommandResult { stdout: four_records[..32] }
    expect extracted("2 b.gz") == bad_block_at(122, damaged_block)

    // This is the size of the second block, which a walk from the start would need.
    write_file("b.gz", concat([five_block_file[..67], "\0", five_block_file[68..]]))
    expect extracted("1 b.gz") == bad_block_at(51, damaged_block)
    expect extracted("2 b.gz") == CommandResult { stdout: four_records[32..] }
  })
}

test "only the last shard checks how a compressed file ends" with scenarios {
  (file, expected) = each(
    (copy five_block_file[..185], bad_block_at(122, last_block_has_text)),
    (
      concat([five_block_file[..205], "x", five_block_file[206..]]),
      bad_block_at(185, damaged_block),
    ),
    (five_block_file + five_block_file, refusal(1, "\"b.gz\": {wrong_end}")),
    (five_block_file[..122] + packed(four_records[..16]), refusal(1, "\"b.gz\": {wrong_end}")),
    (five_block_file[..122] + packed(four_records), refusal(1, "\"b.gz\": {wrong_end}")),
  )

  with_tool(() => {
    write_file("b.gz", five_block_file)
    save_plan("-n 2 b.gz")
    write_file("b.gz", file)
    expect extracted("1 b.gz") == CommandResult { stdout: four_records[..32] }
    expect extracted("2 b.gz") == expected
  })
}

test "a block or a skip that doesn't fit the file gets no output" with scenarios {
  position = each("0 15", "0 32", "1 16", "51 12", "94 0", "213 0", "{1 << 56} 0", "0 {1 << 56}")
  with_tool(() => {
    write_file("b.gz", five_block_file)
    write_file("plan.tsv", table_of([
      "shard start end block skip",
      "1 0 16 0 0",
      "2 16 32 {position}",
      "3 32 64 122 0",
    ]))
    run = extracted("2 b.gz")
    expect run.exit_code == 1 and run.stdout == "" and run.stderr.contains("b.gz")
  })
}
