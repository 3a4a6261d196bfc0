// These tests run the real main on a simulated machine, and try its command line. Those in scenes/
// run it in the same way, with a file for each subject.
import server/scenarios { CommandResult, run_command, start_command, write_file }
import ./packed_samples { bad_checksum_file, block_of, five_block_file, packed }
import ./samples {
  Damage, FewShards, PairSample, Record, Sample, four_records, model_are_mates, model_names,
}
import ./scenes/helpers {
  bad_block_at, damaged_block, extracted, first_mates, is_refused_as_swapped, last_block_has_text,
  model_cuts, not_records, pair_columns, refusal, save_plan, second_mates, stored, table_of,
  with_pair, wrong_end,
}

pub fn with_tool(scene: fn()) {
  scenarios.run(main, autostart: false, files: [("reads.fq", four_records)], scene)
}

test "a wrong command line or an unreadable file exits with 2" with scenarios {
  with_tool(() => {
    expect run_command("-n 2 x") == refusal(2, "\"x\": no such file or folder")
    expect run_command("-n 2 .") == refusal(2, "\".\": it's a folder")
    expect run_command("-n 0 reads.fq").exit_code == 2
    expect run_command("-n 2 reads.fq ./reads.fq")
      == refusal(2, "READS and MATES are the same file (see --help)")
    expect run_command("reads.fq").exit_code == 2
    expect run_command("--help").stdout.contains("usage")
  })
}

test "a shard is extracted from a plain or a compressed file, whatever its name" with scenarios {
  with_tool(() => {
    write_file("reads.fq.gz", four_records)
    write_file("plan.tsv", table_of(["shard start end", "1 0 32", "2 32 48", "3 48 64"]))
    expect extracted("2 reads.fq.gz") == CommandResult { stdout: "@r3\nACGT\n+\n@III\n" }

    write_file("b.gz", five_block_file)
    save_plan("-n 4 b.gz")
    expect extracted("2 b.gz") == CommandResult { stdout: "@r2\nACGT\n+\n@III\n" }

    save_plan("-n 2 reads.fq b.gz")
    expect extracted("2 --mate b.gz") == CommandResult { stdout: four_records[32..] }
  })
}

test "a shard keeps its CR LFs, and gets no line ending that it didn't have" with scenarios {
  mates = [1, 2, 3, 4].map(number => "@r{number}/2\r\nACGTAC\r\n+\r\n@IIIII").join("\r\n")
  with_tool(() => {
    write_file("R2.fq", mates)
    write_file("plan.tsv", table_of([
      "shard start end mate_start mate_end",
      "1 0 36 0 52",
      "2 36 72 52 102",
    ]))
    expect extracted("2 --mate R2.fq") == CommandResult { stdout: mates[52..] }
  })
}

test "each shard is extracted as just the records that the model gives it" (
  sample: Sample,
  sizes: (List<u8>?, List<u8>?),
  shards: FewShards,
) with scenarios {
  (first, second) = (sample.record_texts("/1"), sample.record_texts("/2 comment"))
  cuts = model_cuts(sample.boundaries("/1"), shards)
  with_tool(() => {
    write_file("1.fq", stored(first.join(""), sizes.0))
    write_file("2.fq", stored(second.join(""), sizes.1))
    save_plan("-n {shards} 1.fq 2.fq")
    for k in 1..cuts.size {
      (from, to) = (cuts[k - 1], cuts[k])
      expect extracted("{k} 1.fq") == CommandResult { stdout: first[from..to].join("") }
      expect extracted("{k} --mate 2.fq") == CommandResult { stdout: second[from..to].join("") }
    }
  })
}

test "a plain file that doesn't fit the plan gets no output" with scenarios {
  with_tool(() => {
    write_file("plan.tsv", table_of(["shard start end", "1 0 27", "2 27 64"]))
    expect extracted("1 reads.fq") == refusal(1, "\"reads.fq\": {not_records}")

    save_plan("-n 2 reads.fq")
    for other in ["{four_records}@r5\nACGT\n+\n@III\n", four_records[..48]] {
      write_file("reads.fq", other)
      expect extracted("1 reads.fq") == refusal(1, "\"reads.fq\": {wrong_end}")
    }
  })
}

test "a file has to be compressed just if it was when it was planned" with scenarios {
  with_tool(() => {
    write_file("b.gz", five_block_file)
    save_plan("-n 2 reads.fq b.gz")
    expect extracted("1 b.gz")
      == refusal(1, "\"b.gz\": it's compressed, but the plan is for a plain file")
    expect extracted("1 --mate reads.fq")
      == refusal(1, "\"reads.fq\": it isn't compressed, but the plan is for a compressed file")
  })
}

test "of all the ways to cut a file in two, only those between records are extracted"
    with scenarios {
  text = "@a@a\nA\n+\n@\n".repeat(2)
  cut = each(1..text.size)
  with_tool(() => {
    for (file, rows) in [
      (copy text.bytes, ["shard start end", "1 0 {cut}", "2 {cut} 22"]),
      (packed(text), ["shard start end block skip", "1 0 {cut} 0 0", "2 {cut} 22 0 {cut}"]),
    ] {
      write_file("a.fq", file)
      write_file("plan.tsv", table_of(rows.map(row => row[..])))
      for number in [1, 2] {
        expect extracted("{number} a.fq")
          == if cut == 11 {
            CommandResult { stdout: text[..11] }
          } else {
            refusal(1, "\"a.fq\": {not_records}")
          }
      }
    }
  })
}

test "the end of a block isn't taken for the end of a line" with scenarios {
  with_tool(() => {
    write_file("b.gz", packed(four_records, [15]))
    write_file("plan.tsv", table_of([
      "shard start end block skip",
      "1 0 15 0 0",
      "2 15 64 {block_of(four_records[..15]).size} 0",
    ]))
    expect extracted("1 b.gz") == refusal(1, "\"b.gz\": {not_records}")
  })
}

test "a damaged shard gets no output, and the others are still extracted" (
  records: List<Record>,
  has_crlf: Bool,
  is_compressed: Bool,
  position: u16,
) with scenarios {
  // More records follow these, so their last line has its ending.
  var text = Sample { records, has_crlf }.text().into_bytes()
  if text.is_empty() { return }

  // The last line end is also the next shard's business.
  text[Int(position) % (text.size - 1)] = 0
  sizes: List<u8>? = if is_compressed { [50, 0, 200] } else { none }
  (first, second) = (stored(text, sizes), stored(four_records, sizes))
  rows = if sizes is none {
    table_of(["shard start end", "1 0 {text.size}", "2 {text.size} {text.size + 64}"])
  } else {
    table_of([
      "shard start end block skip",
      "1 0 {text.size} 0 0",
      "2 {text.size} {text.size + 64} {first.size} 0",
    ])
  }

  with_tool(() => {
    write_file("a.fq", first + second)
    write_file("plan.tsv", rows)
    expect extracted("1 a.fq") == refusal(1, "\"a.fq\": {not_records}")
    expect extracted("2 a.fq") == CommandResult { stdout: four_records }
  })
}

test "a bad block stops just the shards that it's in" with scenarios {
  with_tool(() => {
    write_file("b.gz", five_block_file)
    save_plan("-n 2 b.gz")
    write_file("b.gz", bad_checksum_file)
    expect extracted("1 b.gz") == CommandResult { stdout: four_records[..32] }
    expect extracted("2 b.gz") == bad_block_at(122, damaged_block)

    // This is the size of the second block, which a walk from the start would need.
    write_file("b.gz", concat([five_block_file[..67], "\0", five_block_file[68..]]))
    expect extracted("1 b.gz") == bad_block_at(51, damaged_block)
    expect extracted("2 b.gz") == CommandResult { stdout: four_records[32..] }
  })
}

test "only the last shard checks how a compressed file ends" with scenarios {
  (file, expected) = each(
    (copy five_block_file[..185], bad_block_at(122, last_block_has_text)),
    (
      concat([five_block_file[..205], "x", five_block_file[206..]]),
      bad_block_at(185, damaged_block),
    ),
    (five_block_file + five_block_file, refusal(1, "\"b.gz\": {wrong_end}")),
    (five_block_file[..122] + packed(four_records[..16]), refusal(1, "\"b.gz\": {wrong_end}")),
    (five_block_file[..122] + packed(four_records), refusal(1, "\"b.gz\": {wrong_end}")),
  )

  with_tool(() => {
    write_file("b.gz", five_block_file)
    save_plan("-n 2 b.gz")
    write_file("b.gz", file)
    expect extracted("1 b.gz") == CommandResult { stdout: four_records[..32] }
    expect extracted("2 b.gz") == expected
  })
}

test "a block or a skip that doesn't fit the file gets no output" with scenarios {
  position = each("0 15", "0 32", "1 16", "51 12", "94 0", "213 0", "{1 << 56} 0", "0 {1 << 56}")
  with_tool(() => {
    write_file("b.gz", five_block_file)
    write_file("plan.tsv", table_of([
      "shard start end block skip",
      "1 0 16 0 0",
      "2 16 32 {position}",
      "3 32 64 122 0",
    ]))
    run = extracted("2 b.gz")
    expect run.exit_code == 1 and run.stdout == "" and run.stderr.contains("b.gz")
  })
}

test "a wrong plan or command line for extracting exits with 2" with scenarios {
  with_tool(() => {
    write_file("gap.tsv", table_of(["shard start end", "1 0 16", "2 32 64"]))
    expect run_command("--plan gap.tsv --extract 1 reads.fq")
      == refusal(2, "\"gap.tsv\": line 3: a range is empty, overlaps or leaves a gap")

    write_file("2.fq", four_records)
    save_plan("-n 2 reads.fq")
    for run in [
      extracted("0 reads.fq"),
      extracted("3 reads.fq"),
      extracted("1 --mate reads.fq"),
      extracted("1 -n 2 reads.fq"),
      extracted("1 --verify reads.fq"),
      extracted("1 reads.fq 2.fq"),
      extracted("1 missing.fq"),
      run_command("--plan missing.tsv --extract 1 reads.fq"),
      run_command("--plan reads.fq --extract 1 plan.tsv"),
      run_command("--plan plan.tsv reads.fq"),
      run_command("--plan plan.tsv -n 2 reads.fq"),
      run_command("--extract 1 reads.fq"),
      run_command("--mate -n 2 reads.fq"),
    ] {
      expect run.exit_code == 2 and run.stdout == ""
    }
  })
}

test "a reader that goes away ends the tool with 141" with scenarios {
  command = each(
    "-n 2 reads.fq",
    "--plan plan.tsv --extract 1 reads.fq",
    "--plan plan.tsv --extract 1 reads.fq 2.fq",
  )

  with_tool(() => {
    write_file("2.fq", four_records)
    save_plan("-n 2 reads.fq 2.fq")
    process = start_command(command)
    process.close_output()
    expect process.wait_for_exit(1m) == 141
  })
}

test "a pair's shard is one stream, whichever of its files are compressed" with scenarios {
  expected = CommandResult {
    stdout: "@r3/1\nACGT\n+\n@III\n@r3/2\nACGTAC\n+\n@IIIII\n"
      + "@r4/1\nACGT\n+\n@III\n@r4/2\nACGTAC\n+\n@IIIII\n",
  }

  with_pair(() => {
    expect extracted("2 R1.fq R2.fq") == expected

    write_file("R1.gz", packed(first_mates))
    write_file("R2.gz", packed(second_mates))
    for files in ["R1.gz R2.fq", "R1.fq R2.gz", "R1.gz R2.gz"] {
      save_plan("-n 2 {files}")
      expect extracted("2 {files}") == expected
    }
  })
}

test "each record in a pair's stream keeps its own line endings" with scenarios {
  first = ["@a 1:N:0\nACGTACGT\n+\n@@@@IIII\n", "@b 1:N:0\n\n+\n\n", "@c 1:N:0\nAC\n+c 1:N:0\n+@\n"]
  second = [
    "@a 2:N:0\r\nT\r\n+\r\n@\r\n",
    "@b 2:N:0\r\nGGCC\r\n+\r\n++@@\r\n",
    "@c 2:N:0\r\nNN\r\n+\r\n##\r\n",
  ]

  with_tool(() => {
    write_file("R1.fq", first.join(""))
    write_file("R2.fq", second.join(""))
    write_file("plan.tsv", table_of([pair_columns, "1 0 42 0 44", "2 42 66 44 65"]))
    expect extracted("1 R1.fq R2.fq")
      == CommandResult { stdout: "{first[0]}{second[0]}{first[1]}{second[1]}" }
  })
}

test "a mate starts on its own line, even if READS has no last line ending" with scenarios {
  record = each("@r\nA\n+\nI", "@r\r\nA\r\n+\r\nI", "@r\r\nA\r\n+\r\nI\r", "@r\n\n+\n\r")
  with_tool(() => {
    write_file("R1.fq", record)
    write_file("R2.fq", record)
    save_plan("-n 1 R1.fq R2.fq")
    expect extracted("1 R1.fq R2.fq") == CommandResult { stdout: "{record}\n{record}" }
  })
}

test "a CR that's a file's last byte ends its line" with scenarios {
  (first, second) = ("@r/1\r\nAC\r\n+\r\nII\r", "@r/2\r\nGT\r\n+\r\n@I\r")
  with_tool(() => {
    write_file("R1.fq", first)
    write_file("R2.fq", second)
    write_file("plan.tsv", table_of([pair_columns, "1 0 16 0 16"]))
    expect extracted("1 R1.fq R2.fq") == CommandResult { stdout: "{first}\n{second}" }
  })
}

const out_of_step =
  "the shards of R1.fq and R2.fq aren't in step: their records differ in number or in their names"

test "a pair that's out of step gets no output, and both files are named" with scenarios {
  (shard, mates) = each(
    (1, "@r1/2\n{"A".repeat(17)}\n+\n{"I".repeat(17)}\n{second_mates[44..]}"),
    (1, "@r1/2\nAC\n+\nII\n@r2/2\nAC\n+\nII\n@r3/2 c\nAC\n+\nII\n{second_mates[44..]}"),
    (2, second_mates.replace("@r4", "@r5")),
  )

  with_pair(() => {
    write_file("R2.fq", mates)
    expect extracted("{shard} R1.fq R2.fq") == refusal(1, out_of_step)
  })
}

test "a damaged file of a pair gets no output, and is the one that's named" with scenarios {
  (file, text) = each(("R1.fq", first_mates), ("R2.fq", second_mates))
  with_pair(() => {
    write_file(file, text[..text.size - 4] + text[text.size - 4..].replace("I", " "))
    expect extracted("2 R1.fq R2.fq") == refusal(1, "\"{file}\": {not_records}")
  })
}

test "a digit in the last mate's DNA stops the whole shard" with scenarios {
  with_pair(() => {
    write_file("R2.fq", second_mates.replace("@r4/2\nACG", "@r4/2\nAC7"))
    expect extracted("2 R1.fq R2.fq") == refusal(1, "\"R2.fq\": {not_records}")
  })
}

test "a wrong plan or command line for a pair exits with 2" with scenarios {
  with_pair(() => {
    for (arguments, message) in [
      ("1 --mate R1.fq R2.fq", "--mate takes one file"),
      ("1 R1.fq ./R1.fq", "the same file"),
      ("1 -n 2 R1.fq R2.fq", "neither --shards nor --verify"),
      ("1 --verify R1.fq R2.fq", "neither --shards nor --verify"),
      ("3 R1.fq R2.fq", "there's no shard 3"),
      ("1 missing.fq R2.fq", "missing.fq"),
      ("1 R1.fq missing.fq", "missing.fq"),
    ] {
      run = extracted(arguments)
      expect run.exit_code == 2 and run.stdout == "" and run.stderr.contains(message)
    }

    write_file("plan.tsv", table_of(["shard start end", "1 0 36", "2 36 72"]))
    expect extracted("1 R1.fq R2.fq")
      == refusal(2, "\"plan.tsv\": it's a plan for one file, so MATES can't be given")
  })
}

// What two texts of whole records give when they're extracted together, or none if they aren't
// pairs.
fn model_stream(text: Str, mate_text: Str) -> Text? {
  (names, mate_names) = (try model_names(text), try model_names(mate_text))
  if names.size != mate_names.size { return none }

  (lines, mate_lines) = (text.split('\n').list(), mate_text.split('\n').list())
  var records = List<Text>()
  for k, name in names {
    if not model_are_mates(name, mate_names[k]) { return none }

    records.push(lines[4 * k..4 * k + 4].join("\n"))
    records.push(mate_lines[4 * k..4 * k + 4].join("\n"))
  }

  records.join("\n") + if mate_text.ends_with("\n") { "\n" } else { "" }
}

// Whether the first names that aren't a pair would be one the other way round.
fn model_is_swapped(text: Str, mate_text: Str) -> Bool {
  (some(names), some(mate_names)) = (model_names(text), model_names(mate_text)) else return false
  for k in 0..min(names.size, mate_names.size) {
    if not model_are_mates(names[k], mate_names[k]) {
      return model_are_mates(mate_names[k], names[k])
    }
  }

  false
}

test "each shard of a pair is extracted as the stream that the model gives it" (
  sample: PairSample,
  sizes: (List<u8>?, List<u8>?),
  shards: FewShards,
) with scenarios {
  files = sample.files()
  (first, second) = (files.0.record_texts("/1"), files.1.record_texts("/2 comment"))
  cuts = model_cuts(files.0.boundaries("/1"), shards)
  with_tool(() => {
    write_file("R1.fq", stored(first.join(""), sizes.0))
    write_file("R2.fq", stored(second.join(""), sizes.1))
    save_plan("-n {shards} R1.fq R2.fq")
    for k in 1..cuts.size {
      (from, to) = (cuts[k - 1], cuts[k])
      stream = model_stream(first[from..to].join(""), second[from..to].join(""))
        else panic("they're pairs")
      expect extracted("{k} R1.fq R2.fq") == CommandResult { stdout: stream }
    }
  })
}

// Expects the refusal that one of the files gets alone, or else the model's answer for their
// shards.
fn expect_checks_of_each_file(number: Int) {
  (first, second) = (extracted("{number} R1.fq"), extracted("{number} --mate R2.fq"))
  run = extracted("{number} R1.fq R2.fq")
  if first.exit_code != 0 or second.exit_code != 0 {
    expect run.exit_code == 1 and run.stdout == "" and (run == first or run == second)
  } else if model_stream(first.stdout, second.stdout) is some(stream) {
    expect run == CommandResult { stdout: stream }
  } else if model_is_swapped(first.stdout, second.stdout) {
    expect is_refused_as_swapped(run)
  } else {
    expect run == refusal(1, out_of_step)
  }
}

test "files that were damaged after planning get the checks that each would get alone" (
  sample: PairSample,
  sizes: (List<u8>?, List<u8>?),
  damage: (Damage?, Damage?),
) with scenarios {
  files = sample.files()
  (first, second) = (stored(files.0.text("/1"), sizes.0), stored(files.1.text("/2"), sizes.1))
  with_tool(() => {
    write_file("R1.fq", first)
    write_file("R2.fq", second)
    save_plan("-n 2 R1.fq R2.fq")
    write_file("R1.fq", samples.damaged(first, [damage.0]))
    write_file("R2.fq", samples.damaged(second, [damage.1]))
    for number in 1..model_cuts(files.0.boundaries("/1"), 2).size {
      expect_checks_of_each_file(number)
    }
  })
}

// From its second @ on, each record reads as another with the same name.
test "wherever either file of a pair is cut, it gets the checks that it would get alone"
    with scenarios {
  text = "@a @a\nA\n+\n@\n".repeat(3)
  moved = each(1..text.size)
  with_tool(() => {
    write_file("R1.fq", text)
    write_file("R2.fq", text)
    for (cut, mate_cut) in [(moved, 12), (12, moved)] {
      write_file("plan.tsv", table_of([
        pair_columns,
        "1 0 {cut} 0 {mate_cut}",
        "2 {cut} 36 {mate_cut} 36",
      ]))
      for number in [1, 2] { expect_checks_of_each_file(number) }
    }
  })
}

test "either file of a pair has to be compressed just if it was when it was planned"
    with scenarios {
  (file, text) = each(("R1.fq", first_mates), ("R2.fq", second_mates))
  with_pair(() => {
    write_file(file, packed(text))
    expect extracted("1 R1.fq R2.fq")
      == refusal(1, "\"{file}\": it's compressed, but the plan is for a plain file")

    save_plan("-n 2 R1.fq R2.fq")
    write_file(file, text)
    expect extracted("1 R1.fq R2.fq")
      == refusal(1, "\"{file}\": it isn't compressed, but the plan is for a compressed file")
  })
}

// The 1 is the last byte of the first read of MATES, and the block after it is bad.
test "a damaged read is reported before a bad block just after its mate's swapped name"
    with scenarios {
  stem = "@{"n".repeat(2045)}/"
  var bad = block_of("\nAC\n+\nII\n")
  bad[bad.size - 8] ^= 1
  with_tool(() => {
    write_file("R1.fq", "{stem}2\nA7\n+\nII\n")
    write_file("R2.gz", concat([block_of("{stem}1"), bad, block_of("")]))
    write_file("plan.tsv", table_of(["{pair_columns} mate_block mate_skip", "1 0 2057 0 2057 0 0"]))
    expect extracted("1 R1.fq R2.gz") == refusal(1, "\"R1.fq\": {not_records}")
  })
}
