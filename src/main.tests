// These tests run the real main on a simulated machine, and try its command line. Those in scenes/
// run it in the same way, with a file for each subject.
import gzip
import sim
import server/scenarios { CommandResult, main_host, run_command, start_command, write_file }
import ./packed_samples { bad_checksum_file, block_of, five_block_file, packed, pieces_of }
import ./samples {
  Damage, FewShards, PairSample, Record, Sample, four_records, model_are_mates, model_names,
}
import ./scenes/helpers {
  Changes, bad_block_at, blank_lines_in, blank_lines_in_text, damaged_block, extracted, first_mates,
  is_refused_as_swapped, last_block_has_text, model_cuts, model_identifiers, not_records,
  pair_columns, refusal, save_plan, second_mates, stored, table_of, with_pair, wrong_end,
}

pub fn with_tool(scene: fn()) {
  scenarios.run(main, autostart: false, files: [("reads.fq", four_records)], scene)
}

test "a damaged file gets no plan" with scenarios {
  with_tool(() => {
    write_file("a.fq", ">chr1\nACGT\n")
    expect run_command("-n 2 a.fq")
      == refusal(1, "\"a.fq\": bytes 0 to 6: it doesn't start with a four-line FASTQ record")

    write_file("a.fq", four_records[..61])
    expect run_command("-n 1 a.fq") == refusal(
      1,
      "\"a.fq\": bytes 32 to 61: it doesn't end with a whole record, and may have been cut short",
    )

    write_file("a.fq", four_records.replace("@r3\n", ""))
    expect run_command("-n 2 a.fq") == refusal(
      1,
      "\"a.fq\": bytes 0 to 37: there's no certain boundary for a cut, since the records there are damaged",
    )
  })
}

test "--verify finds what's wrong far from every cut" with scenarios {
  good = four_records.repeat(5)
  with_tool(() => {
    write_file("good.fq", good)
    write_file("a.fq", "{four_records}@r1\nACGT\n+\n@II\n{good[80..]}")
    expect run_command("-n 1 --verify a.fq")
      == refusal(1, "\"a.fq\": line 20: the DNA and its quality scores differ in length")

    for operands in ["a.fq good.fq", "good.fq a.fq"] {
      expect run_command("-n 1 --verify {operands}") == run_command("-n 1 --verify a.fq")
    }

    write_file("a.fq", "{four_records}@r9{good[67..]}")
    expect run_command("-n 1 --verify good.fq a.fq")
      == refusal(1, "\"a.fq\": line 17: this name and its mate's aren't a pair")
  })
}

test "zeros from inside one name to inside the next get no plan" with scenarios {
  with_tool(() => {
    write_file("a.fq", concat([four_records[..18], List.filled(16, u8(0)), four_records[34..]]))
    expect run_command("-n 2 --verify a.fq") == refusal(
      1,
      "\"a.fq\": bytes 0 to 36: there's no certain boundary for a cut, since the records there are damaged",
    )
  })
}

// A block of zeros takes the place of some line ends, so the file also seems to be out of step.
test "zeros in either file of a pair are reported with their file and line" with scenarios {
  good = four_records.repeat(5)
  start = each(144..160)
  with_tool(() => {
    write_file("good.fq", good)
    for size in [1, 16, 21] {
      write_file("a.fq", concat([good[..start], List.filled(size, u8(0)), good[start + size..]]))
      alone = run_command("-n 1 --verify a.fq")
      line = good[..start].count("\n") + 1
      expect alone.exit_code == 1 and alone.stderr.contains("\"a.fq\": line {line}: ")
      for operands in ["a.fq good.fq", "good.fq a.fq"] {
        expect run_command("-n 1 {operands}") == alone
      }
    }
  })
}

test "a control byte in a name is reported even if the counts of records differ too"
    with scenarios {
  with_tool(() => {
    write_file("a.fq", "{four_records}@r1\u{1}{four_records[3..]}{four_records}")
    expect run_command("-n 1 reads.fq a.fq") == refusal(
      1,
      "\"a.fq\": line 17: a name or a separator can't hold a zero, or any other byte below 32 but a tab",
    )
  })
}

test "a control byte in a separator or a comment gets no plan" with scenarios {
  with_tool(() => {
    write_file("R1.fq", "@r1/1\nACGT\n+\n@III\n@r2/1\nACGT\n+\n@III\n@r3/1\nACGT\n+\n@III\n")
    write_file(
      "R2.fq",
      "@r1/2\nACGT\n+\n@III\n@r2/2\nACGT\n+r2\u{1f}/2\n@III\n@r3/2\nACGT\n+\n@III\n",
    )
    expect run_command("-n 2 R1.fq R2.fq") == refusal(
      1,
      "\"R2.fq\": bytes 18 to 59: it doesn't end with a whole record, and may have been cut short",
    )

    write_file("a.fq", "@r1 lane\r1\nACGT\n+\n@III\n@r2\nACGT\n+\n@III\n")
    expect run_command("-n 1 a.fq")
      == refusal(1, "\"a.fq\": bytes 0 to 11: it doesn't start with a four-line FASTQ record")
  })
}

test "--verify gives a plan for just the files that the model accepts" (
  sample: Sample,
  damage: (Damage?, Damage?),
) with scenarios {
  first = samples.damaged(sample.text(" 1"), [damage.0])
  second = samples.damaged(sample.text(" 2"), [damage.1])
  is_valid = model_names(first) is not none
  are_pairs = is_valid and model_identifiers(first) == model_identifiers(second)
  with_tool(() => {
    write_file("1.fq", first)
    write_file("2.fq", second)
    for (operands, is_accepted) in [("1.fq", is_valid), ("1.fq 2.fq", are_pairs)] {
      run = run_command("-n 3 --verify {operands}")
      if is_accepted {
        expect run.exit_code == 0 and run == run_command("-n 3 {operands}")
      } else {
        expect run.exit_code == 1 and run.stdout == ""
      }
    }
  })
}

test "blank lines after the last record are reported with the size to cut to" with scenarios {
  with_tool(() => {
    write_file("a.fq", "{four_records}\n")
    expect run_command("-n 2 a.fq") == refusal(1, blank_lines_in("a.fq", 64))

    write_file("R1.fq", "@r1/1\nACGT\n+\n@III\n@r2/1\nACGT\n+\n@III\n")
    write_file(
      "R2.fq",
      "@r1/2\r\nACGT\r\n+\r\n@III\r\n@r2/2\r\nACGT\r\n+\r\n@III\r\n" + "\r\n".repeat(4),
    )
    expect run_command("-n 2 R1.fq R2.fq") == refusal(1, blank_lines_in("R2.fq", 44))

    write_file("a.fq", "\n\r\n")
    expect run_command("-n 2 a.fq") == refusal(1, blank_lines_in("a.fq", 0))
  })
}

test "an empty quality line is part of its record" with scenarios {
  with_tool(() => {
    write_file("a.fq", "@r1\nACGT\n+\n@III\n@r2\n\n+\n\n")
    expect run_command("-n 2 --verify a.fq")
      == CommandResult { stdout: "shard\tstart\tend\n1\t0\t16\n2\t16\t24\n" }

    write_file("a.fq", "@r1\nACGT\n+\n@III\n@r2\n\n+\n\n\n")
    expect run_command("-n 2 --verify a.fq") == refusal(1, blank_lines_in("a.fq", 24))
  })
}

test "an incomplete record is still called that, even before a blank line" with scenarios {
  with_tool(() => {
    write_file("a.fq", "@r1\nACGT\n+\n@III\n@r2\nACGT\n\n")
    expect run_command("-n 1 a.fq") == refusal(
      1,
      "\"a.fq\": bytes 0 to 26: it doesn't end with a whole record, and may have been cut short",
    )
  })
}

// Returns the message for the files, if blank lines are all that's wrong with them.
fn model_blank_lines(files: [(Str, List<u8>)]) -> Text? {
  var messages = List<Text>(), identifiers = List<List<List<u8>>?>()
  for (name, file) in files {
    size = try samples.model_valid_size(file)
    identifiers.push_unique(model_identifiers(file[..size]))
    if size < file.size { messages.push(blank_lines_in(name, size)) }
  }

  if identifiers.size == 1 and messages.size > 0 { messages.join("; ") } else { none }
}

test "blank lines are blamed just when cutting them off repairs the files" (
  sample: Sample,
  changes: (Changes, Changes),
  shards: FewShards,
) with scenarios {
  first = ("1.fq", changes.0.apply(sample.text(" 1")))
  second = ("2.fq", changes.1.apply(sample.text(" 2")))
  with_tool(() => {
    write_file("1.fq", first.1)
    write_file("2.fq", second.1)
    if model_blank_lines([first]) is some(message) {
      expect run_command("-n {shards} 1.fq") == refusal(1, message)
      expect run_command("-n {shards} --verify 1.fq") == refusal(1, message)
    } else {
      expect not run_command("-n {shards} --verify 1.fq").stderr.contains("blank")
    }

    run = run_command("-n {shards} 1.fq 2.fq")
    if model_blank_lines([first, second]) is some(message) {
      expect run == refusal(1, message)
    } else {
      expect not run.stderr.contains("blank")
    }
  })
}

test "blank lines don't hide other damage, or take the blame for it" with scenarios {
  good = four_records.repeat(5)
  other = each("{four_records}@r1\nACGT\n+\n@II\n{good[80..]}", good[16..], good[..good.size - 16])
  command = each("-n 1 --verify a.fq good.fq", "-n 1 good.fq a.fq")
  with_tool(() => {
    write_file("good.fq", good)
    write_file("a.fq", other)
    without_blank_lines = run_command(command)
    expect without_blank_lines.exit_code == 1

    write_file("a.fq", "{other}\n")
    expect run_command(command) == without_blank_lines
    write_file("good.fq", "{good}\n")
    expect run_command(command) == without_blank_lines
  })
}

test "a file that's cut anywhere in a record isn't said to end in blank lines" with scenarios {
  last = each("@r\nAC\n+\n+I\n", "@r\r\nA\r\n+\r\n@\r\n")
  blank_lines = each("\n", "\r\n\r\n", "\n\n\n\n")
  with_tool(() => {
    for kept in 1..last.trim_end().size {
      write_file("a.fq", four_records + last[..kept] + blank_lines)
      run = run_command("-n 1 a.fq")
      expect run.exit_code == 1 and run.stderr.contains("may have been cut short")
    }
  })
}

test "a compressed file's plan has each shard's block and skip" with scenarios {
  with_tool(() => {
    write_file("b.gz", five_block_file)
    expect run_command("-n 4 b.gz") == CommandResult {
      stdout: table_of([
        "shard start end block skip",
        "1 0 16 0 0",
        "2 16 32 0 16",
        "3 32 48 122 0",
        "4 48 64 122 16",
      ]),
    }

    expect run_command("-n 2 reads.fq b.gz") == CommandResult {
      stdout: table_of([
        "shard start end mate_start mate_end mate_block mate_skip",
        "1 0 32 0 32 0 0",
        "2 32 64 32 64 122 0",
      ]),
    }
  })
}

// Adds a block and a skip to each row of a table, for the offset that's in this column.
fn model_with_positions(plan: Str, column: Size, prefix: Str, pieces: [List<u8>]) -> Text {
  rows = plan.lines()
  var extended = "{rows[0]}\t{prefix}block\t{prefix}skip\n"
  for row in rows[1..] {
    var block = 0, skip = row.split('\t').get(column)?.to_int() else panic("it's a number")
    for piece in pieces {
      if skip < piece.size { break }
      (block, skip) = (block + block_of(piece).size, skip - piece.size)
    }

    extended.add("{row}\t{block}\t{skip}\n")
  }

  extended
}

test "compressed files get the plan or the refusal that their text does" (
  sample: Sample,
  damage: (Damage?, Damage?),
  sizes: (List<u8>?, List<u8>?),
  shards: FewShards,
) with scenarios {
  first = samples.damaged(sample.text(" 1"), [damage.0])
  second = samples.damaged(sample.text(" 2 comment"), [damage.1])
  with_tool(() => {
    for operands in ["1.fq", "--verify 1.fq", "1.fq 2.fq"] {
      write_file("1.fq", first)
      write_file("2.fq", second)
      plain = run_command("-n {shards} {operands}")
      var expected = copy plain.stdout
      if plain.exit_code == 0 and sizes.0 is some(block_sizes) {
        expected = model_with_positions(expected, 1, "", pieces_of(first, block_sizes))
      }

      if plain.exit_code == 0 and operands.contains("2.fq") and sizes.1 is some(block_sizes) {
        expected = model_with_positions(expected, 3, "mate_", pieces_of(second, block_sizes))
      }

      var message = copy plain.stderr
      for (name, text, block_sizes) in [("1.fq", first, sizes.0), ("2.fq", second, sizes.1)] {
        write_file(name, stored(text, block_sizes))
        if block_sizes is not none and samples.model_valid_size(text) is some(size) {
          message = message.replace(blank_lines_in(name, size), blank_lines_in_text(name))
        }
      }

      expect run_command("-n {shards} {operands}")
        == CommandResult { exit_code: plain.exit_code, stdout: expected, stderr: message }
    }
  })
}

test "a plain file that begins with just gzip's first byte isn't taken for a compressed one"
    with scenarios {
  with_tool(() => {
    write_file("a.fq", "\u{1f}" + each("", four_records))
    run = run_command("-n 1 a.fq")
    expect run.exit_code == 1
      and run.stderr.contains("it doesn't start with a four-line FASTQ record")
  })
}

test "blank lines in compressed text get no size to cut to" with scenarios {
  with_tool(() => {
    write_file("a.fq", "{four_records}\n")
    write_file("b.gz", packed("{four_records}\r\n\n", [65]))
    expect run_command("-n 2 b.gz") == refusal(1, blank_lines_in_text("b.gz"))
    expect run_command("-n 2 a.fq b.gz")
      == refusal(1, "{blank_lines_in("a.fq", 64)}; {blank_lines_in_text("b.gz")}")
  })
}

test "a compressed file gets no plan if it's cut short, damaged or not all BGZF" with scenarios {
  with_tool(() => {
    write_file("b.gz", five_block_file[..94])
    expect run_command("-n 1 b.gz") == bad_block_at(51, last_block_has_text)

    write_file("b.gz", bad_checksum_file)
    expect run_command("-n 1 --verify b.gz") == bad_block_at(122, damaged_block)

    write_file("b.gz", concat([five_block_file, gzip.compress(four_records), five_block_file]))
    expect run_command("-n 1 b.gz") == bad_block_at(
      213,
      "it's compressed with gzip but isn't BGZF, so unpack the file and compress it with bgzip",
    )
  })
}

test "a block far from every cut is unpacked just with --verify or MATES" with scenarios {
  side = packed(four_records.repeat(40))
  with_tool(() => {
    write_file("a.fq", four_records.repeat(81))
    write_file("b.gz", concat([side, bad_checksum_file, side]))
    expect run_command("-n 1 b.gz").exit_code == 0
    for operands in ["--verify b.gz", "a.fq b.gz", "b.gz a.fq"] {
      expect run_command("-n 1 {operands}") == bad_block_at(side.size + 122, damaged_block)
    }
  })
}

test "--verify names the block in which a bit has changed" with scenarios {
  (start, end) = each((51, 94), (94, 122), (122, 185), (185, 213))
  with_tool(() => {
    for at in start..end {
      // Nothing depends on a header's time, level or system.
      if at - start is 4..=9 { continue }

      write_file("b.gz", concat([
        five_block_file[..at],
        [five_block_file[at] ^ 1],
        five_block_file[at + 1..],
      ]))
      run = run_command("-n 1 --verify b.gz")
      expect run.exit_code == 1 and run.stdout == ""
      expect run.stderr.contains("\"b.gz\": the block at byte {start}: ")
    }
  })
}

// Runs the command once for each of its file operations from `first` on, and rewrites the file just
// before that one.
fn runs_with_rewrite(
  command: Str,
  first: Int,
  file: Str,
  original: [u8],
  rewritten: [u8],
) -> List<CommandResult> {
  var runs = List<CommandResult>()
  loop {
    write_file(file, original)
    (run, change) = sim.pause_at_file_operation(
      first + runs.size,
      1m,
      () => run_command(command),
      _ => write_file(file, rewritten),
    )

    if change is none { return runs }
    runs.push(run)
  }
}

// What the file then holds is more records, no whole record, or records at other offsets.
test "a file that changes during the run gets no plan, and isn't called damaged" with scenarios {
  changed = each("reads.fq", "2.fq")
  command = each("-n 2 reads.fq 2.fq", "-n 2 --verify reads.fq 2.fq")
  rewritten = each(four_records.repeat(2), "@r", "@{four_records}")
  with_tool(() => {
    write_file("2.fq", four_records)
    first_read = 5  // Before it, each file is opened and has its size taken.
    var runs = runs_with_rewrite(command, first_read, changed, four_records, rewritten)

    // The last four operations check MATES, when READS has already had its last check.
    if changed == "reads.fq" {
      expect runs.split_off(runs.size - 4).all(run => run.exit_code == 0)
    }

    expect runs.size > 4
    for run in runs {
      expect run == refusal(2, "\"{changed}\": it has changed since it was read")
    }
  })
}

// The offset would be that of the old contents, and a cut there could lose records.
test "a file that changes during the run isn't said to end in blank lines" with scenarios {
  rewritten = each(four_records.repeat(2), "{four_records}\n\n", "@r")
  with_tool(() => {
    runs = runs_with_rewrite("-n 2 --verify reads.fq", 3, "reads.fq", "{four_records}\n", rewritten)
    expect runs.size > 4
    for run in runs {
      expect run == refusal(2, "\"reads.fq\": it has changed since it was read")
    }
  })
}

// The search at the file's end first reads its last 1,024 bytes, which begin with the DNA. It reads
// further back to find where that line starts, and then reads the line's first byte again.
test "a line that changes between two reads of it is reported as a change" with scenarios {
  record = "@r\n{"A".repeat(510)}\n+\n{"I".repeat(510)}\n"
  start = record.repeat(20)
  with_tool(() => {
    runs = runs_with_rewrite("-n 1 reads.fq", 3, "reads.fq", start + record, "{start}@r\n@{record}")
    expect runs.size > 4
    for run in runs {
      expect run == refusal(2, "\"reads.fq\": it has changed since it was read")
    }
  })
}

test "whatever a file is rewritten with, the run reports a change" (
  sample: Sample,
  damage: List<Damage?>,
  is_pair: Bool,
) with scenarios {
  original = sample.text().repeat(3)
  command = if is_pair { "-n 3 1.fq reads.fq" } else { "-n 3 --verify reads.fq" }
  first_read = if is_pair { 5 } else { 3 }
  with_tool(() => {
    write_file("1.fq", original)
    for run in runs_with_rewrite(
      command,
      first_read,
      "reads.fq",
      original,
      samples.damaged(original, damage),
    ) {
      expect run == refusal(2, "\"reads.fq\": it has changed since it was read")
    }
  })
}

test "a compressed file that changes during the run isn't called damaged" with scenarios {
  rewritten = each(packed(four_records), copy five_block_file[..100], copy four_records.bytes)
  with_tool(() => {
    runs = runs_with_rewrite("-n 2 --verify b.gz", 3, "b.gz", five_block_file, rewritten)
    expect runs.size > 4
    for run in runs {
      expect run == refusal(2, "\"b.gz\": it has changed since it was read")
    }
  })
}

test "a disk that fails at any point gets no plan" with scenarios {
  command = each(
    "-n 2 reads.fq",
    "-n 2 reads.fq 2.fq",
    "-n 2 --verify reads.fq 2.fq",
    "-n 2 blank.fq 2.fq",
    "-n 2 b.gz",
    "-n 2 reads.fq b.gz",
  )
  with_tool(() => {
    write_file("2.fq", four_records)
    write_file("b.gz", five_block_file)
    write_file("blank.fq", "{four_records}\n")
    var calls_before = 0
    loop {
      main_host().edit_disk(disk => { disk.failing_calls = [calls_before] })
      run = run_command(command)
      has_failed = main_host().edit_disk(disk => disk.failing_calls.is_empty())
      if not has_failed { break }

      expect run.exit_code == 2 and run.stdout == ""
      calls_before += 1
    }

    expect calls_before > 2
  })
}

test "a wrong command line or an unreadable file exits with 2" with scenarios {
  with_tool(() => {
    expect run_command("-n 2 x") == refusal(2, "\"x\": no such file or folder")
    expect run_command("-n 2 .") == refusal(2, "\".\": it's a folder")
    expect run_command("-n 0 reads.fq").exit_code == 2
    expect run_command("-n 2 reads.fq ./reads.fq")
      == refusal(2, "READS and MATES are the same file (see --help)")
    expect run_command("reads.fq").exit_code == 2
    expect run_command("--help").stdout.contains("usage")
  })
}

test "a shard is extracted from a plain or a compressed file, whatever its name" with scenarios {
  with_tool(() => {
    write_file("reads.fq.gz", four_records)
    write_file("plan.tsv", table_of(["shard start end", "1 0 32", "2 32 48", "3 48 64"]))
    expect extracted("2 reads.fq.gz") == CommandResult { stdout: "@r3\nACGT\n+\n@III\n" }

    write_file("b.gz", five_block_file)
    save_plan("-n 4 b.gz")
    expect extracted("2 b.gz") == CommandResult { stdout: "@r2\nACGT\n+\n@III\n" }

    save_plan("-n 2 reads.fq b.gz")
    expect extracted("2 --mate b.gz") == CommandResult { stdout: four_records[32..] }
  })
}

test "a shard keeps its CR LFs, and gets no line ending that it didn't have" with scenarios {
  mates = [1, 2, 3, 4].map(number => "@r{number}/2\r\nACGTAC\r\n+\r\n@IIIII").join("\r\n")
  with_tool(() => {
    write_file("R2.fq", mates)
    write_file("plan.tsv", table_of([
      "shard start end mate_start mate_end",
      "1 0 36 0 52",
      "2 36 72 52 102",
    ]))
    expect extracted("2 --mate R2.fq") == CommandResult { stdout: mates[52..] }
  })
}

test "each shard is extracted as just the records that the model gives it" (
  sample: Sample,
  sizes: (List<u8>?, List<u8>?),
  shards: FewShards,
) with scenarios {
  (first, second) = (sample.record_texts("/1"), sample.record_texts("/2 comment"))
  cuts = model_cuts(sample.boundaries("/1"), shards)
  with_tool(() => {
    write_file("1.fq", stored(first.join(""), sizes.0))
    write_file("2.fq", stored(second.join(""), sizes.1))
    save_plan("-n {shards} 1.fq 2.fq")
    for k in 1..cuts.size {
      (from, to) = (cuts[k - 1], cuts[k])
      expect extracted("{k} 1.fq") == CommandResult { stdout: first[from..to].join("") }
      expect extracted("{k} --mate 2.fq") == CommandResult { stdout: second[from..to].join("") }
    }
  })
}

test "a plain file that doesn't fit the plan gets no output" with scenarios {
  with_tool(() => {
    write_file("plan.tsv", table_of(["shard start end", "1 0 27", "2 27 64"]))
    expect extracted("1 reads.fq") == refusal(1, "\"reads.fq\": {not_records}")

    save_plan("-n 2 reads.fq")
    for other in ["{four_records}@r5\nACGT\n+\n@III\n", four_records[..48]] {
      write_file("reads.fq", other)
      expect extracted("1 reads.fq") == refusal(1, "\"reads.fq\": {wrong_end}")
    }
  })
}

test "a file has to be compressed just if it was when it was planned" with scenarios {
  with_tool(() => {
    write_file("b.gz", five_block_file)
    save_plan("-n 2 reads.fq b.gz")
    expect extracted("1 b.gz")
      == refusal(1, "\"b.gz\": it's compressed, but the plan is for a plain file")
    expect extracted("1 --mate reads.fq")
      == refusal(1, "\"reads.fq\": it isn't compressed, but the plan is for a compressed file")
  })
}

test "of all the ways to cut a file in two, only those between records are extracted"
    with scenarios {
  text = "@a@a\nA\n+\n@\n".repeat(2)
  cut = each(1..text.size)
  with_tool(() => {
    for (file, rows) in [
      (copy text.bytes, ["shard start end", "1 0 {cut}", "2 {cut} 22"]),
      (packed(text), ["shard start end block skip", "1 0 {cut} 0 0", "2 {cut} 22 0 {cut}"]),
    ] {
      write_file("a.fq", file)
      write_file("plan.tsv", table_of(rows.map(row => row[..])))
      for number in [1, 2] {
        expect extracted("{number} a.fq")
          == if cut == 11 {
            CommandResult { stdout: text[..11] }
          } else {
            refusal(1, "\"a.fq\": {not_records}")
          }
      }
    }
  })
}

test "the end of a block isn't taken for the end of a line" with scenarios {
  with_tool(() => {
    write_file("b.gz", packed(four_records, [15]))
    write_file("plan.tsv", table_of([
      "shard start end block skip",
      "1 0 15 0 0",
      "2 15 64 {block_of(four_records[..15]).size} 0",
    ]))
    expect extracted("1 b.gz") == refusal(1, "\"b.gz\": {not_records}")
  })
}

test "a damaged shard gets no output, and the others are still extracted" (
  records: List<Record>,
  has_crlf: Bool,
  is_compressed: Bool,
  position: u16,
) with scenarios {
  // More records follow these, so their last line has its ending.
  var text = Sample { records, has_crlf }.text().into_bytes()
  if text.is_empty() { return }

  // The last line end is also the next shard's business.
  text[Int(position) % (text.size - 1)] = 0
  sizes: List<u8>? = if is_compressed { [50, 0, 200] } else { none }
  (first, second) = (stored(text, sizes), stored(four_records, sizes))
  rows = if sizes is none {
    table_of(["shard start end", "1 0 {text.size}", "2 {text.size} {text.size + 64}"])
  } else {
    table_of([
      "shard start end block skip",
      "1 0 {text.size} 0 0",
      "2 {text.size} {text.size + 64} {first.size} 0",
    ])
  }

  with_tool(() => {
    write_file("a.fq", first + second)
    write_file("plan.tsv", rows)
    expect extracted("1 a.fq") == refusal(1, "\"a.fq\": {not_records}")
    expect extracted("2 a.fq") == CommandResult { stdout: four_records }
  })
}

test "a bad block stops just the shards that it's in" with scenarios {
  with_tool(() => {
    write_file("b.gz", five_block_file)
    save_plan("-n 2 b.gz")
    write_file("b.gz", bad_checksum_file)
    expect extracted("1 b.gz") == CommandResult { stdout: four_records[..32] }
    expect extracted("2 b.gz") == bad_block_at(122, damaged_block)

    // This is the size of the second block, which a walk from the start would need.
    write_file("b.gz", concat([five_block_file[..67], "\0", five_block_file[68..]]))
    expect extracted("1 b.gz") == bad_block_at(51, damaged_block)
    expect extracted("2 b.gz") == CommandResult { stdout: four_records[32..] }
  })
}

test "only the last shard checks how a compressed file ends" with scenarios {
  (file, expected) = each(
    (copy five_block_file[..185], bad_block_at(122, last_block_has_text)),
    (
      concat([five_block_file[..205], "x", five_block_file[206..]]),
      bad_block_at(185, damaged_block),
    ),
    (five_block_file + five_block_file, refusal(1, "\"b.gz\": {wrong_end}")),
    (five_block_file[..122] + packed(four_records[..16]), refusal(1, "\"b.gz\": {wrong_end}")),
    (five_block_file[..122] + packed(four_records), refusal(1, "\"b.gz\": {wrong_end}")),
  )

  with_tool(() => {
    write_file("b.gz", five_block_file)
    save_plan("-n 2 b.gz")
    write_file("b.gz", file)
    expect extracted("1 b.gz") == CommandResult { stdout: four_records[..32] }
    expect extracted("2 b.gz") == expected
  })
}

test "a block or a skip that doesn't fit the file gets no output" with scenarios {
  position = each("0 15", "0 32", "1 16", "51 12", "94 0", "213 0", "{1 << 56} 0", "0 {1 << 56}")
  with_tool(() => {
    write_file("b.gz", five_block_file)
    write_file("plan.tsv", table_of([
      "shard start end block skip",
      "1 0 16 0 0",
      "2 16 32 {position}",
      "3 32 64 122 0",
    ]))
    run = extracted("2 b.gz")
    expect run.exit_code == 1 and run.stdout == "" and run.stderr.contains("b.gz")
  })
}

test "a file that changes while it's extracted is reported, before or after the output"
    with scenarios {
  original = each(copy four_records.bytes, copy five_block_file)
  rewritten = each(packed(four_records), concat(["@", four_records]))
  with_tool(() => {
    write_file("a.fq", original)
    save_plan("-n 2 a.fq")
    first_read = 10  // Before it, the plan is read and checked, and the file has its size taken.
    runs =
      runs_with_rewrite("--plan plan.tsv --extract 2 a.fq", first_read, "a.fq", original, rewritten)
    expect runs.size > 8
    for index, run in runs {
      expect run.exit_code == 2
        and run.stderr == "shardplan: \"a.fq\": it has changed since it was read\n"

      // The last five operations are the read for the output, and the four of the last check.
      if index < runs.size - 5 { expect run.stdout == "" }
    }
  })
}

test "a disk that fails at any point of an extraction exits with 2" with scenarios {
  file = each("reads.fq", "--mate b.gz", "reads.fq b.gz")
  with_tool(() => {
    write_file("b.gz", five_block_file)
    save_plan("-n 2 reads.fq b.gz")
    var calls_before = 0
    loop {
      main_host().edit_disk(disk => { disk.failing_calls = [calls_before] })
      run = extracted("2 {file}")
      has_failed = main_host().edit_disk(disk => disk.failing_calls.is_empty())
      if not has_failed { break }

      expect run.exit_code == 2
      calls_before += 1
    }

    expect calls_before > 8
  })
}

test "a wrong plan or command line for extracting exits with 2" with scenarios {
  with_tool(() => {
    write_file("gap.tsv", table_of(["shard start end", "1 0 16", "2 32 64"]))
    expect run_command("--plan gap.tsv --extract 1 reads.fq")
      == refusal(2, "\"gap.tsv\": line 3: a range is empty, overlaps or leaves a gap")

    write_file("2.fq", four_records)
    save_plan("-n 2 reads.fq")
    for run in [
      extracted("0 reads.fq"),
      extracted("3 reads.fq"),
      extracted("1 --mate reads.fq"),
      extracted("1 -n 2 reads.fq"),
      extracted("1 --verify reads.fq"),
      extracted("1 reads.fq 2.fq"),
      extracted("1 missing.fq"),
      run_command("--plan missing.tsv --extract 1 reads.fq"),
      run_command("--plan reads.fq --extract 1 plan.tsv"),
      run_command("--plan plan.tsv reads.fq"),
      run_command("--plan plan.tsv -n 2 reads.fq"),
      run_command("--extract 1 reads.fq"),
      run_command("--mate -n 2 reads.fq"),
    ] {
      expect run.exit_code == 2 and run.stdout == ""
    }
  })
}

test "a reader that goes away ends the tool with 141" with scenarios {
  command = each(
    "-n 2 reads.fq",
    "--plan plan.tsv --extract 1 reads.fq",
    "--plan plan.tsv --extract 1 reads.fq 2.fq",
  )

  with_tool(() => {
    write_file("2.fq", four_records)
    save_plan("-n 2 reads.fq 2.fq")
    process = start_command(command)
    process.close_output()
    expect process.wait_for_exit(1m) == 141
  })
}

test "a pair's shard is one stream, whichever of its files are compressed" with scenarios {
  expected = CommandResult {
    stdout: "@r3/1\nACGT\n+\n@III\n@r3/2\nACGTAC\n+\n@IIIII\n"
      + "@r4/1\nACGT\n+\n@III\n@r4/2\nACGTAC\n+\n@IIIII\n",
  }

  with_pair(() => {
    expect extracted("2 R1.fq R2.fq") == expected

    write_file("R1.gz", packed(first_mates))
    write_file("R2.gz", packed(second_mates))
    for files in ["R1.gz R2.fq", "R1.fq R2.gz", "R1.gz R2.gz"] {
      save_plan("-n 2 {files}")
      expect extracted("2 {files}") == expected
    }
  })
}

test "each record in a pair's stream keeps its own line endings" with scenarios {
  first = ["@a 1:N:0\nACGTACGT\n+\n@@@@IIII\n", "@b 1:N:0\n\n+\n\n", "@c 1:N:0\nAC\n+c 1:N:0\n+@\n"]
  second = [
    "@a 2:N:0\r\nT\r\n+\r\n@\r\n",
    "@b 2:N:0\r\nGGCC\r\n+\r\n++@@\r\n",
    "@c 2:N:0\r\nNN\r\n+\r\n##\r\n",
  ]

  with_tool(() => {
    write_file("R1.fq", first.join(""))
    write_file("R2.fq", second.join(""))
    write_file("plan.tsv", table_of([pair_columns, "1 0 42 0 44", "2 42 66 44 65"]))
    expect extracted("1 R1.fq R2.fq")
      == CommandResult { stdout: "{first[0]}{second[0]}{first[1]}{second[1]}" }
  })
}

test "a mate starts on its own line, even if READS has no last line ending" with scenarios {
  record = each("@r\nA\n+\nI", "@r\r\nA\r\n+\r\nI", "@r\r\nA\r\n+\r\nI\r", "@r\n\n+\n\r")
  with_tool(() => {
    write_file("R1.fq", record)
    write_file("R2.fq", record)
    save_plan("-n 1 R1.fq R2.fq")
    expect extracted("1 R1.fq R2.fq") == CommandResult { stdout: "{record}\n{record}" }
  })
}

test "a CR that's a file's last byte ends its line" with scenarios {
  (first, second) = ("@r/1\r\nAC\r\n+\r\nII\r", "@r/2\r\nGT\r\n+\r\n@I\r")
  with_tool(() => {
    write_file("R1.fq", first)
    write_file("R2.fq", second)
    write_file("plan.tsv", table_of([pair_columns, "1 0 16 0 16"]))
    expect extracted("1 R1.fq R2.fq") == CommandResult { stdout: "{first}\n{second}" }
  })
}

const out_of_step =
  "the shards of R1.fq and R2.fq aren't in step: their records differ in number or in their names"

test "a pair that's out of step gets no output, and both files are named" with scenarios {
  (shard, mates) = each(
    (1, "@r1/2\n{"A".repeat(17)}\n+\n{"I".repeat(17)}\n{second_mates[44..]}"),
    (1, "@r1/2\nAC\n+\nII\n@r2/2\nAC\n+\nII\n@r3/2 c\nAC\n+\nII\n{second_mates[44..]}"),
    (2, second_mates.replace("@r4", "@r5")),
  )

  with_pair(() => {
    write_file("R2.fq", mates)
    expect extracted("{shard} R1.fq R2.fq") == refusal(1, out_of_step)
  })
}

test "a damaged file of a pair gets no output, and is the one that's named" with scenarios {
  (file, text) = each(("R1.fq", first_mates), ("R2.fq", second_mates))
  with_pair(() => {
    write_file(file, text[..text.size - 4] + text[text.size - 4..].replace("I", " "))
    expect extracted("2 R1.fq R2.fq") == refusal(1, "\"{file}\": {not_records}")
  })
}

test "a digit in the last mate's DNA stops the whole shard" with scenarios {
  with_pair(() => {
    write_file("R2.fq", second_mates.replace("@r4/2\nACG", "@r4/2\nAC7"))
    expect extracted("2 R1.fq R2.fq") == refusal(1, "\"R2.fq\": {not_records}")
  })
}

test "a wrong plan or command line for a pair exits with 2" with scenarios {
  with_pair(() => {
    for (arguments, message) in [
      ("1 --mate R1.fq R2.fq", "--mate takes one file"),
      ("1 R1.fq ./R1.fq", "the same file"),
      ("1 -n 2 R1.fq R2.fq", "neither --shards nor --verify"),
      ("1 --verify R1.fq R2.fq", "neither --shards nor --verify"),
      ("3 R1.fq R2.fq", "there's no shard 3"),
      ("1 missing.fq R2.fq", "missing.fq"),
      ("1 R1.fq missing.fq", "missing.fq"),
    ] {
      run = extracted(arguments)
      expect run.exit_code == 2 and run.stdout == "" and run.stderr.contains(message)
    }

    write_file("plan.tsv", table_of(["shard start end", "1 0 36", "2 36 72"]))
    expect extracted("1 R1.fq R2.fq")
      == refusal(2, "\"plan.tsv\": it's a plan for one file, so MATES can't be given")
  })
}

// What two texts of whole records give when they're extracted together, or none if they aren't
// pairs.
fn model_stream(text: Str, mate_text: Str) -> Text? {
  (names, mate_names) = (try model_names(text), try model_names(mate_text))
  if names.size != mate_names.size { return none }

  (lines, mate_lines) = (text.split('\n').list(), mate_text.split('\n').list())
  var records = List<Text>()
  for k, name in names {
    if not model_are_mates(name, mate_names[k]) { return none }

    records.push(lines[4 * k..4 * k + 4].join("\n"))
    records.push(mate_lines[4 * k..4 * k + 4].join("\n"))
  }

  records.join("\n") + if mate_text.ends_with("\n") { "\n" } else { "" }
}

// Whether the first names that aren't a pair would be one the other way round.
fn model_is_swapped(text: Str, mate_text: Str) -> Bool {
  (some(names), some(mate_names)) = (model_names(text), model_names(mate_text)) else return false
  for k in 0..min(names.size, mate_names.size) {
    if not model_are_mates(names[k], mate_names[k]) {
      return model_are_mates(mate_names[k], names[k])
    }
  }

  false
}

test "each shard of a pair is extracted as the stream that the model gives it" (
  sample: PairSample,
  sizes: (List<u8>?, List<u8>?),
  shards: FewShards,
) with scenarios {
  files = sample.files()
  (first, second) = (files.0.record_texts("/1"), files.1.record_texts("/2 comment"))
  cuts = model_cuts(files.0.boundaries("/1"), shards)
  with_tool(() => {
    write_file("R1.fq", stored(first.join(""), sizes.0))
    write_file("R2.fq", stored(second.join(""), sizes.1))
    save_plan("-n {shards} R1.fq R2.fq")
    for k in 1..cuts.size {
      (from, to) = (cuts[k - 1], cuts[k])
      stream = model_stream(first[from..to].join(""), second[from..to].join(""))
        else panic("they're pairs")
      expect extracted("{k} R1.fq R2.fq") == CommandResult { stdout: stream }
    }
  })
}

// Expects the refusal that one of the files gets alone, or else the model's answer for their
// shards.
fn expect_checks_of_each_file(number: Int) {
  (first, second) = (extracted("{number} R1.fq"), extracted("{number} --mate R2.fq"))
  run = extracted("{number} R1.fq R2.fq")
  if first.exit_code != 0 or second.exit_code != 0 {
    expect run.exit_code == 1 and run.stdout == "" and (run == first or run == second)
  } else if model_stream(first.stdout, second.stdout) is some(stream) {
    expect run == CommandResult { stdout: stream }
  } else if model_is_swapped(first.stdout, second.stdout) {
    expect is_refused_as_swapped(run)
  } else {
    expect run == refusal(1, out_of_step)
  }
}

test "files that were damaged after planning get the checks that each would get alone" (
  sample: PairSample,
  sizes: (List<u8>?, List<u8>?),
  damage: (Damage?, Damage?),
) with scenarios {
  files = sample.files()
  (first, second) = (stored(files.0.text("/1"), sizes.0), stored(files.1.text("/2"), sizes.1))
  with_tool(() => {
    write_file("R1.fq", first)
    write_file("R2.fq", second)
    save_plan("-n 2 R1.fq R2.fq")
    write_file("R1.fq", samples.damaged(first, [damage.0]))
    write_file("R2.fq", samples.damaged(second, [damage.1]))
    for number in 1..model_cuts(files.0.boundaries("/1"), 2).size {
      expect_checks_of_each_file(number)
    }
  })
}

// From its second @ on, each record reads as another with the same name.
test "wherever either file of a pair is cut, it gets the checks that it would get alone"
    with scenarios {
  text = "@a @a\nA\n+\n@\n".repeat(3)
  moved = each(1..text.size)
  with_tool(() => {
    write_file("R1.fq", text)
    write_file("R2.fq", text)
    for (cut, mate_cut) in [(moved, 12), (12, moved)] {
      write_file("plan.tsv", table_of([
        pair_columns,
        "1 0 {cut} 0 {mate_cut}",
        "2 {cut} 36 {mate_cut} 36",
      ]))
      for number in [1, 2] { expect_checks_of_each_file(number) }
    }
  })
}

test "either file of a pair has to be compressed just if it was when it was planned"
    with scenarios {
  (file, text) = each(("R1.fq", first_mates), ("R2.fq", second_mates))
  with_pair(() => {
    write_file(file, packed(text))
    expect extracted("1 R1.fq R2.fq")
      == refusal(1, "\"{file}\": it's compressed, but the plan is for a plain file")

    save_plan("-n 2 R1.fq R2.fq")
    write_file(file, text)
    expect extracted("1 R1.fq R2.fq")
      == refusal(1, "\"{file}\": it isn't compressed, but the plan is for a compressed file")
  })
}

test "a file of a pair that changes while it's extracted is the one that's reported"
    with scenarios {
  changed = each("reads.fq", "2.fq")
  original = each(copy four_records.bytes, copy five_block_file)
  rewritten = each(
    packed(four_records),
    concat(["@", four_records]),
    copy four_records.replace("r", "s").repeat(2).bytes,
  )
  with_tool(() => {
    write_file("2.fq", four_records)
    write_file(changed, original)
    save_plan("-n 2 reads.fq 2.fq")
    first_read = 12  // Before it, the plan is read and checked, and each file has its size taken.
    command = "--plan plan.tsv --extract 2 reads.fq 2.fq"
    var runs = runs_with_rewrite(command, first_read, changed, original, rewritten)

    // The last four operations check MATES, when READS has already had its last check.
    if changed == "reads.fq" {
      expect runs.split_off(runs.size - 4).all(run => run.exit_code == 0)
    }

    expect runs.size > 12
    for index, run in runs {
      expect run.exit_code == 2
        and run.stderr == "shardplan: \"{changed}\": it has changed since it was read\n"

      // After a file's check come two reads for the output, and four operations for each of two
      // checks.
      if index < runs.size - 10 { expect run.stdout == "" }
    }
  })
}

test "one file's damage that's far from every cut is seen only with --verify" with scenarios {
  with_tool(() => {
    write_file("a.fq", "{four_records}@r5\nAC7T\n+\n@III\n{four_records}")
    expect run_command("-n 1 a.fq")
      == CommandResult { stdout: table_of(["shard start end", "1 0 144"]) }
    expect run_command("-n 1 --verify a.fq")
      == refusal(1, "\"a.fq\": line 18: the DNA has something other than letters and dots")
  })
}

// The 1 is the last byte of the first read of MATES, and the block after it is bad.
test "a damaged read is reported before a bad block just after its mate's swapped name"
    with scenarios {
  stem = "@{"n".repeat(2045)}/"
  var bad = block_of("\nAC\n+\nII\n")
  bad[bad.size - 8] ^= 1
  with_tool(() => {
    write_file("R1.fq", "{stem}2\nA7\n+\nII\n")
    write_file("R2.gz", concat([block_of("{stem}1"), bad, block_of("")]))
    write_file("plan.tsv", table_of(["{pair_columns} mate_block mate_skip", "1 0 2057 0 2057 0 0"]))
    expect extracted("1 R1.fq R2.gz") == refusal(1, "\"R1.fq\": {not_records}")
  })
}
