// A file that changes, or a disk that fails, at each step of planning or extracting.
import sim
import server/scenarios { CommandResult, main_host, run_command, write_file }
import ../main { with_tool }
import ../packed_samples { five_block_file, packed }
import ../samples { Damage, Sample, four_records }
import ./helpers { extracted, refusal, save_plan }

// Runs the command once for each of its file operations from `first` on, and rewrites the file just
// before that one.
fn runs_with_rewrite(
  command: Str,
  first: Int,
  file: Str,
  original: [u8],
  rewritten: [u8],
) -> List<CommandResult> {
  var runs = List<CommandResult>()
  loop {
    write_file(file, original)
    (run, change) = sim.pause_at_file_operation(
      first + runs.size,
      1m,
      () => run_command(command),
      _ => write_file(file, rewritten),
    )

    if change is none { return runs }
    runs.push(run)
  }
}

// What the file then holds is more records, no whole record, or records at other offsets.
test "a file that changes during the run gets no plan, and isn't called damaged" with scenarios {
  changed = each("reads.fq", "2.fq")
  command = each("-n 2 reads.fq 2.fq", "-n 2 --verify reads.fq 2.fq")
  rewritten = each(four_records.repeat(2), "@r", "@{four_records}")
  with_tool(() => {
    write_file("2.fq", four_records)
    first_read = 5  // Before it, each file is opened and has its size taken.
    var runs = runs_with_rewrite(command, first_read, changed, four_records, rewritten)

    // The last four operations check MATES, when READS has already had its last check.
    if changed == "reads.fq" {
      expect runs.split_off(runs.size - 4).all(run => run.exit_code == 0)
    }

    expect runs.size > 4
    for run in runs {
      expect run == refusal(2, "\"{changed}\": it has changed since it was read")
    }
  })
}

// The offset would be that of the old contents, and a cut there could lose records.
test "a file that changes during the run isn't said to end in blank lines" with scenarios {
  rewritten = each(four_records.repeat(2), "{four_records}\n\n", "@r")
  with_tool(() => {
    runs = runs_with_rewrite("-n 2 --verify reads.fq", 3, "reads.fq", "{four_records}\n", rewritten)
    expect runs.size > 4
    for run in runs {
      expect run == refusal(2, "\"reads.fq\": it has changed since it was read")
    }
  })
}

// The search at the file's end first reads its last 1,024 bytes, which begin with the DNA. It reads
// further back to find where that line starts, and then reads the line's first byte again.
test "a line that changes between two reads of it is reported as a change" with scenarios {
  record = "@r\n{"A".repeat(510)}\n+\n{"I".repeat(510)}\n"
  start = record.repeat(20)
  with_tool(() => {
    runs = runs_with_rewrite("-n 1 reads.fq", 3, "reads.fq", start + record, "{start}@r\n@{record}")
    expect runs.size > 4
    for run in runs {
      expect run == refusal(2, "\"reads.fq\": it has changed since it was read")
    }
  })
}

test "whatever a file is rewritten with, the run reports a change" (
  sample: Sample,
  damage: List<Damage?>,
  is_pair: Bool,
) with scenarios {
  original = sample.text().repeat(3)
  command = if is_pair { "-n 3 1.fq reads.fq" } else { "-n 3 --verify reads.fq" }
  first_read = if is_pair { 5 } else { 3 }
  with_tool(() => {
    write_file("1.fq", original)
    for run in runs_with_rewrite(
      command,
      first_read,
      "reads.fq",
      original,
      samples.damaged(original, damage),
    ) {
      expect run == refusal(2, "\"reads.fq\": it has changed since it was read")
    }
  })
}

test "a compressed file that changes during the run isn't called damaged" with scenarios {
  rewritten = each(packed(four_records), copy five_block_file[..100], copy four_records.bytes)
  with_tool(() => {
    runs = runs_with_rewrite("-n 2 --verify b.gz", 3, "b.gz", five_block_file, rewritten)
    expect runs.size > 4
    for run in runs {
      expect run == refusal(2, "\"b.gz\": it has changed since it was read")
    }
  })
}

test "a file that changes while it's extracted is reported, before or after the output"
    with scenarios {
  original = each(copy four_records.bytes, copy five_block_file)
  rewritten = each(packed(four_records), concat(["@", four_records]))
  with_tool(() => {
    write_file("a.fq", original)
    save_plan("-n 2 a.fq")
    first_read = 10  // Before it, the plan is read and checked, and the file has its size taken.
    runs =
      runs_with_rewrite("--plan plan.tsv --extract 2 a.fq", first_read, "a.fq", original, rewritten)
    expect runs.size > 8
    for index, run in runs {
      expect run.exit_code == 2
        and run.stderr == "shardplan: \"a.fq\": it has changed since it was read\n"

      // The last five operations are the read for the output, and the four of the last check.
      if index < runs.size - 5 { expect run.stdout == "" }
    }
  })
}

test "a file of a pair that changes while it's extracted is the one that's reported"
    with scenarios {
  changed = each("reads.fq", "2.fq")
  original = each(copy four_records.bytes, copy five_block_file)
  rewritten = each(
    packed(four_records),
    concat(["@", four_records]),
    copy four_records.replace("r", "s").repeat(2).bytes,
  )
  with_tool(() => {
    write_file("2.fq", four_records)
    write_file(changed, original)
    save_plan("-n 2 reads.fq 2.fq")
    first_read = 12  // Before it, the plan is read and checked, and each file has its size taken.
    command = "--plan plan.tsv --extract 2 reads.fq 2.fq"
    var runs = runs_with_rewrite(command, first_read, changed, original, rewritten)

    // The last four operations check MATES, when READS has already had its last check.
    if changed == "reads.fq" {
      expect runs.split_off(runs.size - 4).all(run => run.exit_code == 0)
    }

    expect runs.size > 12
    for index, run in runs {
      expect run.exit_code == 2
        and run.stderr == "shardplan: \"{changed}\": it has changed since it was read\n"

      // After a file's check come two reads for the output, and four operations for each of two
      // checks.
      if index < runs.size - 10 { expect run.stdout == "" }
    }
  })
}

test "a disk that fails at any point gets no plan" with scenarios {
  command = each(
    "-n 2 reads.fq",
    "-n 2 reads.fq 2.fq",
    "-n 2 --verify reads.fq 2.fq",
    "-n 2 blank.fq 2.fq",
    "-n 2 b.gz",
    "-n 2 reads.fq b.gz",
  )
  with_tool(() => {
    write_file("2.fq", four_records)
    write_file("b.gz", five_block_file)
    write_file("blank.fq", "{four_records}\n")
    var calls_before = 0
    loop {
      main_host().edit_disk(disk => { disk.failing_calls = [calls_before] })
      run = run_command(command)
      has_failed = main_host().edit_disk(disk => disk.failing_calls.is_empty())
      if not has_failed { break }

      expect run.exit_code == 2 and run.stdout == ""
      calls_before += 1
    }

    expect calls_before > 2
  })
}

test "a disk that fails at any point of an extraction exits with 2" with scenarios {
  file = each("reads.fq", "--mate b.gz", "reads.fq b.gz")
  with_tool(() => {
    write_file("b.gz", five_block_file)
    save_plan("-n 2 reads.fq b.gz")
    var calls_before = 0
    loop {
      main_host().edit_disk(disk => { disk.failing_calls = [calls_before] })
      run = extracted("2 {file}")
      has_failed = main_host().edit_disk(disk => disk.failing_calls.is_empty())
      if not has_failed { break }

      expect run.exit_code == 2
      calls_before += 1
    }

    expect calls_before > 8
  })
}
