// These tests run the real main on a simulated machine, and try its command line. Those in scenes/
// run it in the same way, with a file for each subject.
import server/scenarios { run_command, start_command, write_file }
import ./samples { four_records }
import ./scenes/helpers { extracted, refusal, save_plan, table_of, with_pair }

pub fn with_tool(scene: fn()) {
  scenarios.run(main, autostart: false, files: [("reads.fq", four_records)], scene)
}

test "a wrong command line or an unreadable file exits with 2" with scenarios {
  with_tool(() => {
    expect run_command("-n 2 x") == refusal(2, "\"x\": no such file or folder")
    expect run_command("-n 2 .") == refusal(2, "\".\": it's a folder")
    expect run_command("-n 0 reads.fq").exit_code == 2
    expect run_command("-n 2 reads.fq ./reads.fq")
      == refusal(2, "READS and MATES are the same file (see --help)")
    expect run_command("reads.fq").exit_code == 2
    expect run_command("--help").stdout.contains("usage")
  })
}

test "a wrong plan or command line for extracting exits with 2" with scenarios {
  with_tool(() => {
    write_file("gap.tsv", table_of(["shard start end", "1 0 16", "2 32 64"]))
    expect run_command("--plan gap.tsv --extract 1 reads.fq")
      == refusal(2, "\"gap.tsv\": line 3: a range is empty, overlaps or leaves a gap")

    write_file("2.fq", four_records)
    save_plan("-n 2 reads.fq")
    for run in [
      extracted("0 reads.fq"),
      extracted("3 reads.fq"),
      extracted("1 --mate reads.fq"),
      extracted("1 -n 2 reads.fq"),
      extracted("1 --verify reads.fq"),
      extracted("1 reads.fq 2.fq"),
      extracted("1 missing.fq"),
      run_command("--plan missing.tsv --extract 1 reads.fq"),
      run_command("--plan reads.fq --extract 1 plan.tsv"),
      run_command("--plan plan.tsv reads.fq"),
      run_command("--plan plan.tsv -n 2 reads.fq"),
      run_command("--extract 1 reads.fq"),
      run_command("--mate -n 2 reads.fq"),
    ] {
      expect run.exit_code == 2 and run.stdout == ""
    }
  })
}

test "a wrong plan or command line for a pair exits with 2" with scenarios {
  with_pair(() => {
    for (arguments, message) in [
      ("1 --mate R1.fq R2.fq", "--mate takes one file"),
      ("1 R1.fq ./R1.fq", "the same file"),
      ("1 -n 2 R1.fq R2.fq", "neither --shards nor --verify"),
      ("1 --verify R1.fq R2.fq", "neither --shards nor --verify"),
      ("3 R1.fq R2.fq", "there's no shard 3"),
      ("1 missing.fq R2.fq", "missing.fq"),
      ("1 R1.fq missing.fq", "missing.fq"),
    ] {
      run = extracted(arguments)
      expect run.exit_code == 2 and run.stdout == "" and run.stderr.contains(message)
    }

    write_file("plan.tsv", table_of(["shard start end", "1 0 36", "2 36 72"]))
    expect extracted("1 R1.fq R2.fq")
      == refusal(2, "\"plan.tsv\": it's a plan for one file, so MATES can't be given")
  })
}

test "a reader that goes away ends the tool with 141" with scenarios {
  command = each(
    "-n 2 reads.fq",
    "--plan plan.tsv --extract 1 reads.fq",
    "--plan plan.tsv --extract 1 reads.fq 2.fq",
  )

  with_tool(() => {
    write_file("2.fq", four_records)
    save_plan("-n 2 reads.fq 2.fq")
    process = start_command(command)
    process.close_output()
    expect process.wait_for_exit(1m) == 141
  })
}
