// Plans for one valid file.
import server/scenarios { CommandResult, run_command, write_file }
import ../main { with_tool }
import ../samples { FewShards, Sample, four_records }
import ./helpers { model_cuts, table_of }

test "the plan matches a simple model" (sample: Sample, shards: FewShards) with scenarios {
  offsets = sample.boundaries()
  cuts = model_cuts(offsets, shards)
  var expected = "shard\tstart\tend\n"
  for k in 1..cuts.size {
    expected.add("{k}\t{offsets[cuts[k - 1]]}\t{offsets[cuts[k]]}\n")
  }

  with_tool(() => {
    write_file("sample.fq", sample.text())
    run = run_command("-n {shards} sample.fq")
    expect run.exit_code == 0 and run.stdout == expected
    expect run_command("-n {shards} --verify sample.fq") == run
  })
}

test "a cut that falls before a quality line's @ moves on to the real name" with scenarios {
  with_tool(() => {
    expect run_command("-n 3 reads.fq")
      == CommandResult { stdout: "shard\tstart\tend\n1\t0\t32\n2\t32\t48\n3\t48\t64\n" }
  })
}

test "quality lines that look like a name, a separator or DNA don't mislead a cut" with scenarios {
  with_tool(() => {
    write_file(
      "a.fq",
      "@r1\nACGT\n+\n@III\n@r2\nACGTACGT\n+\n@r9IIIII\n@r3\nAC\n+\n+@\n"
        + "@r4\nACGTAC\n+\n@@@@@@\n@r5\nACGT\n+\nACGT\n",
    )
    expect run_command("-n 3 a.fq")
      == CommandResult { stdout: table_of(["shard start end", "1 0 40", "2 40 72", "3 72 88"]) }
  })
}

test "it says when there are too few records for the shards" with scenarios {
  with_tool(() => {
    expect run_command("--shards 9000000000000000000 reads.fq") == CommandResult {
      stdout: "shard\tstart\tend\n1\t0\t16\n2\t16\t32\n3\t32\t48\n4\t48\t64\n",
      stderr: "shardplan: the records fill only 4 of the 9000000000000000000 shards\n",
    }

    write_file("two.fq", four_records[..32])
    expect run_command("--shards 9 two.fq") == CommandResult {
      stdout: "shard\tstart\tend\n1\t0\t16\n2\t16\t32\n",
      stderr: "shardplan: the records fill only 2 of the 9 shards\n",
    }

    write_file("empty.fq", "")
    expect run_command("-n 1 empty.fq") == CommandResult {
      stdout: "shard\tstart\tend\n",
      stderr: "shardplan: the records fill only 0 of the 1 shards\n",
    }
  })
}

test "a name or a separator may have tabs, and bytes from 127 up" with scenarios {
  with_tool(() => {
    first = "@r1\tBC:Z:é\u{7f}\r\nACGT\r\n+r1\té\r\n@III\r\n"
    write_file("a.fq", first + "@r2\r\nACGT\r\n+\r\n@III\r\n@r3\r\nACGT\r\n+\r\n@III\r\n")
    expect run_command("-n 2 --verify a.fq")
      == CommandResult { stdout: "shard\tstart\tend\n1\t0\t54\n2\t54\t74\n" }
  })
}
