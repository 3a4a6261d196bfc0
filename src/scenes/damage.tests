// Planning a file or a pair whose text is damaged.
import server/scenarios { CommandResult, run_command, write_file }
import ../main { with_tool }
import ../samples { Damage, Sample, four_records, model_names }
import ./helpers { model_identifiers, refusal, table_of }

test "a damaged file gets no plan" with scenarios {
  with_tool(() => {
    write_file("a.fq", ">chr1\nACGT\n")
    expect run_command("-n 2 a.fq")
      == refusal(1, "\"a.fq\": bytes 0 to 6: it doesn't start with a four-line FASTQ record")

    write_file("a.fq", four_records[..61])
    expect run_command("-n 1 a.fq") == refusal(
      1,
      "\"a.fq\": bytes 32 to 61: it doesn't end with a whole record, and may have been cut short",
    )

    write_file("a.fq", four_records.replace("@r3\n", ""))
    expect run_command("-n 2 a.fq") == refusal(
      1,
      "\"a.fq\": bytes 0 to 37: there's no certain boundary for a cut, since the records there are damaged",
    )
  })
}

test "one file's damage that's far from every cut is seen only with --verify" with scenarios {
  with_tool(() => {
    write_file("a.fq", "{four_records}@r5\nAC7T\n+\n@III\n{four_records}")
    expect run_command("-n 1 a.fq")
      == CommandResult { stdout: table_of(["shard start end", "1 0 144"]) }
    expect run_command("-n 1 --verify a.fq")
      == refusal(1, "\"a.fq\": line 18: the DNA has something other than letters and dots")
  })
}

test "--verify finds what's wrong far from every cut" with scenarios {
  good = four_records.repeat(5)
  with_tool(() => {
    write_file("good.fq", good)
    write_file("a.fq", "{four_records}@r1\nACGT\n+\n@II\n{good[80..]}")
    expect run_command("-n 1 --verify a.fq")
      == refusal(1, "\"a.fq\": line 20: the DNA and its quality scores differ in length")

    for operands in ["a.fq good.fq", "good.fq a.fq"] {
      expect run_command("-n 1 --verify {operands}") == run_command("-n 1 --verify a.fq")
    }

    write_file("a.fq", "{four_records}@r9{good[67..]}")
    expect run_command("-n 1 --verify good.fq a.fq")
      == refusal(1, "\"a.fq\": line 17: this name and its mate's aren't a pair")
  })
}

test "--verify gives a plan for just the files that the model accepts" (
  sample: Sample,
  damage: (Damage?, Damage?),
) with scenarios {
  first = samples.damaged(sample.text(" 1"), [damage.0])
  second = samples.damaged(sample.text(" 2"), [damage.1])
  is_valid = model_names(first) is not none
  are_pairs = is_valid and model_identifiers(first) == model_identifiers(second)
  with_tool(() => {
    write_file("1.fq", first)
    write_file("2.fq", second)
    for (operands, is_accepted) in [("1.fq", is_valid), ("1.fq 2.fq", are_pairs)] {
      run = run_command("-n 3 --verify {operands}")
      if is_accepted {
        expect run.exit_code == 0 and run == run_command("-n 3 {operands}")
      } else {
        expect run.exit_code == 1 and run.stdout == ""
      }
    }
  })
}

test "zeros from inside one name to inside the next get no plan" with scenarios {
  with_tool(() => {
    write_file("a.fq", concat([four_records[..18], List.filled(16, u8(0)), four_records[34..]]))
    expect run_command("-n 2 --verify a.fq") == refusal(
      1,
      "\"a.fq\": bytes 0 to 36: there's no certain boundary for a cut, since the records there are damaged",
    )
  })
}

// A block of zeros takes the place of some line ends, so the file also seems to be out of step.
test "zeros in either file of a pair are reported with their file and line" with scenarios {
  good = four_records.repeat(5)
  start = each(144..160)
  with_tool(() => {
    write_file("good.fq", good)
    for size in [1, 16, 21] {
      write_file("a.fq", concat([good[..start], List.filled(size, u8(0)), good[start + size..]]))
      alone = run_command("-n 1 --verify a.fq")
      line = good[..start].count("\n") + 1
      expect alone.exit_code == 1 and alone.stderr.contains("\"a.fq\": line {line}: ")
      for operands in ["a.fq good.fq", "good.fq a.fq"] {
        expect run_command("-n 1 {operands}") == alone
      }
    }
  })
}

test "a control byte in a name is reported even if the counts of records differ too"
    with scenarios {
  with_tool(() => {
    write_file("a.fq", "{four_records}@r1\u{1}{four_records[3..]}{four_records}")
    expect run_command("-n 1 reads.fq a.fq") == refusal(
      1,
      "\"a.fq\": line 17: a name or a separator can't hold a zero, or any other byte below 32 but a tab",
    )
  })
}

test "a control byte in a separator or a comment gets no plan" with scenarios {
  with_tool(() => {
    write_file("R1.fq", "@r1/1\nACGT\n+\n@III\n@r2/1\nACGT\n+\n@III\n@r3/1\nACGT\n+\n@III\n")
    write_file(
      "R2.fq",
      "@r1/2\nACGT\n+\n@III\n@r2/2\nACGT\n+r2\u{1f}/2\n@III\n@r3/2\nACGT\n+\n@III\n",
    )
    expect run_command("-n 2 R1.fq R2.fq") == refusal(
      1,
      "\"R2.fq\": bytes 18 to 59: it doesn't end with a whole record, and may have been cut short",
    )

    write_file("a.fq", "@r1 lane\r1\nACGT\n+\n@III\n@r2\nACGT\n+\n@III\n")
    expect run_command("-n 1 a.fq")
      == refusal(1, "\"a.fq\": bytes 0 to 11: it doesn't start with a four-line FASTQ record")
  })
}
