// Plans for a pair, and refusals of one whose records are out of step.
import server/scenarios { CommandResult, run_command, write_file }
import ../main { with_tool }
import ../samples { FewShards, PairSample, four_records }
import ./helpers { model_cuts, pair_columns, refusal, second_mates, table_of, with_pair }

test "a paired plan matches a simple model" (sample: PairSample, shards: FewShards) with scenarios {
  (first, second) = sample.files()
  (offsets, mate_offsets) = (first.boundaries("/1"), second.boundaries("/2 comment"))
  cuts = model_cuts(offsets, shards)
  var expected = "shard\tstart\tend\tmate_start\tmate_end\n"
  for k in 1..cuts.size {
    (from, to) = (cuts[k - 1], cuts[k])
    expected.add("{k}\t{offsets[from]}\t{offsets[to]}\t{mate_offsets[from]}\t{mate_offsets[to]}\n")
  }

  with_tool(() => {
    write_file("1.fq", first.text("/1"))
    write_file("2.fq", second.text("/2 comment"))
    run = run_command("-n {shards} 1.fq 2.fq")
    expect run.exit_code == 0 and run.stdout == expected
    expect run_command("-n {shards} --verify 1.fq 2.fq") == run
  })
}

test "records as an SRA download and an Illumina run write them are cut apart" with scenarios {
  sra_name = "SRR001666.1 071112_SLXA-EAS1_s_7:5:1:817:345 length=36"
  dna = "GGGTGATGGCCGCTGCCGATGGCGTCAAATCCCACC"
  sra = "@{sra_name}\n{dna}\n+{sra_name}\nIIIIIIIIIIIIIIIIIIIIIIIIIIIIII9IG9IC\n"
  illumina_name = "EAS139:136:FC706VJ:2:2104:15343:197393 1:Y:18:ATCACG"
  illumina = "@{illumina_name}\n{dna}\n+\n@CCFFFFFHHHHHJJJJJJJJJJJJJJJJJIJ####\n"
  with_tool(() => {
    write_file("1.fq", sra + illumina)
    write_file("2.fq", sra + illumina.replace(" 1:", " 2:"))
    expect run_command("-n 2 1.fq 2.fq") == CommandResult {
      stdout: "shard\tstart\tend\tmate_start\tmate_end\n1\t0\t186\t0\t186\n2\t186\t316\t186\t316\n",
    }
  })
}

test "pairs stay together when every name is the same" with scenarios {
  with_tool(() => {
    write_file("1.fq", "@r\nA\n+\n@\n".repeat(4))
    write_file("2.fq", "@r\nACGTACGTAC\n+\n@IIIIIIIII\n" + "@r\nA\n+\n@\n".repeat(3))
    expect run_command("-n 2 1.fq 2.fq") == CommandResult {
      stdout: "shard\tstart\tend\tmate_start\tmate_end\n1\t0\t18\t0\t36\n2\t18\t36\t36\t54\n",
    }
  })
}

test "an empty pair gets a plan with no shards" with scenarios {
  with_tool(() => {
    write_file("R1.fq", "")
    write_file("R2.fq", "")
    expect run_command("-n 4 R1.fq R2.fq") == CommandResult {
      stdout: table_of([pair_columns]),
      stderr: "shardplan: the records fill only 0 of the 4 shards\n",
    }
  })
}

test "a companion that's out of step gets no plan" with scenarios {
  with_tool(() => {
    write_file("2.fq", four_records[..48])
    expect run_command("-n 2 reads.fq 2.fq")
      == refusal(1, "the files aren't in step: they have 4 and 3 records")
    expect run_command("-n 2 2.fq reads.fq")
      == refusal(1, "the files aren't in step: they have 3 and 4 records")

    write_file("2.fq", "")
    expect run_command("-n 2 reads.fq 2.fq")
      == refusal(1, "the files aren't in step: they have 4 and 0 records")

    // Each of the four records is beside a cut or an end.
    for index in 0..4 {
      write_file("2.fq", four_records.replace("@r{index + 1}", "@r9"))
      at = index * 16
      expect run_command("-n 2 reads.fq 2.fq")
        == refusal(1, "the files aren't in step: the names at bytes {at} and {at} aren't a pair")
    }
  })
}

test "a MATES that has lost its last record gets no plan" with scenarios {
  with_pair(() => {
    write_file("R2.fq", second_mates[..66])
    expect run_command("-n 2 R1.fq R2.fq")
      == refusal(1, "the files aren't in step: they have 4 and 3 records")
  })
}

fn records_numbered(numbers: [Int]) -> Text {
  numbers.map(number => "@r{number}\nA\n+\nI\n").join("")
}

test "a pair gets no plan if two mates have changed shards, far from the cut" with scenarios {
  with_tool(() => {
    write_file("1.fq", records_numbered([1, 2, 3, 4, 5, 6]))
    write_file("2.fq", records_numbered([1, 5, 3, 4, 2, 6]))
    expect run_command("-n 2 1.fq 2.fq")
      == refusal(1, "\"2.fq\": line 5: this name and its mate's aren't a pair")
  })
}

// The damage is far from every cut. With four blank lines in all, the file's total looks right.
test "stray lines in either file of a pair get no plan" with scenarios {
  run_of_records = "@r\nA\n+\n@\n".repeat(10)
  with_tool(() => {
    write_file("good.fq", run_of_records.repeat(4))
    write_file("bad.fq", "{run_of_records}\n{run_of_records.repeat(2)}\n\n\n{run_of_records[9..]}")
    expect run_command("-n 2 bad.fq good.fq")
      == refusal(1, "\"bad.fq\": a line is missing or extra somewhere before byte 181")
    expect run_command("-n 2 good.fq bad.fq")
      == refusal(1, "\"bad.fq\": a line is missing or extra somewhere before byte 179")

    write_file("bad.fq", "{run_of_records}\n{run_of_records.repeat(3)}")
    expect run_command("-n 2 good.fq bad.fq")
      == refusal(1, "\"bad.fq\": a line is missing or extra somewhere before byte 361")
  })
}
