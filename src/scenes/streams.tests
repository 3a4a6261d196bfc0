// Extracting a pair's shard as one stream, and refusing a pair that doesn't fit its plan.
import server/scenarios { CommandResult, write_file }
import ../main { with_tool }
import ../packed_samples { block_of, packed }
import ../samples { Damage, FewShards, PairSample, model_are_mates, model_names }
import ./helpers {
  extracted, first_mates, is_refused_as_swapped, model_cuts, not_records, pair_columns, refusal,
  save_plan, second_mates, stored, table_of, with_pair,
}

test "a pair's shard is one stream, whichever of its files are compressed" with scenarios {
  expected = CommandResult {
    stdout: "@r3/1\nACGT\n+\n@III\n@r3/2\nACGTAC\n+\n@IIIII\n"
      + "@r4/1\nACGT\n+\n@III\n@r4/2\nACGTAC\n+\n@IIIII\n",
  }

  with_pair(() => {
    expect extracted("2 R1.fq R2.fq") == expected

    write_file("R1.gz", packed(first_mates))
    write_file("R2.gz", packed(second_mates))
    for files in ["R1.gz R2.fq", "R1.fq R2.gz", "R1.gz R2.gz"] {
      save_plan("-n 2 {files}")
      expect extracted("2 {files}") == expected
    }
  })
}

test "each record in a pair's stream keeps its own line endings" with scenarios {
  first = ["@a 1:N:0\nACGTACGT\n+\n@@@@IIII\n", "@b 1:N:0\n\n+\n\n", "@c 1:N:0\nAC\n+c 1:N:0\n+@\n"]
  second = [
    "@a 2:N:0\r\nT\r\n+\r\n@\r\n",
    "@b 2:N:0\r\nGGCC\r\n+\r\n++@@\r\n",
    "@c 2:N:0\r\nNN\r\n+\r\n##\r\n",
  ]

  with_tool(() => {
    write_file("R1.fq", first.join(""))
    write_file("R2.fq", second.join(""))
    write_file("plan.tsv", table_of([pair_columns, "1 0 42 0 44", "2 42 66 44 65"]))
    expect extracted("1 R1.fq R2.fq")
      == CommandResult { stdout: "{first[0]}{second[0]}{first[1]}{second[1]}" }
  })
}

test "a mate starts on its own line, even if READS has no last line ending" with scenarios {
  record = each("@r\nA\n+\nI", "@r\r\nA\r\n+\r\nI", "@r\r\nA\r\n+\r\nI\r", "@r\n\n+\n\r")
  with_tool(() => {
    write_file("R1.fq", record)
    write_file("R2.fq", record)
    save_plan("-n 1 R1.fq R2.fq")
    expect extracted("1 R1.fq R2.fq") == CommandResult { stdout: "{record}\n{record}" }
  })
}

test "a CR that's a file's last byte ends its line" with scenarios {
  (first, second) = ("@r/1\r\nAC\r\n+\r\nII\r", "@r/2\r\nGT\r\n+\r\n@I\r")
  with_tool(() => {
    write_file("R1.fq", first)
    write_file("R2.fq", second)
    write_file("plan.tsv", table_of([pair_columns, "1 0 16 0 16"]))
    expect extracted("1 R1.fq R2.fq") == CommandResult { stdout: "{first}\n{second}" }
  })
}

// What two texts of whole records give when they're extracted together, or none if they aren't
// pairs.
fn model_stream(text: Str, mate_text: Str) -> Text? {
  (names, mate_names) = (try model_names(text), try model_names(mate_text))
  if names.size != mate_names.size { return none }

  (lines, mate_lines) = (text.split('\n').list(), mate_text.split('\n').list())
  var records = List<Text>()
  for k, name in names {
    if not model_are_mates(name, mate_names[k]) { return none }

    records.push(lines[4 * k..4 * k + 4].join("\n"))
    records.push(mate_lines[4 * k..4 * k + 4].join("\n"))
  }

  records.join("\n") + if mate_text.ends_with("\n") { "\n" } else { "" }
}

// Whether the first names that aren't a pair would be one the other way round.
fn model_is_swapped(text: Str, mate_text: Str) -> Bool {
  (some(names), some(mate_names)) = (model_names(text), model_names(mate_text)) else return false
  for k in 0..min(names.size, mate_names.size) {
    if not model_are_mates(names[k], mate_names[k]) {
      return model_are_mates(mate_names[k], names[k])
    }
  }

  false
}

test "each shard of a pair is extracted as the stream that the model gives it" (
  sample: PairSample,
  sizes: (List<u8>?, List<u8>?),
  shards: FewShards,
) with scenarios {
  files = sample.files()
  (first, second) = (files.0.record_texts("/1"), files.1.record_texts("/2 comment"))
  cuts = model_cuts(files.0.boundaries("/1"), shards)
  with_tool(() => {
    write_file("R1.fq", stored(first.join(""), sizes.0))
    write_file("R2.fq", stored(second.join(""), sizes.1))
    save_plan("-n {shards} R1.fq R2.fq")
    for k in 1..cuts.size {
      (from, to) = (cuts[k - 1], cuts[k])
      stream = model_stream(first[from..to].join(""), second[from..to].join(""))
        else panic("they're pairs")
      expect extracted("{k} R1.fq R2.fq") == CommandResult { stdout: stream }
    }
  })
}

const out_of_step =
  "the shards of R1.fq and R2.fq aren't in step: their records differ in number or in their names"

test "a pair that's out of step gets no output, and both files are named" with scenarios {
  (shard, mates) = each(
    (1, "@r1/2\n{"A".repeat(17)}\n+\n{"I".repeat(17)}\n{second_mates[44..]}"),
    (1, "@r1/2\nAC\n+\nII\n@r2/2\nAC\n+\nII\n@r3/2 c\nAC\n+\nII\n{second_mates[44..]}"),
    (2, second_mates.replace("@r4", "@r5")),
  )

  with_pair(() => {
    write_file("R2.fq", mates)
    expect extracted("{shard} R1.fq R2.fq") == refusal(1, out_of_step)
  })
}

test "a damaged file of a pair gets no output, and is the one that's named" with scenarios {
  (file, text) = each(("R1.fq", first_mates), ("R2.fq", second_mates))
  with_pair(() => {
    write_file(file, text[..text.size - 4] + text[text.size - 4..].replace("I", " "))
    expect extracted("2 R1.fq R2.fq") == refusal(1, "\"{file}\": {not_records}")
  })
}

test "a digit in the last mate's DNA stops the whole shard" with scenarios {
  with_pair(() => {
    write_file("R2.fq", second_mates.replace("@r4/2\nACG", "@r4/2\nAC7"))
    expect extracted("2 R1.fq R2.fq") == refusal(1, "\"R2.fq\": {not_records}")
  })
}

// The 1 is the last byte of the first read of MATES, and the block after it is bad.
test "a damaged read is reported before a bad block just after its mate's swapped name"
    with scenarios {
  stem = "@{"n".repeat(2045)}/"
  var bad = block_of("\nAC\n+\nII\n")
  bad[bad.size - 8] ^= 1
  with_tool(() => {
    write_file("R1.fq", "{stem}2\nA7\n+\nII\n")
    write_file("R2.gz", concat([block_of("{stem}1"), bad, block_of("")]))
    write_file("plan.tsv", table_of(["{pair_columns} mate_block mate_skip", "1 0 2057 0 2057 0 0"]))
    expect extracted("1 R1.fq R2.gz") == refusal(1, "\"R1.fq\": {not_records}")
  })
}

// Expects the refusal that one of the files gets alone, or else the model's answer for their
// shards.
fn expect_checks_of_each_file(number: Int) {
  (first, second) = (extracted("{number} R1.fq"), extracted("{number} --mate R2.fq"))
  run = extracted("{number} R1.fq R2.fq")
  if first.exit_code != 0 or second.exit_code != 0 {
    expect run.exit_code == 1 and run.stdout == "" and (run == first or run == second)
  } else if model_stream(first.stdout, second.stdout) is some(stream) {
    expect run == CommandResult { stdout: stream }
  } else if model_is_swapped(first.stdout, second.stdout) {
    expect is_refused_as_swapped(run)
  } else {
    expect run == refusal(1, out_of_step)
  }
}

test "files that were damaged after planning get the checks that each would get alone" (
  sample: PairSample,
  sizes: (List<u8>?, List<u8>?),
  damage: (Damage?, Damage?),
) with scenarios {
  files = sample.files()
  (first, second) = (stored(files.0.text("/1"), sizes.0), stored(files.1.text("/2"), sizes.1))
  with_tool(() => {
    write_file("R1.fq", first)
    write_file("R2.fq", second)
    save_plan("-n 2 R1.fq R2.fq")
    write_file("R1.fq", samples.damaged(first, [damage.0]))
    write_file("R2.fq", samples.damaged(second, [damage.1]))
    for number in 1..model_cuts(files.0.boundaries("/1"), 2).size {
      expect_checks_of_each_file(number)
    }
  })
}

// From its second @ on, each record reads as another with the same name.
test "wherever either file of a pair is cut, it gets the checks that it would get alone"
    with scenarios {
  text = "@a @a\nA\n+\n@\n".repeat(3)
  moved = each(1..text.size)
  with_tool(() => {
    write_file("R1.fq", text)
    write_file("R2.fq", text)
    for (cut, mate_cut) in [(moved, 12), (12, moved)] {
      write_file("plan.tsv", table_of([
        pair_columns,
        "1 0 {cut} 0 {mate_cut}",
        "2 {cut} 36 {mate_cut} 36",
      ]))
      for number in [1, 2] { expect_checks_of_each_file(number) }
    }
  })
}

test "either file of a pair has to be compressed just if it was when it was planned"
    with scenarios {
  (file, text) = each(("R1.fq", first_mates), ("R2.fq", second_mates))
  with_pair(() => {
    write_file(file, packed(text))
    expect extracted("1 R1.fq R2.fq")
      == refusal(1, "\"{file}\": it's compressed, but the plan is for a plain file")

    save_plan("-n 2 R1.fq R2.fq")
    write_file(file, text)
    expect extracted("1 R1.fq R2.fq")
      == refusal(1, "\"{file}\": it isn't compressed, but the plan is for a compressed file")
  })
}
