// Planning compressed files, with good blocks and with bad ones.
import gzip
import server/scenarios { CommandResult, run_command, write_file }
import ../main { with_tool }
import ../packed_samples { bad_checksum_file, block_of, five_block_file, packed, pieces_of }
import ../samples { Damage, FewShards, Sample, four_records }
import ./helpers {
  bad_block_at, blank_lines_in, blank_lines_in_text, damaged_block, last_block_has_text, stored,
  table_of,
}

test "a compressed file's plan has each shard's block and skip" with scenarios {
  with_tool(() => {
    write_file("b.gz", five_block_file)
    expect run_command("-n 4 b.gz") == CommandResult {
      stdout: table_of([
        "shard start end block skip",
        "1 0 16 0 0",
        "2 16 32 0 16",
        "3 32 48 122 0",
        "4 48 64 122 16",
      ]),
    }

    expect run_command("-n 2 reads.fq b.gz") == CommandResult {
      stdout: table_of([
        "shard start end mate_start mate_end mate_block mate_skip",
        "1 0 32 0 32 0 0",
        "2 32 64 32 64 122 0",
      ]),
    }
  })
}

// Adds a block and a skip to each row of a table, for the offset that's in this column.
fn model_with_positions(plan: Str, column: Size, prefix: Str, pieces: [List<u8>]) -> Text {
  rows = plan.lines()
  var extended = "{rows[0]}\t{prefix}block\t{prefix}skip\n"
  for row in rows[1..] {
    var block = 0, skip = row.split('\t').get(column)?.to_int() else panic("it's a number")
    for piece in pieces {
      if skip < piece.size { break }
      (block, skip) = (block + block_of(piece).size, skip - piece.size)
    }

    extended.add("{row}\t{block}\t{skip}\n")
  }

  extended
}

test "compressed files get the plan or the refusal that their text does" (
  sample: Sample,
  damage: (Damage?, Damage?),
  sizes: (List<u8>?, List<u8>?),
  shards: FewShards,
) with scenarios {
  first = samples.damaged(sample.text(" 1"), [damage.0])
  second = samples.damaged(sample.text(" 2 comment"), [damage.1])
  with_tool(() => {
    for operands in ["1.fq", "--verify 1.fq", "1.fq 2.fq"] {
      write_file("1.fq", first)
      write_file("2.fq", second)
      plain = run_command("-n {shards} {operands}")
      var expected = copy plain.stdout
      if plain.exit_code == 0 and sizes.0 is some(block_sizes) {
        expected = model_with_positions(expected, 1, "", pieces_of(first, block_sizes))
      }

      if plain.exit_code == 0 and operands.contains("2.fq") and sizes.1 is some(block_sizes) {
        expected = model_with_positions(expected, 3, "mate_", pieces_of(second, block_sizes))
      }

      var message = copy plain.stderr
      for (name, text, block_sizes) in [("1.fq", first, sizes.0), ("2.fq", second, sizes.1)] {
        write_file(name, stored(text, block_sizes))
        if block_sizes is not none and samples.model_valid_size(text) is some(size) {
          message = message.replace(blank_lines_in(name, size), blank_lines_in_text(name))
        }
      }

      expect run_command("-n {shards} {operands}")
        == CommandResult { exit_code: plain.exit_code, stdout: expected, stderr: message }
    }
  })
}

test "a plain file that begins with just gzip's first byte isn't taken for a compressed one"
    with scenarios {
  with_tool(() => {
    write_file("a.fq", "\u{1f}" + each("", four_records))
    run = run_command("-n 1 a.fq")
    expect run.exit_code == 1
      and run.stderr.contains("it doesn't start with a four-line FASTQ record")
  })
}

test "a compressed file gets no plan if it's cut short, damaged or not all BGZF" with scenarios {
  with_tool(() => {
    write_file("b.gz", five_block_file[..94])
    expect run_command("-n 1 b.gz") == bad_block_at(51, last_block_has_text)

    write_file("b.gz", bad_checksum_file)
    expect run_command("-n 1 --verify b.gz") == bad_block_at(122, damaged_block)

    write_file("b.gz", concat([five_block_file, gzip.compress(four_records), five_block_file]))
    expect run_command("-n 1 b.gz") == bad_block_at(
      213,
      "it's compressed with gzip but isn't BGZF, so unpack the file and compress it with bgzip",
    )
  })
}

test "a block far from every cut is unpacked just with --verify or MATES" with scenarios {
  side = packed(four_records.repeat(40))
  with_tool(() => {
    write_file("a.fq", four_records.repeat(81))
    write_file("b.gz", concat([side, bad_checksum_file, side]))
    expect run_command("-n 1 b.gz").exit_code == 0
    for operands in ["--verify b.gz", "a.fq b.gz", "b.gz a.fq"] {
      expect run_command("-n 1 {operands}") == bad_block_at(side.size + 122, damaged_block)
    }
  })
}

test "--verify names the block in which a bit has changed" with scenarios {
  (start, end) = each((51, 94), (94, 122), (122, 185), (185, 213))
  with_tool(() => {
    for at in start..end {
      // Nothing depends on a header's time, level or system.
      if at - start is 4..=9 { continue }

      write_file("b.gz", concat([
        five_block_file[..at],
        [five_block_file[at] ^ 1],
        five_block_file[at + 1..],
      ]))
      run = run_command("-n 1 --verify b.gz")
      expect run.exit_code == 1 and run.stdout == ""
      expect run.stderr.contains("\"b.gz\": the block at byte {start}: ")
    }
  })
}
