// The rule for paired names, in plans and in streams, and the refusal for first names.
import server/scenarios { CommandResult, run_command, write_file }
import ../main { with_tool }
import ../packed_samples { packed }
import ../samples { Damage, Record, Sample, model_are_mates, model_names }
import ../search
import ./helpers {
  Changes, extracted, first_mates, is_refused_as_swapped, pair_columns, records_named, refusal,
  save_plan, second_mates, stored, table_of, with_pair,
}

test "a pair may mix styles of name, and its comments aren't compared" with scenarios {
  with_tool(() => {
    write_file("R1.fq", records_named(["SRR1.2", "SRR1.1", "a/1", "b 2:N:0:A"]))
    write_file("R2.fq", records_named(["SRR1.2", "SRR1.1", "a/2", "b 1:N:0:A"], "ACGTAC"))
    expect run_command("-n 2 R1.fq R2.fq")
      == CommandResult { stdout: table_of([pair_columns, "1 0 40 0 48", "2 40 80 48 96"]) }
  })
}

// The fast read has its own comparison of names, for records that aren't near a file's end.
test "two names get the model's answer wherever they are, in a plan and in a stream"
    with scenarios {
  (stem, comment) = each(("r/", ""), ("r/", " c"), ("r.", "\tc"), ("r_", ""), ("r", ""))
  (before, after) = each((0, 40), (10, 0), (10, 10), (10, 40))
  (start, end) = (records_named(["x"]).repeat(before), records_named(["x"]).repeat(after))
  with_tool(() => {
    for (last, mate_last) in [(1, 1), (1, 2), (2, 1), (2, 2), (2, 3), (3, 1)] {
      (name, mate_name) = ("{stem}{last}{comment}", "{stem}{mate_last}{comment}")
      text = start + records_named([name]) + end
      write_file("R1.fq", text)
      write_file("R2.fq", start + records_named([mate_name]) + end)
      write_file("plan.tsv", table_of([pair_columns, "1 0 {text.size} 0 {text.size}"]))
      for run in [run_command("-n 2 R1.fq R2.fq"), extracted("1 R1.fq R2.fq")] {
        if model_are_mates(name, mate_name) {
          expect run.exit_code == 0
        } else {
          expect run.exit_code == 1 and run.stdout == ""
          expect run.stderr.contains("swapped") == model_are_mates(mate_name, name)
        }
      }
    }
  })
}

test "a refusal says where names are swapped: first, beside a cut, far from one or in a shard"
    with scenarios {
  why = "READS has the 2, and MATES the 1"
  with_pair(() => {
    expect run_command("-n 1 R2.fq R1.fq")
      == refusal(1, "the names at bytes 0 and 0 are swapped: {why}")

    write_file("R1.fq", first_mates + records_named(["r5/2"]) + first_mates)
    write_file("R2.fq", second_mates + records_named(["r5/1"], "ACGTAC") + second_mates)
    expect run_command("-n 2 R1.fq R2.fq")
      == refusal(1, "the names at bytes 72 and 88 are swapped: {why}")
    expect run_command("-n 1 R1.fq R2.fq")
      == refusal(1, "\"R2.fq\": line 17: this name and its mate's are swapped: {why}")

    write_file("plan.tsv", table_of([pair_columns, "1 0 162 0 198"]))
    expect extracted("1 R1.fq R2.fq")
      == refusal(1, "the shards of R1.fq and R2.fq have swapped names: {why}")
  })
}

test "reads numbered 1 and 2 get no plan if their mates have changed places" with scenarios {
  with_tool(() => {
    write_file("R1.fq", records_named(["SRR1.1", "SRR1.2", "SRR1.3"]))
    write_file("R2.fq", records_named(["SRR1.2", "SRR1.1", "SRR1.3"]))
    expect is_refused_as_swapped(run_command("-n 3 R1.fq R2.fq"))
  })
}

test "swapped files get no plan" with scenarios {
  with_tool(() => {
    write_file("R1.fq", records_named(["a_1 x", "b_1 x"]))
    write_file("R2.fq", records_named(["a_2 y", "b_2 y"], "ACGTAC"))
    expect is_refused_as_swapped(run_command("-n 2 R2.fq R1.fq"))
  })
}

test "swapped files get no stream, even if their records are the same size" with scenarios {
  with_tool(() => {
    write_file("R1.fq", records_named(["r1/1", "r2/1"]))
    write_file("R2.fq", records_named(["r1/2", "r2/2"]))
    save_plan("-n 2 R1.fq R2.fq")
    expect is_refused_as_swapped(extracted("1 R2.fq R1.fq"))
  })
}

test "one file is still extracted by a plan that was made from swapped files" with scenarios {
  with_tool(() => {
    write_file("R1.fq", records_named(["r1/1", "r2/1"]))
    write_file("plan.tsv", table_of([pair_columns, "1 0 22 0 18", "2 22 44 18 36"]))
    expect extracted("2 --mate R1.fq") == CommandResult { stdout: "@r2/1\nACGT\n+\n@III\n" }
  })
}

const first_names_differ = "the files aren't in step: the names at bytes 0 and 0 aren't a pair"

test "the wrong MATES is refused for its first name, though a later record is damaged"
    with scenarios {
  with_tool(() => {
    write_file("R1.fq", records_named(["a1/1", "a2/1", "a3/1"]))
    write_file("R2.fq", records_named(["b1/2", "b2/2", "b\0/2"]))
    expect run_command("-n 2 R1.fq R2.fq") == refusal(1, first_names_differ)
  })
}

test "a damaged first record isn't taken for the wrong MATES" with scenarios {
  with_tool(() => {
    write_file("R1.fq", records_named(["a1/1", "a2/1", "a3/1"]))
    write_file("R2.fq", records_named(["a\0/2", "a2/2", "a3/2"]))
    expect run_command("-n 2 R1.fq R2.fq")
      == refusal(1, "\"R2.fq\": bytes 0 to 6: it doesn't start with a four-line FASTQ record")
  })
}

// A file that starts with this record. If it's compressed, the rest isn't in the record's blocks,
// and is damaged once it has been packed.
data Start { record: Record, sizes: List<u8>?, rest: Sample, changes: Changes }

fn Start.file(self, suffix: Str) -> List<u8> {
  rest = @rest.text()
  first = Sample { records: [@record], has_crlf: @rest.has_crlf }.text(suffix)
  sizes = @sizes else return concat([first, @changes.apply(rest)])
  concat([packed(first, sizes), samples.damaged(packed(rest), [@changes.damage])])
}

test "first names that aren't a pair are refused, whatever follows them" (
  starts: (Start, Start),
  are_swapped: Bool,
) with scenarios {
  with_tool(() => {
    write_file("R1.fq", starts.0.file("/2"))
    write_file("R2.fq", starts.1.file(if are_swapped { "/1" } else { "/3" }))
    run = run_command("-n 2 R1.fq R2.fq")
    expect if are_swapped {
      is_refused_as_swapped(run)
    } else {
      run == refusal(1, first_names_differ)
    }
  })
}

test "first names are blamed only if both their records are valid" (
  record: Record,
  damage: Damage,
  sizes: List<u8>?,
) with scenarios {
  text = samples.damaged(Sample { records: [record] }.text(), [damage])
  first_lines = text[..search.skip_lines(text, 4) else text.size]
  with_tool(() => {
    write_file("a.fq", stored(text, sizes))
    for operands in ["a.fq reads.fq", "reads.fq a.fq"] {
      is_other_record =
        model_names(first_lines) is some([name]) and not model_are_mates(name, "@r1")
      expect (run_command("-n 1 {operands}") == refusal(1, first_names_differ)) == is_other_record
    }
  })
}
