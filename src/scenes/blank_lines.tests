// Blank lines at a file's end, which are blamed only if nothing else is wrong.
import server/scenarios { CommandResult, run_command, write_file }
import ../main { with_tool }
import ../packed_samples { packed }
import ../samples { FewShards, Sample, four_records }
import ./helpers { Changes, blank_lines_in, blank_lines_in_text, model_identifiers, refusal }

test "blank lines after the last record are reported with the size to cut to" with scenarios {
  with_tool(() => {
    write_file("a.fq", "{four_records}\n")
    expect run_command("-n 2 a.fq") == refusal(1, blank_lines_in("a.fq", 64))

    write_file("R1.fq", "@r1/1\nACGT\n+\n@III\n@r2/1\nACGT\n+\n@III\n")
    write_file(
      "R2.fq",
      "@r1/2\r\nACGT\r\n+\r\n@III\r\n@r2/2\r\nACGT\r\n+\r\n@III\r\n" + "\r\n".repeat(4),
    )
    expect run_command("-n 2 R1.fq R2.fq") == refusal(1, blank_lines_in("R2.fq", 44))

    write_file("a.fq", "\n\r\n")
    expect run_command("-n 2 a.fq") == refusal(1, blank_lines_in("a.fq", 0))
  })
}

test "an empty quality line is part of its record" with scenarios {
  with_tool(() => {
    write_file("a.fq", "@r1\nACGT\n+\n@III\n@r2\n\n+\n\n")
    expect run_command("-n 2 --verify a.fq")
      == CommandResult { stdout: "shard\tstart\tend\n1\t0\t16\n2\t16\t24\n" }

    write_file("a.fq", "@r1\nACGT\n+\n@III\n@r2\n\n+\n\n\n")
    expect run_command("-n 2 --verify a.fq") == refusal(1, blank_lines_in("a.fq", 24))
  })
}

test "an incomplete record is still called that, even before a blank line" with scenarios {
  with_tool(() => {
    write_file("a.fq", "@r1\nACGT\n+\n@III\n@r2\nACGT\n\n")
    expect run_command("-n 1 a.fq") == refusal(
      1,
      "\"a.fq\": bytes 0 to 26: it doesn't end with a whole record, and may have been cut short",
    )
  })
}

// Returns the message for the files, if blank lines are all that's wrong with them.
fn model_blank_lines(files: [(Str, List<u8>)]) -> Text? {
  var messages = List<Text>(), identifiers = List<List<List<u8>>?>()
  for (name, file) in files {
    size = try samples.model_valid_size(file)
    identifiers.push_unique(model_identifiers(file[..size]))
    if size < file.size { messages.push(blank_lines_in(name, size)) }
  }

  if identifiers.size == 1 and messages.size > 0 { messages.join("; ") } else { none }
}

test "blank lines are blamed just when cutting them off repairs the files" (
  sample: Sample,
  changes: (Changes, Changes),
  shards: FewShards,
) with scenarios {
  first = ("1.fq", changes.0.apply(sample.text(" 1")))
  second = ("2.fq", changes.1.apply(sample.text(" 2")))
  with_tool(() => {
    write_file("1.fq", first.1)
    write_file("2.fq", second.1)
    if model_blank_lines([first]) is some(message) {
      expect run_command("-n {shards} 1.fq") == refusal(1, message)
      expect run_command("-n {shards} --verify 1.fq") == refusal(1, message)
    } else {
      expect not run_command("-n {shards} --verify 1.fq").stderr.contains("blank")
    }

    run = run_command("-n {shards} 1.fq 2.fq")
    if model_blank_lines([first, second]) is some(message) {
      expect run == refusal(1, message)
    } else {
      expect not run.stderr.contains("blank")
    }
  })
}

test "blank lines don't hide other damage, or take the blame for it" with scenarios {
  good = four_records.repeat(5)
  other = each("{four_records}@r1\nACGT\n+\n@II\n{good[80..]}", good[16..], good[..good.size - 16])
  command = each("-n 1 --verify a.fq good.fq", "-n 1 good.fq a.fq")
  with_tool(() => {
    write_file("good.fq", good)
    write_file("a.fq", other)
    without_blank_lines = run_command(command)
    expect without_blank_lines.exit_code == 1

    write_file("a.fq", "{other}\n")
    expect run_command(command) == without_blank_lines
    write_file("good.fq", "{good}\n")
    expect run_command(command) == without_blank_lines
  })
}

test "a file that's cut anywhere in a record isn't said to end in blank lines" with scenarios {
  last = each("@r\nAC\n+\n+I\n", "@r\r\nA\r\n+\r\n@\r\n")
  blank_lines = each("\n", "\r\n\r\n", "\n\n\n\n")
  with_tool(() => {
    for kept in 1..last.trim_end().size {
      write_file("a.fq", four_records + last[..kept] + blank_lines)
      run = run_command("-n 1 a.fq")
      expect run.exit_code == 1 and run.stderr.contains("may have been cut short")
    }
  })
}

test "blank lines in compressed text get no size to cut to" with scenarios {
  with_tool(() => {
    write_file("a.fq", "{four_records}\n")
    write_file("b.gz", packed("{four_records}\r\n\n", [65]))
    expect run_command("-n 2 b.gz") == refusal(1, blank_lines_in_text("b.gz"))
    expect run_command("-n 2 a.fq b.gz")
      == refusal(1, "{blank_lines_in("a.fq", 64)}; {blank_lines_in_text("b.gz")}")
  })
}
