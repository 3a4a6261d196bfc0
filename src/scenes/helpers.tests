// What the scenes share: files, commands, models and the refusals that they expect.
import server/scenarios { CommandResult, run_command, write_file }
import ../main { with_tool }
import ../packed_samples { packed }
import ../samples { Damage, model_names }

// A pair of four records, which have 18 bytes each in READS and 22 in MATES.
pub const first_mates = [1, 2, 3, 4].map(number => "@r{number}/1\nACGT\n+\n@III\n").join("")
pub const second_mates = [1, 2, 3, 4].map(number => "@r{number}/2\nACGTAC\n+\n@IIIII\n").join("")
pub const pair_columns = "shard start end mate_start mate_end"

// Adds that pair, and its plan for two shards.
pub fn with_pair(scene: fn()) {
  with_tool(() => {
    write_file("R1.fq", first_mates)
    write_file("R2.fq", second_mates)
    write_file("plan.tsv", table_of([pair_columns, "1 0 36 0 44", "2 36 72 44 88"]))
    scene()
  })
}

pub fn save_plan(command: Str) {
  run = run_command(command)
  expect run.exit_code == 0
  write_file("plan.tsv", run.stdout)
}

pub fn extracted(arguments: Str) -> CommandResult {
  run_command("--plan plan.tsv --extract {arguments}")
}

// Spaces in the rows stand for tabs.
pub fn table_of(rows: [Str]) -> Text { rows.map(row => row.replace(" ", "\t") + "\n").join("") }

pub fn records_named(names: [Str], dna: Str = "ACGT") -> Text {
  names.map(name => "@{name}\n{dna}\n+\n@{"I".repeat(dna.size - 1)}\n").join("")
}

// A file is plain if it has no sizes for its blocks.
pub fn stored(text: [u8], sizes: List<u8>?) -> List<u8> {
  if sizes is some(block_sizes) { packed(text, block_sizes) } else { copy text }
}

// The position of the first record of each shard, and then the number of records.
pub fn model_cuts(boundaries: [Int], shards: Int) -> List<Int> {
  size = boundaries[boundaries.size - 1]
  var cuts = List<Int>()
  for k in 0..=shards {
    cuts.push_unique(boundaries.count(offset => offset < k * size / shards))
  }

  cuts
}

// The samples' names are r0, r1 and so on, so only equal identifiers are pairs.
pub fn model_identifiers(file: [u8]) -> List<List<u8>>? {
  (try model_names(file)).map(name => copy name.cut(' ').0.cut('\t').0)
}

pub table Ending | text: Str {
  lf             | "\n"
  crlf           | "\r\n"
  many           | "\n\n\n\n\n\n\n\n\n\n\n\n\n\n\n\n"
}

// What's done to a valid file.
pub data Changes { damage: Damage?, blank_lines: List<Ending> }

pub fn Changes.apply(self, text: Str) -> List<u8> {
  concat([samples.damaged(text, [@damage]), @blank_lines.map(ending => ending.text).join("")])
}

pub fn refusal(exit_code: Int, message: Str) -> CommandResult {
  CommandResult { exit_code, stderr: "shardplan: {message}\n" }
}

pub fn is_refused_as_swapped(run: CommandResult) -> Bool {
  run.exit_code == 1 and run.stdout == "" and run.stderr.contains("swapped")
}

pub fn blank_lines_in(file: Str, offset: Int) -> Text {
  "\"{file}\": it has only blank lines from byte {offset} on, so cut it to that size"
}

pub fn blank_lines_in_text(file: Str) -> Text {
  "\"{file}\": its text ends in blank lines, so unpack it, remove them and compress it again"
}

pub fn bad_block_at(offset: Int, flaw: Str) -> CommandResult {
  refusal(1, "\"b.gz\": the block at byte {offset}: {flaw}")
}

pub const damaged_block = "it's damaged, and doesn't match its sizes or its checksum"
pub const last_block_has_text = "it's the last but isn't empty, so the file may have been cut short"
pub const not_records = "the shard's range isn't whole, valid records"
pub const wrong_end = "its text doesn't end where the plan does"
