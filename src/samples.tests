// What the tests of several modules share.
import io
import ./input { Input }

// Saves a file on the test's fake disk, and opens it.
pub fn input_of(contents: [u8], name: Str = "reads.fq") -> Input {
  io.save("./{name}", contents, durable: false)
  Input.open("./{name}")
}

// Four records of 16 bytes, whose quality lines begin like names.
pub const four_records =
  "@r1\nACGT\n+\n@III\n@r2\nACGT\n+\n@III\n@r3\nACGT\n+\n@III\n@r4\nACGT\n+\n@III\n"

pub type FewShards = Int where 1 <= it <= 12

// Quality lines that could pass for each of the other lines.
pub table Quality | first: Str | rest: Str {
  like_name       | "@"        | "I"
  like_separator  | "+"        | "@"
  like_dna        | "A"        | "C"
}

pub type ReadSize = Int where 0 <= it <= 140
pub data Record { size: ReadSize, quality: Quality, repeats_name: Bool, has_dots: Bool }

// A valid file.
pub data Sample { records: List<Record>, has_crlf: Bool = false, has_last_ending: Bool = true }

// Each record's text. Its name is its position, and then `suffix`.
pub fn Sample.record_texts(self, suffix: Str = "") -> List<Text> {
  ending = if @has_crlf { "\r\n" } else { "\n" }
  var texts = List<Text>()
  for index, record in @records {
    name = "r{index}{suffix}"
    dna = (if record.has_dots { "ACgtN." } else { "ACgtN" }).repeat(record.size)
    quality = record.quality.first + record.quality.rest.repeat(record.size)
    separator = if record.repeats_name { "+{name}" } else { "+" }
    var text = "@{name}{ending}{dna[..record.size]}{ending}{separator}{ending}"
    text.add(quality[..record.size])

    // An empty quality line is only there if it has an ending.
    if @has_last_ending or index < @records.size - 1 or record.size == 0 { text.add(ending) }
    texts.push(text)
  }

  texts
}

pub fn Sample.text(self, suffix: Str = "") -> Text { @record_texts(suffix).join("") }

// Where each record starts, and then where the file ends.
pub fn Sample.boundaries(self, suffix: Str = "") -> List<Int> {
  var offsets: List<Int> = [0]
  for text in @record_texts(suffix) { offsets.push(offsets[offsets.size - 1] + text.size) }
  offsets
}

// Two valid files with as many records each.
pub data PairSample {
  pairs: List<(Record, Record)>,
  has_crlf: (Bool, Bool),
  has_last_ending: (Bool, Bool),
}

pub fn PairSample.files(self) -> (Sample, Sample) {
  (
    Sample {
      records: @pairs.map(pair => pair.0),
      has_crlf: @has_crlf.0,
      has_last_ending: @has_last_ending.0,
    },
    Sample {
      records: @pairs.map(pair => pair.1),
      has_crlf: @has_crlf.1,
      has_last_ending: @has_last_ending.1,
    },
  )
}

pub table Stray | text: Str {
  nothing       | ""
  lf            | "\n"
  cr            | "\r"
  marker        | "@"
  plus          | "+"
  base          | "A"
  digit         | "1"
  space         | " "
  tab           | "\t"
  zero          | "\0"
  control       | "\u{1f}"
  high          | "\u{7f}é"
  record        | "@x\nA\n+\nI\n"
}

// Something that's put into a file, perhaps in place of a byte.
pub data Damage { position: u16, stray: Stray, replaces: Bool }

pub fn damaged(text: [u8], damage: [Damage?]) -> List<u8> {
  var bytes = copy text
  for change in damage.filter_map(change => change) {
    at = Int(change.position) % (bytes.size + 1)
    rest = min(at + Int(change.replaces), bytes.size)
    bytes = concat([bytes[..at], change.stray.text, bytes[rest..]])
  }

  bytes
}

// The format as README.md and NOTES.md give it, with none of the program's code. Returns each
// record's name, or none if the file is damaged.
pub fn model_names(file: [u8]) -> List<List<u8>>? {
  var pieces = file.split('\n').list()
  if pieces[pieces.size - 1].is_empty() { _ = pieces.pop() }

  lines = pieces.map(piece => copy (piece.strip_suffix("\r") else piece))
  var names = List<List<u8>>()
  for record in lines.chunks(4) {
    [name, dna, separator, quality] = record else return none
    is_valid = name.starts_with("@")
      and dna.all(byte => byte is 'A'..='Z' | 'a'..='z' | '.')
      and separator.starts_with("+")
      and concat([name, separator]).all(byte => byte >= 32 or byte == 9)
      and quality.all(byte => 33 <= byte <= 126)
      and quality.size == dna.size

    if not is_valid { return none }
    names.push(name)
  }

  names
}

// The size of the longest valid file that's left when none or some blank lines are cut off the end.
pub fn model_valid_size(file: [u8]) -> Size? {
  var size = file.size
  while model_names(file[..size]) is none {
    line = try file[..size].strip_suffix("\n")
    rest = line.strip_suffix("\r") else line
    if not (rest.is_empty() or rest.ends_with("\n")) { return none }
    size = rest.size
  }

  size
}

// The rule for paired names as README.md gives it.
pub fn model_are_mates(first_name: [u8], second_name: [u8]) -> Bool {
  first = first_name[..first_name.find_in_or_end(ascii_set(" \t"))]
  second = second_name[..second_name.find_in_or_end(ascii_set(" \t"))]
  if first == second { return true }
  if first.size != second.size or first.size < 2 { return false }

  last = first.size - 1
  first[..last] == second[..last]
    and first[last - 1] is '/' | '.' | '_'
    and (first[last], second[last]) is ('1', '2')
}
