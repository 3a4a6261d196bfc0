import ./samples { Damage }

// The plain version, which returns the size of the short record that starts `bytes`.
fn plain_record_size(bytes: [u8]) -> Size? {
  (name, some(after_name)) = (try bytes.slice(0, reach)).cut('\n') else return none
  (dna, some(after_dna)) = after_name.cut('\n') else return none
  (quality, some(_)) = (try after_dna.strip_prefix("+\n")).cut('\n') else return none
  is_short = name.starts_with("@")
    and name.size <= 128
    and name.all(byte => byte >= 32 or byte == 9)
    and dna.size <= 192
    and dna.all(byte => byte.is_letter())
    and quality.size == dna.size
    and quality.all(byte => byte is '!'..='~')

  if is_short { name.size + 2 * dna.size + 5 } else { none }
}

fn plain_skip(bytes: [u8], limit: Size) -> Size {
  var at: Size = 0
  while at < limit { at += plain_record_size(bytes[at..]) else break }
  at
}

fn record_of(name: Str, letters: Size) -> Text {
  "@{name}\n{"C".repeat(letters)}\n+\n{"@".repeat(letters)}\n"
}

fn padded(text: [u8]) -> List<u8> { concat([text, "\n".repeat(reach)]) }

test "a name and DNA of every length are taken, up to their limits" {
  for letters in 0..200 {
    record = record_of("n".repeat(127), letters)
    expect skip(padded(record), 1) == if letters <= 192 { record.size } else { 0 }
  }

  for length in 0..135 {
    record = record_of("n".repeat(length), 192)
    expect skip(padded(record)[..reach], 1) == if length < 128 { record.size } else { 0 }
  }
}

test "every byte value in every place of a record is judged as the plain version does" {
  var bytes = padded(record_of("r", 2))
  at = each(0..11)
  for value in 0..256 {
    bytes[at] = u8(value)
    expect skip(bytes, 1) == plain_skip(bytes, 1)
  }
}

test "a bad letter or score is seen in every lane" {
  record = record_of("r", 192)
  for at in 3..record.size {
    var bytes = padded(record)
    bytes[at] = ' '
    expect skip(bytes, 1) == 0
  }
}

test "a control byte in a name is seen in every lane, and a tab isn't one" {
  record = record_of("n".repeat(127), 3)
  for at in 1..128 {
    var bytes = padded(record)
    bytes[at] = 0
    expect skip(bytes, 1) == 0
    bytes[at] = '\t'
    expect skip(bytes, 1) == record.size
  }
}

test "it stops where the plain version does" (sizes: List<(u8, u8)>, damage: Damage?, limit: u16) {
  text = sizes.map(((name, letters)) => record_of("n".repeat(name % 130), letters % 195)).join("")
  bytes = padded(samples.damaged(text, [damage]))
  for end in [Int(limit) % bytes.size, bytes.size] {
    expect skip(bytes, end) == plain_skip(bytes, end)
    expect skip(bytes[..end], end) == plain_skip(bytes[..end], end)
  }
}

test "good records in the second half don't excuse a bad one in the first" {
  good = record_of("r", 9)
  count = each(0..20)
  bytes = padded(good.repeat(count) + "@r\nAC\n+\nI\n" + good.repeat(20 - count))
  expect skip(bytes, bytes.size) == count * good.size
}

test "pairs are taken in step, up to the limit or to names that differ" {
  first = padded(record_of("a 1:N", 3) + record_of("b", 3) + record_of("c 1:N", 3))
  second = padded(record_of("a 2:N", 5) + record_of("b", 0) + record_of("cc 1:N", 3))
  expect skip_pairs(first, second, 17) == (17, 21)
  expect skip_pairs(first, second, 99) == (30, 28)
}

test "names that end in /1 and /2 are taken, as far as one block" {
  for length in 0..70 {
    name = "n".repeat(length)
    (first, second) = (record_of("{name}/1", 3), record_of("{name}/2", 5))
    expect skip_pairs(padded(first), padded(second), 1)
      == if length <= 60 { (first.size, second.size) } else { (0, 0) }
  }
}

test "only mates are taken for a pair" (length: u8, is_numbered: Bool, damage: (Damage?, Damage?)) {
  name = "n".repeat(length % 70)
  (suffix, mate_suffix) = if is_numbered { ("/1", "/2") } else { (" x", " x") }
  first = padded(samples.damaged(record_of(name + suffix, 1), [damage.0]))
  second = padded(samples.damaged(record_of(name + mate_suffix, 1), [damage.1]))
  (end, mate_end) = skip_pairs(first, second, 1)
  if (end, mate_end) != (0, 0) {
    expect plain_record_size(first) == end and plain_record_size(second) == mate_end
    expect samples.model_are_mates(first.cut('\n').0, second.cut('\n').0)
  }
}
