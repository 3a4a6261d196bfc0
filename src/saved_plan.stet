// Finds one shard in a table that planning printed. It checks every row, and keeps only that one.
import ./bgzf { Position }
import ./input { Input }
import ./plan { Layout, Range }
import ./window { Window }

// What a plan says about one file's shard. It has a position if the file was compressed.
pub data Shard { range: Range, position: Position?, text_size: Size }
  where range.start < range.end <= text_size

pub fn Shard.is_last(self) -> Bool { @range.end == @text_size }

pub type Flaw =
  | wrong_header
  | malformed_row(line: Size)
  | wrong_number(line: Size)
  | wrong_range(line: Size)
  | no_such_shard(wanted: Int, count: Size)
  | no_mates
  | no_pair

pub data BadPlan { file: Text, flaw: Flaw }

pub BadPlan is Shown {
  fn text(self) -> LogLine {
    match @flaw {
      :wrong_header => "{@file}: it doesn't start with a plan's header"
      :malformed_row(line) => "{@file}: line {line}: the row is malformed or unfinished"
      :wrong_number(line) => "{@file}: line {line}: the shards aren't numbered in order from 1"
      :wrong_range(line) => "{@file}: line {line}: a range is empty, overlaps or leaves a gap"
      :no_such_shard(wanted, count) => "{@file}: there's no shard {wanted} among its {count}"
      :no_mates => "{@file}: it's a plan for one file, so --mate can't be used"
      :no_pair => "{@file}: it's a plan for one file, so MATES can't be given"
    }
  }
}

fn bad_plan(plan: Input, flaw: Flaw) -> BadPlan { BadPlan { file: plan.name(), flaw } }

// No line of a table is longer, even with nine of the largest numbers.
const max_line_size = 256

// Returns the line without its LF, or none if it's unfinished or too long.
fn line_from(edit window: Window, start: Size) -> List<u8>? {
  bytes = window.at_least(max_line_size, start).first_items(max_line_size)
  copy bytes[..try bytes.find('\n')]
}

fn parse_header(line: [u8]) -> Layout? {
  names = line.split('\t').list()
  has_mates = names.has("mate_start")
  layout = Layout {
    has_mates,
    has_blocks: names.has("block"),
    has_mate_blocks: has_mates and names.has("mate_block"),
  }

  if layout.header().bytes == concat([line, "\n"]) { layout } else { none }
}

fn parse_number(cell: [u8]) -> Size? {
  if cell.size > 1 and cell[0] == '0' { return none }

  Size.of(try cell.parse_digits(10))
}

data Row {
  number: Size,
  reads: Range,
  mates: Range?,
  position: Position?,
  mate_position: Position?,
}

fn parse_row(line: [u8], layout: Layout) -> Row? {
  var cells = List<Size>()
  for cell in line.split('\t') { cells.push(try parse_number(cell)) }

  block = 3 + 2 * Int(layout.has_mates)
  mate_block = block + 2 * Int(layout.has_blocks)
  if cells.size != mate_block + 2 * Int(layout.has_mate_blocks) { return none }

  Row {
    number: cells[0],
    reads: Range { start: cells[1], end: cells[2] },
    mates: if layout.has_mates { Range { start: cells[3], end: cells[4] } } else { none },
    position: if layout.has_blocks {
      Position { block: cells[block], skip: cells[block + 1] }
    } else {
      none
    },
    mate_position: if layout.has_mate_blocks {
      Position { block: cells[mate_block], skip: cells[mate_block + 1] }
    } else {
      none
    },
  }
}

fn is_next(range: Range, previous: Range?) -> Bool {
  range.start == (previous?.end else 0) and range.start < range.end
}

// Returns the shard of READS that has this number, and that of MATES if the plan is for a pair.
fn find_shards(plan: Input, number: Int) -> (Shard, Shard?) {
  var window = Window(plan)
  header = line_from(edit window, 0) else fail bad_plan(plan, :wrong_header)
  layout = parse_header(header) else fail bad_plan(plan, :wrong_header)
  var offset: Size = header.size + 1, count: Size = 0, wanted: Row? = none, last: Row? = none
  while offset < plan.size {
    count += 1
    line_number = count + 1
    line = line_from(edit window, offset) else fail bad_plan(plan, :malformed_row(line_number))
    row = parse_row(line, layout) else fail bad_plan(plan, :malformed_row(line_number))
    if row.number != count { fail bad_plan(plan, :wrong_number(line_number)) }
    if not is_next(row.reads, last?.reads)
        or (row.mates is some(mates) and not is_next(mates, last?.mates)) {
      fail bad_plan(plan, :wrong_range(line_number))
    }

    if count == number { wanted = row }
    last = row
    offset += line.size + 1
  }

  (some(row), some(last_row)) =
    (wanted, last) else fail bad_plan(plan, :no_such_shard(number, count))
  reads = Shard { range: row.reads, position: row.position, text_size: last_row.reads.end }
  (some(range), some(last_range)) = (row.mates, last_row.mates) else return (reads, none)
  (reads, Shard { range, position: row.mate_position, text_size: last_range.end })
}

// Returns the shard of READS that has this number, or that of MATES.
pub fn find_shard(plan: Input, number: Int, is_mate: Bool) -> Shard {
  (reads, mates) = find_shards(plan, number)
  if not is_mate { return reads }

  mates else fail bad_plan(plan, :no_mates)
}

pub fn find_pair(plan: Input, number: Int) -> (Shard, Shard) {
  (reads, some(mates)) = find_shards(plan, number) else fail bad_plan(plan, :no_pair)
  (reads, mates)
}
