// Converts between byte offsets and line numbers, which count from 0. Either way takes one read of
// the whole file, on all cores, and keeps nothing but the answers.
import cores
import ./input { Input }
import ./search
import ./window { Window, bulk_capacity }

pub type Stride = Size where it >= 1

// A line is located to within a block, which is then read again to find it.
const default_block_size = 8192

// A core takes this many bytes at a time.
const default_job_size = 16 * 1024 * 1024

// A line that starts after the first `line_ends` line ends from `block_start` on.
pub data Location { block_start: Size, line_ends: Size }

pub data Located { locations: List<Location>, line_count: Size }

// The line ends from `start` up to each of some later offsets, and up to the end of the job.
type Tally { start: Size, counts: List<Size>, total: Size }

// What the jobs so far have found.
type Progress<T> { found: List<T>, line_ends: Size }

fn count_between(edit window: Window, start: Size, end: Size) -> Size {
  var at = start, count: Size = 0
  while at < end {
    bytes = window.bytes_from(at).first_items(end - at)
    count += search.count_line_ends(bytes)
    at += bytes.size
  }

  count
}

fn tally(input: Input, start: Size, offsets: [Size], end: Size) -> Tally {
  var window = Window(input, bulk_capacity), at = start, total: Size = 0
  counts = offsets.map(offset => {
    total += count_between(edit window, at, offset)
    at = offset
    total
  })

  Tally { start, counts, total: total + count_between(edit window, at, end) }
}

fn steps(start: Size, end: Size, step: Size) -> List<Size> {
  List.filled_by((end - start).ceil_div(step), k => start + k * step)
}

fn has_open_line(input: Input) -> Bool {
  input.size > 0 and input.read(input.size - 1, input.size)[0] != '\n'
}

// Returns the number of the line that starts at each offset, or the line count at the file's end.
pub fn lines_at(input: Input, offsets: [Size], job_size: Stride = default_job_size) -> List<Size> {
  require offsets.is_sorted()

  var progress = cores.fold(
    steps(0, input.size, job_size),
    :in_order,
    Progress<Size> { found: [], line_ends: 0 },
    start => {
      end = min(start + job_size, input.size)
      first = offsets.partition_point(offset => offset < start)
      last = offsets.partition_point(offset => offset < end)
      tally(input, start, offsets[first..last], end)
    },
    (edit so_far, take job) => {
      for count in job.counts { so_far.found.push(so_far.line_ends + count) }
      so_far.line_ends += job.total
    },
  )

  progress.found.grow_to(offsets.size, progress.line_ends + Int(has_open_line(input)))
  progress.found
}

// Locates each of these lines. One that the file doesn't have is put at its end.
pub fn locate(
  input: Input,
  lines: [Size],
  job_size: Stride = default_job_size,
  block_size: Stride = default_block_size,
) -> Located {
  require lines.is_sorted()

  var progress = cores.fold(
    steps(0, input.size, job_size),
    :in_order,
    Progress<Location> { found: [], line_ends: 0 },
    start => {
      end = min(start + job_size, input.size)
      tally(input, start, steps(start, end, block_size), end)
    },
    (edit so_far, take job) => {
      while lines.get(so_far.found.size) is some(line) and line <= so_far.line_ends + job.total {
        // This block has the end of the line before.
        line_ends = line - so_far.line_ends
        block = job.counts[1..].partition_point(count => count < line_ends)
        so_far.found.push(Location {
          block_start: job.start + block * block_size,
          line_ends: line_ends - job.counts[block],
        })
      }

      so_far.line_ends += job.total
    },
  )

  progress.found.grow_to(lines.size, Location { block_start: input.size, line_ends: 0 })
  Located { locations: progress.found, line_count: progress.line_ends + Int(has_open_line(input)) }
}

// Returns the offset at which the line starts, and leaves the window around it.
pub fn Location.offset(self, edit window: Window) -> Size {
  window.center_on(@block_start, default_block_size)
  var at = @block_start, left = @line_ends
  while left > 0 {
    if at == window.input.size { fail window.input.changed() }

    bytes = window.bytes_from(at)
    if search.skip_lines(bytes, left) is some(length) { return at + length }
    left -= search.count_line_ends(bytes)
    at += bytes.size
  }

  at
}
