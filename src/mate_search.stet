// Guesses where a record's mate is by looking for its name. Names can repeat, and a quality line
// can look like one, so a guess counts for nothing until a read of every record before it agrees.
import ./input { Input }
import ./names
import ./source { Source }
import ./window { Window }

const step = 16 * 1024

// A line is compared in full only if it begins with this much of the name.
const most_prefix = 256

// Returns the first line that follows a line end from `start` up to `end`, and is a mate of the
// name that `reads` has at the offset `name`.
fn find_between(
  edit reads: Window,
  name: Size,
  edit mates: Source,
  start: Size,
  end: Size,
) -> Size? {
  from constants

  wanted = concat(["\n", names.shared_prefix(edit reads, name, most_prefix)])
  var bytes = List.filled(min(end + wanted.size - 1, mates.input.size) - start, u8(0))
  mates.read_into(start, edit bytes)
  var window = Window(mates.input), at: Size = 0
  while bytes[at..].find_bytes(wanted) is some(found) {
    at += found + 1
    if names.are_mates(edit reads, name, edit window, start + at) { return start + at }
  }

  none
}

// Looks on both sides of `expected`, nearest first, as far as `first` and `last`.
pub fn guess(
  edit reads: Window,
  name: Size,
  mates: Input,
  first: Size,
  expected: Size,
  last: Size,
) -> Size? {
  require first <= expected <= last <= mates.size

  var low = expected, high = expected
  var below = Source(mates), above = Source(mates)
  while low > first or high < last {
    (lower, higher) = (max(low - step, first), min(high + step, last))
    if find_between(edit reads, name, edit above, high, higher) is some(found) { return found }
    if find_between(edit reads, name, edit below, lower, low) is some(found) { return found }

    (low, high) = (lower, higher)
  }

  none
}
