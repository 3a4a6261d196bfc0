// Guesses where a record's mate is by looking for its name. Names can repeat, and a quality line
// can look like one, so a guess counts for nothing until a read of every record before it agrees.
import ./input { Input }
import ./lines { copy_line }
import ./names
import ./window { Window }

const step = 16 * 1024

// Returns the first line that follows a line end from `start` up to `end`, and is a mate of `name`.
fn find_between(mates: Input, name: [u8], start: Size, end: Size) -> Size? {
  wanted = concat(["\n", names.shared_prefix(name)])
  bytes = mates.read(start, min(end + wanted.size - 1, mates.size))
  var window = Window(mates), line = List<u8>(), at: Size = 0
  while bytes[at..].find_bytes(wanted) is some(found) {
    at += found + 1
    copy_line(edit window, start + at, edit line)
    if names.are_mates(name, line) { return start + at }
  }

  none
}

// Looks on both sides of `expected`, nearest first, as far as `distance`.
pub fn guess(mates: Input, name: [u8], expected: Size, distance: Size) -> Size? {
  require distance <= expected <= mates.size

  (first, last) = (expected - distance, min(expected + distance, mates.size))
  var low = expected, high = expected
  while low > first or high < last {
    (lower, higher) = (max(low - step, first), min(high + step, last))
    if find_between(mates, name, high, higher) is some(found) { return found }
    if find_between(mates, name, lower, low) is some(found) { return found }

    (low, high) = (lower, higher)
  }

  none
}
