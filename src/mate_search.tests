import system { FakeDisk }
import ./samples { input_of }

with Fs, Disk, FileInfo, FileControl = FakeDisk.new()

test "a mate is found on either side, even across two steps, but only within the distance" {
  filler = "@r70/2\n@r7/3\n".repeat(3000)
  mates = input_of("{filler}@r7/2 x\n{filler}", "mates.fq")
  reads = input_of("@r7/1\n@r8/1\n")
  var window = Window(reads)
  away = each(0, 1, step - 2, step + 1, step + 3, 2 * step)
  expected = filler.size + each(-away, away)
  distance = min(away + 1, expected)
  expect guess(
    edit window,
    0,
    mates,
    expected - distance,
    expected,
    min(expected + distance, mates.size),
  ) == if away < expected { filler.size } else { none }
  expect guess(edit window, 6, mates, 0, expected, mates.size) is none
}
