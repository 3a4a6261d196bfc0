import system { FakeDisk }
import ./samples { input_of }

with Fs, Disk, FileInfo, FileControl = FakeDisk.new()

test "a mate is found on either side, even across two steps, but only within the distance" {
  filler = "@r70/2\n@r7/3\n".repeat(3000)
  mates = input_of("{filler}@r7/2 x\n{filler}")
  away = each(0, 1, step - 2, step + 1, step + 3, 2 * step)
  expected = filler.size + each(-away, away)
  expect guess(mates, "@r7/1", expected, min(away + 1, expected))
    == if away < expected { filler.size } else { none }
  expect guess(mates, "@r8/1", expected, expected) is none
}
