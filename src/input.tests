import system { FakeDisk }
import ./samples { input_of }

with Fs, Disk, FileInfo, FileControl = FakeDisk.new()

test "a file that has grown since it was opened is reported" {
  input = input_of("@r\n")
  expect input.check_unchanged() succeeds
  io.open_to_write("reads.fq").add("A\n")
  expect input.check_unchanged() fails io.Error { reason: :changed, .. }
}

test "a file that has lost its name since it was opened is reported" {
  input = input_of("@r\n")
  io.rename("reads.fq", "old.fq")
  if each(true, false) { _ = input_of("@s\n") }
  expect input.check_unchanged() fails io.Error { reason: :changed, .. }
}
