import system { FakeDisk }
import ./samples { input_of }

with Fs, Disk, FileInfo, FileControl = FakeDisk.new()

fn offset_in(file: Str) -> Size? { Tail.of(input_of(file))?.offset }

test offset_in {
  ""                        => none
  "\r\n\n"                  => 0
  "@\nA\n+\nI\n"            => none
  "@\nA\n+\n+\n\n"          => 8
  "@\n\n+\n\n"              => none
  "@\n\n+\n\r\n\n"          => 7
  "@\nA\n+\n\n\n"           => none
  "@\n\n\n\n\n"             => none
  "@\nA\n+\nI\n \n"         => none
  "@\nA\n+\nI\n\r\r\n"      => none
  "@\nA\n+\nI\n\n\r"        => none
  "@\nA\n+\n@\nA\n+\nI\n\n" => none
}

test "blank lines may fill many pages, wherever those split a CR LF" {
  file = "@\nA\n+\nI\n" + "\r\n".repeat(20_000) + each("", "\n")
  expect offset_in(file) == 8
}
