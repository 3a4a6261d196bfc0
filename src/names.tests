import system { FakeDisk }
import ./samples { input_of, model_are_mates }

with Fs, Disk, FileInfo, FileControl = FakeDisk.new()

fn are_mates_in_files(first: [u8], second: [u8], capacity: window.Capacity = 64) -> Bool {
  (reads, mates) = (input_of(first), input_of(second, "mates.fq"))
  var read_window = Window(reads, capacity), mate_window = Window(mates, capacity)
  are_mates(edit read_window, 0, edit mate_window, 0)
}

test are_mates_in_files {
  "@A7:1:1101:9 1:N:0:ACGT", "@A7:1:1101:9 2:N:0:ACGT" => true
  "@r7\tlength=9", "@r7"       => true
  "@r7/1", "@r7/2"             => true
  "@r7/2", "@r7/1"             => false
  "@SRR9.7.1 x", "@SRR9.7.2 y" => true
  "@r7_1", "@r7_2"             => true
  "@r7/1", "@r8/2"             => false
  "@r7/1", "@r7.2"             => false
  "@r71", "@r72"               => false
  "@SRR9.7", "@SRR9.8"         => false
  "@SRR9.11", "@SRR9.12"       => false
  "@r7", "@r77"                => false
  "1", "2"                     => false
}

test "names get the model's answer, however their lines and the pages end" {
  endings = ["", "\n", "\r", "\r\n", "\r\r\n", "\rx", " x", "1"]
  first = each("@r", "@r/1", "@r/2") + each(endings)
  second = each("@r", "@r/1", "@r/2") + each(endings)
  (name, mate_name) = (first.cut('\n').0.trim_suffix("\r"), second.cut('\n').0.trim_suffix("\r"))
  for capacity in 1..=6 {
    expect are_mates_in_files(first, second, capacity) == model_are_mates(name, mate_name)
  }
}
