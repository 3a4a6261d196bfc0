// The rule for whether two name lines belong to one pair.
import ./fastq

// The name up to its first space or tab. What follows is a comment, and differs between mates.
fn identifier(name: [u8]) -> [u8] {
  claim result == name[..fastq.identifier_size(name)]

  name[..name.find_in_or_end(ascii_set(" \t"))]
}

// Mates have the same identifier, except that it may end in 1 for one and 2 for the other, after a
// slash, a dot or an underscore.
pub fn are_mates(first_name: [u8], second_name: [u8]) -> Bool {
  claim result == fastq.are_paired_names(first_name, second_name)

  first = identifier(first_name)
  second = identifier(second_name)
  if first == second { return true }
  if first.size != second.size or first.size < 2 { return false }

  last = first.size - 1
  first[..last] == second[..last]
    and first[last - 1] is '/' | '.' | '_'
    and (first[last], second[last]) is ('1', '2') | ('2', '1')
}

// What every mate of this name begins with.
pub fn shared_prefix(name: [u8]) -> [u8] { name[..max(identifier(name).size - 1, 0)] }

test are_mates {
  "@A7:1:1101:9 1:N:0:ACGT", "@A7:1:1101:9 2:N:0:ACGT" => true
  "@r7\tlength=9", "@r7"       => true
  "@r7/1", "@r7/2"             => true
  "@r7/2", "@r7/1"             => true
  "@SRR9.7.1 x", "@SRR9.7.2 y" => true
  "@r7_1", "@r7_2"             => true
  "@r7/1", "@r8/2"             => false
  "@r7/1", "@r7.2"             => false
  "@r71", "@r72"               => false
  "@SRR9.7", "@SRR9.8"         => false
  "@SRR9.11", "@SRR9.12"       => false
  "@r7", "@r77"                => false
  "1", "2"                     => false
}
