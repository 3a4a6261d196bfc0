# Notes

## Rules that must always hold
1. Every record lands whole in exactly one shard. So a valid file's shards, extracted from it alone in order and
   joined, are exactly its text.
2. A cut is made only at a certain boundary, and never at one that remains ambiguous. A quality line that begins
   with `@` is never taken for the start of a record.
3. No shard is larger than its even share of the file by as much as one record.
4. Paired records always go to the same job, and in a pair's stream each read is followed directly by its own mate.
5. A record whose name ends in 2 is never paired, as the read, with a mate whose name ends in 1.
6. A valid pair that's in step is never refused.
7. A refusal writes nothing. A run that finds something wrong prints no plan, and nothing of a shard is written
   until all of it has been checked against the plan, in both files of a pair.
8. No run changes a file.
9. With `--verify` or MATES, a file gets no plan if it has a bad block, or a zero byte anywhere in its text.
10. When a refusal blames blank lines and gives an offset, cutting the file there loses no part of a record.
11. A compressed file gets the same ranges as its unpacked text.
12. Bytes inside a block that look like a header are never taken for one.

## Other rules
These add to what SPEC.md and README.md say.

### Records
- Wrapped records, and blank lines between records, are damage.
- A name begins with `@`, and a separator with `+`. The rest of either line, comment included, may be any bytes
  from 32 up, and tabs. A separator needn't repeat the name.
- DNA is ASCII letters of either case, and dots. It may be empty.
- Quality scores are from `!` to `~`, and there's one for each DNA letter.
- Lines end with LF or CR LF, or with a CR that's the very last byte of a file's text. Any other CR is damage. The
  last line needs no ending, unless it's empty.
- A blank line is just an LF or a CR LF. The empty quality line of a record with no DNA is part of that record.

### Planning
- Even cut k of N is at byte k × size / N, rounded down. Cuts that reach the same boundary count once.
- Damage at a cut refuses the whole plan. The cut isn't moved past it.
- Without `--verify`, one file can be cut inside a wrapped record if some twelve of its quality lines read as
  records themselves.
- Each pair of names is judged by itself, so the files may mix styles of name.
- READS and MATES have to be regular files, and not the same one.

### Which fault is reported
- A file's change during the run is reported in place of any damage that was seen.
- Blank lines at the end give way to anything else that the same command finds wrong. If both files have some,
  the message names both, with an offset for each plain one.
- If a pair is out of step other than in its first names, and a file's first flaw is a zero, or a control byte in
  a name or a separator, that flaw's file and line are reported instead.
- In extracting, a pair is called out of step or swapped only if each file would be extracted alone. If both
  files are at fault, the message names one of them.
- If no block begins where the one before ends, and that one is bad, the message gives that one's offset.
- A block's offset in a message is in the file. All other offsets, and line numbers, are in the text.

### Compressed files
- A file is compressed if it begins with gzip's two bytes, 1f 8b.
- A block may have other extra fields before or after `BC`. One with any other gzip flag, such as a file
  name, counts as another kind of gzip.
- A block is bad unless its data end exactly at its checksum, and match that and its size.
- A block that says it's empty is always checked, even far from a cut.

### Extracting
- PLAN has to be a regular file that doesn't change while it's read. All of it is checked, whichever shard
  is asked for.
- Each line of PLAN ends with an LF alone. Numbers have no sign or leading zero, and the first range starts
  at 0.
- A `block` or a `skip` that doesn't fit FILE is exit 1, and doesn't count as a wrong PLAN.
- A range has to begin a line, and end one unless it's the last. If `skip` is 0, the byte before the range
  isn't read, so only the job before would notice a cut inside a name, just before an `@`.
- The ending that a pair's stream adds to READS is an LF alone, even in a CR LF file.
