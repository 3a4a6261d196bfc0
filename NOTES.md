# Notes

## Rules that must always hold
1. Every record lands whole in exactly one shard.
2. A quality line that begins with `@` is never taken for the start of a record.
3. A boundary that remains ambiguous is never used for a cut.
4. Paired records always go to the same job.
5. No shard is larger than its even share of the file by as much as one record.
6. A run that finds something wrong prints no plan, and no run changes a file.
7. With `--verify` or MATES, a file that has a zero byte anywhere in its text gets no plan.
8. When a refusal blames blank lines and gives an offset, cutting the file there loses no part of a record.
9. A compressed file gets the same ranges as its unpacked text.
10. A valid file's shards, extracted from it alone in order and joined, are exactly its text.
11. With `--verify` or MATES, a file with a bad block gets no plan.
12. Bytes inside a block that look like a header are never taken for one.
13. Nothing of a shard is written until all of it has been checked.
14. In a pair's stream, each read is followed directly by its own mate.
15. If either file of a pair doesn't fit the plan, nothing is written.
16. A record whose name ends in 2 is never paired, as the read, with a mate whose name ends in 1.
17. A refused pair gets no plan and no output, and a valid pair that's in step is never refused.

## Other rules
- A record is exactly four lines. Wrapped records and blank lines between or after records are damage.
- A blank line is just an LF or a CR LF. The empty quality line of a record with no DNA is part of that
  record.
- Blank lines at the end are blamed only if the same command would print a plan without them. If both files
  have some, the message names both, with an offset for each plain one. If something else is wrong too,
  that's reported instead.
- A name begins with `@`, and a separator with `+`. The rest of either line, comment included, may be any
  bytes from 32 up, and tabs. A CR that isn't part of the line's ending is damage. A separator needn't
  repeat the name.
- DNA is ASCII letters of either case, and dots. It may be empty.
- Quality scores are from `!` to `~`, and there's one for each DNA letter.
- Lines end with LF or CR LF. The last line needs no ending, unless it's empty.
- A CR that's the very last byte of a file's text counts as that line's ending, and isn't damage.
- Cut k of N is the first record boundary at or after byte k × size / N, rounded down.
- Damage at a cut refuses the whole plan. The cut isn't moved past it.
- Without `--verify`, one file can be cut inside a wrapped record if some twelve of its quality lines read as
  records themselves.
- Cuts that reach the same boundary count once, so there can be fewer than N shards, and an empty file
  has none. A line on standard error says so, and the exit code is still 0.
- Only READS is balanced. The sizes of the shards of MATES follow from it.
- A record's mate is the record at the same position in the other file.
- Two names are a pair if they're the same up to the first space or tab, except that the one in READS may
  end in 1 and the one in MATES in 2, after a `/`, `.` or `_`. So a copy of READS passes as MATES. Each pair
  is judged by itself, so the files may mix styles of name.
- Names that would be a pair only the other way round are refused as "swapped", in planning and in a stream.
- If both first records are valid and their names aren't a pair, planning is refused for that at once. No more
  is read, so it's reported in place of any later damage, bad block or blank lines.
- If a pair is out of step in any other way, and a file's first flaw is a zero, or a control byte in a name or
  a separator, that flaw's file and line are reported instead.
- READS and MATES have to be regular files, and not the same one.
- A file has changed during the run if its size or time differs at the end, its path no longer leads
  to it, or its bytes don't end where its size says. That's reported in place of any damage that was seen.

### Compressed files
- A file is compressed if it begins with gzip's two bytes, 1f 8b.
- A block may have other extra fields before or after `BC`. One with any other gzip flag, such as a file
  name, counts as another kind of gzip.
- A block is bad unless its data end exactly at its checksum, and match that and its size.
- A block that says it's empty is always checked, even far from a cut.
- If no block begins where the one before ends, and that one is bad, the message gives that one's offset.
- A block's offset in a message is in the file. All other offsets, and line numbers, are in the text.

### Extracting
- PLAN has to be a regular file that doesn't change while it's read. All of it is checked, whichever shard
  is asked for.
- Each line of PLAN ends with an LF alone. Numbers have no sign or leading zero, and the first range starts
  at 0.
- A `block` or a `skip` that doesn't fit FILE is exit 1.
- A range has to begin a line, and end one unless it's the last. If `skip` is 0, the byte before the range
  isn't read, so only the job before would notice a cut inside a name, just before an `@`.
- If a file changes or can't be read once writing has begun, the exit code is 2, and the output is no good.
- A pair's stream copies records as they stand, except that it adds one LF after a READS that doesn't end in
  one, even in a CR LF file. Nothing is added after the last record of MATES.
- A pair is called out of step or swapped only if each file would be extracted alone. If both files are at
  fault, the message names one of them.
