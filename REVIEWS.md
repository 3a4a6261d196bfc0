# Reviews

## 2027-01-08, at 6b1b1cf
**No bug found.**

### What I tried
All of it was with the built program. There's no `bgzip`, `bwa` or Slurm here, so zlib made the blocks.
- About 8,600 generated cases, against a separate model of plans, shards and streams. They had `@` and `+` in
  quality lines, empty and long reads, mixed line endings, repeated names, odd block sizes and extra fields,
  and N up to 2^63 − 1. Some had damage, and some a file or a plan that was altered before extracting.
- A compressed file cut short at every byte, and with every byte changed. Plain gzip, BGZF inside BGZF, and
  mixtures. Blank lines at the end of either file.
- Links, odd file names, pipes as input, a full disk, signals, and output appended to the input. A file cut,
  rewritten, replaced or removed during writing. A reader that waits, and a job suspended, for over five minutes.
- A pair of 4.5 GB files, one of them BGZF. At up to 240 MB a file: 100 MB reads, mates of very different sizes,
  the same lane twice, and tiny blocks. The slowest run took 11 s, for a pair in 300-byte blocks.

### Known gaps, for the owner to decide
README.md or NOTES.md allows each of these. I saw each one, and the likeliest to hurt come first.
1. **Names that end in `.1` and `.2`, or `_1` and `_2`, go into the stream as they are.** `@S.7.1` is followed by
   `@S.7.2`. From memory, and not tried: `bwa mem -p` strips only `/1` and `/2`, and aligns neighbors whose names
   then differ as single reads. So README's job could lose all pairing on such files, and still succeed.
2. **The rule for names passes some wrong pairs,** with exit 0. It was settled before there was a stream.
   - With a copy of READS as MATES, `@r0/1` is followed by `@r0/1`.
   - READS has `@SRR1.1`, `@SRR1.2` and MATES has `@SRR1.2`, `@SRR1.1`. Each read gets the other's mate.
   - So it does if names differ only after a space, as `@s read=1` and `@s read=2` do.
3. **Swapped files pass if their records are the same size,** as untrimmed reads often are.
   `--extract 1 R2 R1` writes `@r0/2` before `@r0/1`, with exit 0.
4. **A compressed file that has gained or lost a lane fails only the later jobs.** With a plan of four shards
   over two lanes, a third lane added to MATES gave exits 0, 0, 0, 1, and a lost second lane 0, 0, 1, 1. So check
   every job's exit code. A file that's cut short just after a lane also passes `--verify` as a whole one.
5. **A change that keeps the size and time gets unchecked bytes written.** I zeroed 4 KB of a plain READS once
   writing had begun, and put its time back. The stream had the zeros, and the exit code was 0.
6. **A job can get a false record while only the job before it fails.** That took either a wrapped record whose
   quality lines read as records, planned without `--verify`, or a plan edited to cut `@r2@x` before its second
   `@`, at the start of a block.
7. **One file of interleaved pairs is cut between mates,** as three pairs are by `-n 2`. README.md warns of it.
   The new stream is such a file, if it's saved and planned again.
