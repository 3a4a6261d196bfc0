# Reviews

## 2027-01-08, at 6b1b1cf
**No bug found.**

### What I tried
All of it was with the built program. There's no `bgzip`, `bwa` or Slurm here, so zlib made the blocks.
- About 8,600 generated cases, against a separate model of plans, shards and streams. They had `@` and `+` in
  quality lines, empty and long reads, mixed line endings, repeated names, odd block sizes and extra fields,
  and N up to 2^63 − 1. Some had damage, and some a file or a plan that was altered before extracting.
- A compressed file cut short at every byte, and with every byte changed. Plain gzip, BGZF inside BGZF, and
  mixtures. Blank lines at the end of either file.
- Links, odd file names, pipes as input, a full disk, signals, and output appended to the input. A file cut,
  rewritten, replaced or removed during writing. A reader that waits, and a job suspended, for over five minutes.
- A pair of 4.5 GB files, one of them BGZF. At up to 240 MB a file: 100 MB reads, mates of very different sizes,
  the same lane twice, and tiny blocks. The slowest run took 11 s, for a pair in 300-byte blocks.

### Known gaps, for the owner to decide
README.md or NOTES.md allows each of these. I saw each one, and the likeliest to hurt come first.
1. **Names that end in `.1` and `.2`, or `_1` and `_2`, go into the stream as they are.** `@S.7.1` is followed by
   `@S.7.2`. From memory, and not tried: `bwa mem -p` strips only `/1` and `/2`, and aligns neighbors whose names
   then differ as single reads. So README's job could lose all pairing on such files, and still succeed.
2. **The rule for names passes some wrong pairs,** with exit 0. It was settled before there was a stream.
   - With a copy of READS as MATES, `@r0/1` is followed by `@r0/1`.
   - READS has `@SRR1.1`, `@SRR1.2` and MATES has `@SRR1.2`, `@SRR1.1`. Each read gets the other's mate.
   - So it does if names differ only after a space, as `@s read=1` and `@s read=2` do.
3. **Swapped files pass if their records are the same size,** as untrimmed reads often are.
   `--extract 1 R2 R1` writes `@r0/2` before `@r0/1`, with exit 0.
4. **A compressed file that has gained or lost a lane fails only the later jobs.** With a plan of four shards
   over two lanes, a third lane added to MATES gave exits 0, 0, 0, 1, and a lost second lane 0, 0, 1, 1. So check
   every job's exit code. A file that's cut short just after a lane also passes `--verify` as a whole one.
5. **A change that keeps the size and time gets unchecked bytes written.** I zeroed 4 KB of a plain READS once
   writing had begun, and put its time back. The stream had the zeros, and the exit code was 0.
6. **A job can get a false record while only the job before it fails.** That took either a wrapped record whose
   quality lines read as records, planned without `--verify`, or a plan edited to cut `@r2@x` before its second
   `@`, at the start of a block.
7. **One file of interleaved pairs is cut between mates,** as three pairs are by `-n 2`. README.md warns of it.
   The new stream is such a file, if it's saved and planned again.

## 2027-01-08, a second review, at a5ee5e9
**No bug found.** The documents are wrong in two small ways, which are 8 and 10 below.

### What I tried
I used the built program, and looked where the review above didn't.
- About 5,900 compressed files, with zlib as the judge. Their blocks came from libdeflate, which `bgzip` can
  use, from zlib's other strategies, and from an encoder of odd but legal codes. A fifth were then altered.
- About 2,300 plans of 2 to 36 MB files, with damage near where the cores' parts join, and with lengths and
  names that change midway. I compared plans, shards and the file and line at fault with a model. They ran on
  one, three and four cores, and 200 smaller ones ran under valgrind, which has no AVX-512.
- Files rewritten during planning, in about 36,000 runs, with no panic or hang. Two runs exited with 0 and a
  different plan. I didn't keep their files, and it didn't recur. The change may have come before the file was
  opened: in 7,500 runs where it came after, each gave the original plan or exit 2.
- Links and folders that come to lead elsewhere during a run. Files that aren't in memory, failing reads,
  missing system calls, and limits on memory, threads and open files. Each run was right, or failed with a message.
- Output to a socket, a terminal, a non-blocking pipe and a closed descriptor. Odd command lines, and 11,000 plans
  with extreme numbers. Blocks that are lost, repeated or give a wrong size: planning or one job always failed.

### More for the owner to decide
8. **Refusing a pair takes longer than README.md says.** It allows a second for each GB to name a flaw, and at
   most four reads of a pair that's out of step.
   - A compressed pair with 2 GB of text in each file, 0.48 GB on disk, is planned in about 2 s. With a `7` in the
     DNA near the end of MATES, it's refused after 20 s, and the plain pair after 6 s. At that rate, two
     compressed files of 30 GB would take 20 minutes.
   - With two neighbors swapped near the end of MATES, a plain pair of 123 MB in all took 734 MB of reads.
9. **The wrong MATES is read to its end, even if its very first name doesn't match.** With its lanes in another
   order, that compressed pair took 6 s to get "the names at bytes 0 and 0 aren't a pair". That's three times
   as long as planning the right pair.
10. **A CR with no LF passes at the very end of a file,** though NOTES.md makes it damage. `@r\nAC\n+\nII\r` gets a
    plan from `-n 1 --verify`. No read is lost, and a test expects it, so the note is probably what's wrong.
11. **Small blocks are slow to verify if N is huge.** 400 MB of reads of 500 to 3,000 letters, with
    `-n 100000 --verify`, took 0.5 s in blocks of 64 KB, 7 s in blocks of 16 KB, and 25 s in blocks of 1 KB.
12. **An empty pair gives README's `sbatch` the option `--array=1-0`,** since planning it exits with 0.

## Since these reviews
Points 3, 8, 9, 10 and 12 are settled, and so is the `@SRR1.1` case of point 2. Of point 3, what's left is that
swapped files pass if only their comments differ.
