# shardplan

shardplan divides huge FASTQ files of DNA reads among the jobs of a cluster, without making a copy of them.
It prints a plan, which gives each job a balanced range of bytes, called a shard. Each job then asks it for
the reads in that shard. No record is split, and if the reads come as a pair of files, each read goes to the
same job as its mate. The files may be plain or compressed with `bgzip`.

Simply splitting a file at a line that begins with `@` isn't safe, because a quality line can begin with it too.

## From a pair of files to running jobs
Build the program, put it on your PATH, and move to a folder for trying it out. For step 3, the cluster's nodes
have to see both.

```sh
stet build -o tmp/shardplan
export PATH="$PWD/tmp:$PATH"
mkdir -p tmp/trial && cd tmp/trial
```

### 1. Make a plan
This makes two small files of four records each, and divides them into two shards. Below, the first file of a
pair is called READS, and the second MATES.

```console
$ printf '@r%s/1\nACGT\n+\n@III\n' 1 2 3 4 > R1.fq
$ printf '@r%s/2\nACGTAC\n+\n@IIIII\n' 1 2 3 4 > R2.fq
$ shardplan -n 2 R1.fq R2.fq | tee plan.tsv
shard	start	end	mate_start	mate_end
1	0	36	0	44
2	36	72	44	88
```

The plan is a table with tabs between its columns, and a row for each shard. `start` and `end` give the shard's
range in READS, and `mate_start` and `mate_end` give its range in MATES. Offsets count bytes from 0, and a range
leaves out its end. So shard 2 is bytes 36 to 71 of R1.fq and bytes 44 to 87 of R2.fq, which hold the third and
fourth record of each. Only READS is balanced, and MATES is cut at the same records.

### 2. Extract a shard
Given the plan, a shard's number and both files, shardplan writes one stream in which each read is followed by
its mate. Here `grep` picks out the names.

```console
$ shardplan --plan plan.tsv --extract 2 R1.fq R2.fq | grep /
@r3/1
@r3/2
@r4/1
@r4/2
```

### 3. Run a job for each shard
Save this as job.sh. It feeds one shard to an aligner, and needs `bwa` and an indexed reference, ref.fa.

```sh
#!/bin/bash
# job.sh
set -e -o pipefail
k=$SLURM_ARRAY_TASK_ID
shardplan --plan plan.tsv --extract "$k" R1.fq R2.fq | bwa mem -p ref.fa - > "shard$k.sam"
```

These lines plan up to 200 shards, and submit a Slurm job array with a job for each.

```sh
shardplan -n 200 R1.fq R2.fq > plan.tsv &&
  shards=$(($(wc -l < plan.tsv) - 1)) &&
  if [ "$shards" -gt 0 ]; then sbatch --array=1-"$shards" job.sh; fi
```

They count the plan's rows, since small files can fill fewer shards than you ask for. The files above fill four.
shardplan says so on standard error, and still succeeds. An empty pair fills none, and then nothing is submitted.
For compressed files, just change the names, here and in job.sh.

## Before you rely on the results
- **Keep `pipefail`,** or the job would succeed even if shardplan failed. `<(…)` hides its exit code too.
- **Go by each job's exit code,** since the aligner may leave a SAM file even when shardplan fails. The whole
  shard is checked before any of it is written, so a refusal writes nothing. But if a file changes or the disk
  fails after that, the exit code is 2 and the output is no good.
- **A pair's stream leaves names as they are.** So an aligner that pairs reads by name may take names that end
  in `.1` and `.2`, or `_1` and `_2`, for single reads. That hasn't been tried with an aligner.
- **Swapped files aren't noticed if only their comments differ,** as in `@r7 1:N:0` and `@r7 2:N:0`, or if
  nothing does.
- **A file of interleaved pairs can be cut between two mates,** since the records of a single file are taken to
  be independent. To keep pairs together, give them as two files.
- **Extracting doesn't notice a different file that passes its checks,** such as MATES alone in place of READS
  when their records are the same size. The checks are listed under [Extracting](#extracting).

## The commands

    shardplan -n N [--verify] READS [MATES]
    shardplan --plan PLAN --extract K [--mate] FILE
    shardplan --plan PLAN --extract K READS MATES

### Planning
`-n N` asks for at most N shards. Given one file, shardplan reads only a few records near each cut and at both
ends, so it doesn't see damage elsewhere. With `--verify`, it reads every record before it prints the plan. It
always does that for a pair, so `--verify` adds nothing there.

### Extracting
`--extract K` with one file writes shard K's text, unpacked. The file is taken to be the plan's READS, or with
`--mate` its MATES.

```console
$ shardplan -n 2 R1.fq R2.fq > plan.tsv
$ shardplan --plan plan.tsv --extract 2 --mate R2.fq | grep /
@r3/2
@r4/2
```

In a pair's stream, each record keeps its own line endings, except that if READS ends without an LF, one is
added so that the last mate starts on its own line.

Extracting checks that the range is whole, valid records in good blocks, that FILE is compressed just if it was
when it was planned, and that its text ends where the plan does. For a compressed file, only the last shard
checks the end. Given both files, it checks each in that way, and also that the two ranges hold as many records,
whose names are pairs.

### Compressed files
READS, MATES or both may be BGZF, which is the series of gzip blocks that `bgzip` writes, and lanes may be joined
with `cat`. Their contents decide this, and not their names. Any other gzip file is refused, and so is one whose
last block isn't empty, since it may have been cut short.

The ranges are offsets in the unpacked text. A compressed READS adds two columns: `block` is the file
offset of the block that holds the shard's first byte, and `skip` is how much of that block's text comes
before it. A compressed MATES adds `mate_block` and `mate_skip`.

### What's refused
A record has to be four lines: a name, the DNA, a separator and the quality scores. A name or a separator is
damaged if it holds a byte below 32 other than a tab, such as the zeros that a failed copy leaves. Blank lines at
the end of a file are refused too, and for a plain file the message gives the size to cut it to.

A read's mate is the record at the same position in MATES. Their names have to be the same up to the first space
or tab, apart from a final 1 and 2 after `/`, `.` or `_`, as in `@r7/1` and `@r7/2`. The 1 has to be in READS and
the 2 in MATES. Otherwise the pair is refused as swapped, in planning and in a pair's stream.

| Exit code | What it means |
|-|-|
| 1 | A file is damaged or doesn't fit the plan, or a pair is out of step. No plan is printed. |
| 2 | The command line or PLAN is wrong, or a file can't be read or changes during the run. No plan is printed. |
| 3 | The output couldn't be written. |
| 141 | The pipe was closed, as `head` does when it has enough, and shardplan ended quietly. |

## What's proved
Stet's prover has shown that the rules below hold for every input, and not just for those that a test tries. They
say that an answer is right if you get one. They have four limits in common:
- They suppose that a file holds the same bytes at every read, and at most 256 TB of text.
- They take the unpacking and checking of a single compressed block as given.
- They're about a plan's numbers. Writing those as a row is only tested, and so is how `--extract` reads them
  back and matches them to the files that you name.
- **A read's mate is just the record at the same position in MATES, with a matching name.** Names match if
  they're the same up to the first space or tab, apart from a final 1 in READS and 2 in MATES after `/`, `.` or
  `_`. So a copy of READS passes as MATES, and so do records out of order that differ only in their comments.

For every plan:
- The ranges of READS cover its text from the first byte to the last, with no gap, overlap or empty shard.
  So do those of MATES.
- Each shard begins with a whole, valid record, even if the file is damaged elsewhere.
- The search makes a cut only if the lines around it can be read as records in exactly one way, with a
  valid record on each side where the file goes on.
- Each `block` and `skip` leads to its shard's first byte.
- The table is a header, and then each shard's row once and in order.
- It's printed only once each file has passed the check that it hasn't changed.

If READS is valid:
- Each of its shards has only whole records, whatever the quality lines look like.
- There are at most N shards, and each cut is the first record boundary at or after an even cut. No shard of
  READS exceeds its even share by as much as its last record.
- It gets the same ranges whether or not it's compressed.

With `--verify` or MATES, there's a plan only if a read of every record has confirmed it, and then:
- Every record is valid. Neither file has a bad block, or a zero byte anywhere in its text.
- Every read has its mate, and each shard of MATES has just the mates of that shard of READS.

When one file is extracted:
- Given the numbers that were planned for that file, the output is exactly the shard's range of its text. So
  the shards, joined in order, are the text.

When a pair is extracted as one stream:
- The output is whole, valid records, and each read is followed directly by one with a matching name,
  whatever the plan and the files hold.
- Given the numbers that were planned for those files, the output is exactly the first record of each range,
  then the second of each, and so on. Nothing is added but an LF, if READS ends without one.
- Nothing is written until the two ranges have passed the check that they're pairs, and both files the check
  that they haven't changed.

Also:
- In a plan or a stream, a read whose name ends in 2 never has a mate whose name ends in 1. A comment isn't
  part of the name.
- No run changes a file.
- An extraction that's refused for its records, its blocks, a file's end or being out of step has written
  nothing.
- If a refusal gives an offset for blank lines, cutting the file there removes only blank lines, and no part
  of a valid record. A whole record ends at the offset, unless that's 0.
- The SIMD searches, line count and line skip give the same answers as going a byte at a time.
- No guard, such as the check on an index, can fail in src/lines.stet, src/probe.stet or src/blank_lines.stet,
  even if the file changes while they read it.

The exact definitions are in [src/fastq.stet](src/fastq.stet) for records and pairs,
[src/plan.stet](src/plan.stet) for a right plan, [src/packing.stet](src/packing.stet) for a compressed file's
text, and [src/stream.stet](src/stream.stet) for a pair's stream.

## What's checked on every run
- Each file's path, size and time are at the end as they were at the start, and its bytes end at
  that size. A change that keeps all three isn't seen.
- With `--verify` or MATES, the fast read's sections join, and its cuts match the search's and rise from
  the start of READS to its end. The proofs above rest on these checks.

[How it works](#how-it-works) describes the search, the fast read and the plain reader.

## What's only tested
No proof covers the following, so only the tests show them:
- That valid files do get a plan, and that the fast read accepts them itself. The search near a cut is
  proved never to call a valid file damaged, but no proof rules out another refusal, a panic elsewhere
  or a hang.
- That a valid file's or pair's shards do get extracted, and that a file that doesn't fit its plan is refused.
  That each file of a pair is refused just as it would be alone, and is the one that's named.
- That a block unpacks to the right text, by Stet's gzip library, and is called bad just when it should be.
  That other gzip data, and a file with no empty block at its end, are refused.
- That the plain reader names the right flaw and line, and that the fast read tells it a right place to start.
  How much a refusal reads, and how long it takes.
- That first names are blamed just when they should be, and that swapped names are called that.
- That blank lines are blamed whenever they're all that's wrong, and only if the cut files would get a plan.
- Parsing the command line and PLAN, the text of the header and of a row, the messages and the exit codes.

The tests compare plans and `--verify`'s verdicts with plain models, on generated files with and without
damage. They change a file, or fail the disk, at each step of a run. They run the built program on
trimmed pairs, repeated names, megabyte reads, huge names, huge runs of zeros and of blank lines, and a
sparse terabyte file. They compare the plans, refusals and shards of compressed files with those of their
text, including files that zlib has compressed. They run the examples above, and the job array with stand-ins
for `sbatch` and `bwa`, but not under Slurm. slow/refusal_time.py times the refusals below, and is run by hand.

To check it all, run `stet prove --thorough` and then `stet test --thorough --scripts`.

## How it works
- **For one file,** a search reads only a few records around each even cut, and at both ends. SIMD masks find
  the line ends and check each line's letters, until just one way of reading those lines is left. The
  cut moves forward to the next record. If no reading fits, the file is refused.
- **With MATES,** it starts with the first record of each file. If those are valid and their names aren't a pair,
  it refuses at once, whatever follows.
- **With `--verify` or MATES,** a fast read goes through every record before the plan is printed. It checks
  the format, every pair's names, and that each cut falls where the search put it. Only this sees damage
  that's far from every cut. The cores each read a section, which has to end exactly where the next begins in
  both files, so they see the same records as one read from the start. MATES is cut where that read finds each
  mate. If anything is in doubt, a separate plain reader starts at the first section that's in doubt, on one
  core, and says what's wrong. Should it find nothing, it starts over from the files' start and decides.
- **For a compressed file,** it first follows each block's size to the next, and keeps 16 bytes for each. Then
  it reads as above, and unpacks and checks just the blocks that those reads need. Without `--verify` or
  MATES, it trusts the sizes that the other blocks give.
- **Extracting** reads the shard twice on one core, to check it and then to write it. It reads all of PLAN,
  but of each file only the first and last bytes and what's around the shard. If a pair's records are refused,
  each file is read once more, to find which is at fault.

## Speed and memory
These times are for files that were already in memory, on four cores. Each run took about 6 MB or less,
or 20 MB with compressed files.

| Input | 200 shards | 10,000 | 200 with `--verify` | 10,000 with `--verify` |
|-|-|-|-|-|
| 4 GB of short reads | 1.4 ms | 13 ms | 0.24 s | 0.26 s |
| A pair of those | 0.43 s | 0.44 s | 0.43 s | 0.44 s |
| 2 GB of long reads | 6 ms | 0.12 s | 0.09 s | 0.15 s |
| 4 GB of short reads, compressed to 1.3 GB | 0.22 s | 0.44 s | 1.6 s | 1.6 s |
| A pair of those | 3.2 s | 3.2 s | 3.2 s | 3.2 s |

Extracting one of 200 shards of that compressed file takes 0.07 s, whether it's the first or the last.
From a pair of them, it takes 0.11 s.

From a disk, a pair or `--verify` takes as long as reading the files does. A good pair is read once, or up
to three times if its names repeat or its reads change size abruptly. A refused one is read at most about
three and a half times, plain or compressed, and usually two or two and a half. If shards are under a
megabyte, or hold only a few dozen records, the searches near the cuts add to each of these. A refusal takes
up to about four times as long as planning the good pair would. For 200 shards of a pair with 2 GB of text
in each file:

| | Plain | Compressed |
|-|-|-|
| Planning it | 0.23 s | 1.7 s |
| Refusing it for a bad letter, or two exchanged records, 5 MB from the end | 0.5 s | 4.2 s |
| Refusing it for its first names | 3 ms | 4 ms |
