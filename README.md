# shardplan

Finds safe places to divide a FASTQ file of DNA reads among cluster jobs, and prints a balanced byte
range for each job. Splitting at a line that begins with `@` isn't safe, because a quality line can
begin with it too.

Build it with `stet build -o tmp/shardplan`, and put that file on your PATH.

    shardplan -n N [--verify] READS [MATES]

```console
$ printf '@r%s/1\nACGT\n+\n@III\n' 1 2 3 4 > R1.fq
$ printf '@r%s/2\nACGTAC\n+\n@IIIII\n' 1 2 3 4 > R2.fq
$ shardplan -n 2 --verify R1.fq R2.fq | tee plan.tsv
shard	start	end	mate_start	mate_end
1	0	36	0	44
2	36	72	44	88
```

Offsets count from 0, and a range leaves out its `end`. Job 2 could read its part of R1.fq like this:

```sh
set -- $(awk '$1 == 2' plan.tsv)
tail -c +$(($2 + 1)) R1.fq | head -c $(($3 - $2))
```

The files have to be uncompressed, with four lines to a record. The exit code is 1 if a file is
damaged or a pair is out of step, 2 for a wrong command line or a file that can't be read or changes
during the run, and 3 if the plan couldn't be written. With 1 or 2, no plan is printed.

## How it works
- **One file:** it reads only a few records around each even cut, and at both ends. SIMD masks find
  the line ends and check each line's letters, until just one way of reading those lines is left. The
  cut moves forward to the next record. If no reading fits, the file is refused.
- **With MATES,** a companion file of paired records: it also counts the lines of both files on all
  cores, and cuts MATES after the same number of records. The names on both sides of each cut have to
  be pairs.
- **With `--verify`:** before it prints, it reads every record. It checks the format, every pair's names,
  and that each cut falls where the search put it. Only this sees damage that's far from every cut.
  The cores each read a part, which has to end exactly where the next begins in both files, so they see
  the same records as one read from the start. MATES is cut where that read finds each mate. If anything
  is in doubt, a separate plain reader starts over on one core, decides, and says what's wrong.

These times are for files that were already in memory, on four cores. Each run took under 5 MB.

| Input | 200 shards | 10,000 | 200 with `--verify` | 10,000 with `--verify` |
|-|-|-|-|-|
| 4 GB of short reads | 1.4 ms | 13 ms | 0.24 s | 0.26 s |
| A pair of those | 0.38 s | 0.41 s | 0.43 s | 0.44 s |
| 2 GB of long reads | 6 ms | 0.12 s | 0.09 s | 0.15 s |

From a disk, a pair or `--verify` takes as long as reading the files does. With `--verify`, a pair is read
up to three times if its names repeat, and naming a flaw takes up to a second for each GB before it.

## What's proved
- The ranges of READS cover it from its first byte to its last, with no gap, overlap or empty shard.
  With `--verify`, that's checked on every run.
- Given the lines around a cut, it's made only if they can be read as records in exactly one way.
- Given lines of a valid file, the cut is where a plain read from the start begins a record, whatever
  the quality lines look like. Such lines are never refused, and seven past the even cut always
  settle it.
- The SIMD searches for a line's ends and for runs of DNA letters or quality scores give the same
  answers as searching a byte at a time.

## What's only tested
- Reading those lines from the file, and turning the chosen line into an offset.
- Balance, which is that no shard of READS exceeds its share by as much as a record.
- Everything about MATES, including the SIMD line count. On every run, the program checks that both
  files have as many records, and that the names beside each cut are pairs.
- The printed table, and `--verify` itself, including its own SIMD check of short records.

The tests compare plans with a plain model, and `--verify`'s fast read with the plain reader, on generated
files with and without damage. They run the built program on trimmed pairs, repeated names, megabyte
reads and a sparse terabyte file.
