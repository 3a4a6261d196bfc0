#!/usr/bin/env python3
"""Runs the built program, $PROGRAM, on large files whose record boundaries are known."""
import bisect
import os
import random

from helpers.program import plan, refusal

rng = random.Random(1)
dna = bytes(rng.choices(b"ACGTN", k=1 << 20))
scores = bytes(rng.choices(b"@@++ACGFI#", k=1 << 20))


def record(name, size):
    at = rng.randrange(len(dna) - size)
    return b"@%s\n%s\n+\n%s\n" % (name, dna[at:at + size], scores[at:at + size])


def write(path, records):
    """Returns where each record starts, and then where the file ends."""
    boundaries = [0]
    with open(path, "wb") as file:
        for text in records:
            boundaries.append(boundaries[-1] + file.write(text))
    return boundaries


def expected_plan(shards, *files):
    size = files[0][-1]
    cuts = sorted({bisect.bisect_left(files[0], k * size // shards) for k in range(shards + 1)})
    return [
        [k] + [boundaries[cut] for boundaries in files for cut in cuts[k - 1:k + 1]]
        for k in range(1, len(cuts))
    ]


def trimmed_pairs():
    """These are large enough for several cores to count. Mates shrink as the file goes on."""
    count = 400_000
    reads = write("1.fq", (record(b"r%d 1:N" % i, rng.randrange(152)) for i in range(count)))
    mates = write("2.fq", (record(b"r%d 2:N" % i, 250 - i // 2000) for i in range(count)))
    for shards in 1, 7, 5000:
        assert plan("-n", shards, "1.fq") == expected_plan(shards, reads)
        assert plan("-n", shards, "--verify", "1.fq", "2.fq") == expected_plan(shards, reads, mates)
        assert plan("-n", shards, "1.fq", "2.fq") == expected_plan(shards, reads, mates)

    # Several cores find a wrong name, and the first in the file is reported.
    with open("2.fq", "r+b") as file:
        for index in range(123_456, count, 1000):
            file.seek(mates[index] + 1)
            file.write(b"x")
    assert refusal("-n", 1, "--verify", "1.fq", "2.fq") == (
        f"shardplan: \"2.fq\": line {4 * 123_456 + 1}: this name and its mate's aren't a pair\n"
    )


def repeated_names():
    count = 100_000
    reads = write("1.fq", (record(b"r%d" % (i % 3), rng.randrange(152)) for i in range(count)))
    mates = write("2.fq", (record(b"r%d" % (i % 3), i // 1000) for i in range(count)))
    assert plan("-n", 200, "--verify", "1.fq", "2.fq") == expected_plan(200, reads, mates)


def long_reads():
    reads = write("long.fq", (record(b"r%d" % i, rng.randrange(1_000_000)) for i in range(40)))
    for shards in 3, 1000:
        assert plan("-n", shards, "long.fq") == expected_plan(shards, reads)
        assert plan("-n", shards, "--verify", "long.fq") == expected_plan(shards, reads)


def terabyte():
    """The file is a hole except near each cut, so reading anywhere else would fail or time out."""
    text = b"@r\nACGTAC\n+\n@IIIII\n"
    count, shards = 2**40 // len(text), 7
    cuts = [-(-(k * count * len(text) // shards) // len(text)) for k in range(shards + 1)]
    with open("huge.fq", "wb") as file:
        for cut in cuts:
            first, last = max(cut - 5, 0), min(cut + 5, count)
            file.seek(first * len(text))
            file.write(text * (last - first))
    offsets = [cut * len(text) for cut in cuts]
    assert plan("-n", shards, "huge.fq") == [[k, *offsets[k - 1:k + 1]] for k in range(1, shards + 1)]
    os.remove("huge.fq")


trimmed_pairs()
repeated_names()
long_reads()
terabyte()
