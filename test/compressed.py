#!/usr/bin/env python3
"""Runs the built program, $PROGRAM, on large files whose blocks zlib has compressed."""
import bisect
import random
import shutil
import signal
import subprocess

from helpers.bgzf import block_of
from helpers.program import check_memory, command, output, plan, refusal

rng = random.Random(1)


def write_compressed(path, text):
    """Returns each block's offset in the text, and in the file."""
    starts, offsets, done = [], [], 0
    with open(path, "wb") as file:
        while done < len(text):
            size = rng.choice([0, 1, 65_280, 65_536, rng.randrange(65_536)])
            starts.append(done)
            offsets.append(file.tell())
            file.write(block_of(text[done:done + size], rng.randrange(size > 65_280, 3)))
            done += size
        file.write(block_of(b""))
    return starts, offsets


def save_plan(*arguments):
    return plan(*arguments, save_as="plan.tsv")


def start_extracting(number, *arguments):
    return subprocess.Popen(command("--plan", "plan.tsv", "--extract", number, *arguments), stdout=subprocess.PIPE)


def extracted(number, *arguments):
    return output("--plan", "plan.tsv", "--extract", number, *arguments)


def huge_shard():
    """This goes first, since a child's peak memory counts what this script had when it began."""
    text = b"@r\n%s\n+\n%s\n" % (b"A" * 150, b"@" * 150) * 200
    count = (256 << 20) // len(text)
    with open("huge.gz", "wb") as file:
        file.write(block_of(text) * count + block_of(b""))
    assert save_plan("-n", 1, "huge.gz") == [[1, 0, count * len(text), 0, 0]]

    with start_extracting(1, "huge.gz") as job:
        assert all(job.stdout.read(len(text)) == text for _ in range(count))
        assert job.stdout.read() == b"" and job.wait() == 0

    # Each record is the same, so as a pair with a copy of itself, the file gives its text twice.
    shutil.copy("huge.gz", "mates.gz")
    save_plan("-n", 1, "huge.gz", "mates.gz")
    with start_extracting(1, "huge.gz", "mates.gz") as job:
        assert all(job.stdout.read(len(text)) == text for _ in range(2 * count))
        assert job.stdout.read() == b"" and job.wait() == 0

    check_memory("a huge shard")

    with start_extracting(1, "huge.gz") as job:
        job.stdout.close()
        assert job.wait() == -signal.SIGPIPE  # A shell shows this as 141.


def records(count, longest):
    dna = bytes(rng.choices(b"ACGTN", k=100_000 + longest))
    scores = bytes(rng.choices(b"@@++ACGFI#", k=len(dna)))
    for number in range(count):
        at, size = rng.randrange(100_000), rng.randrange(longest)
        yield b"@r%d\n%s\n+\n%s\n" % (number, dna[at:at + size], scores[at:at + size])


def position(blocks, start):
    starts, offsets = blocks
    index = bisect.bisect_right(starts, start) - 1
    return [offsets[index], start - starts[index]]


def pair(count, longest):
    pairs = list(zip(records(count, longest), records(count, longest)))
    reads, mates = (b"".join(file) for file in zip(*pairs))
    stream = b"".join(read + mate for read, mate in pairs)
    blocks, mate_blocks = write_compressed("1.gz", reads), write_compressed("2.gz", mates)
    for path, text in ("1.fq", reads), ("2.fq", mates):
        with open(path, "wb") as file:
            file.write(text)

    for shards in 1, 7, 5000:
        plain = save_plan("-n", shards, "1.fq", "2.fq")
        alone = [row[:3] + position(blocks, row[1]) for row in plain]
        assert save_plan("-n", shards, "1.gz") == alone
        assert save_plan("-n", shards, "--verify", "1.gz") == alone
        assert save_plan("-n", shards, "1.gz", "2.gz") == [
            row + position(blocks, row[1]) + position(mate_blocks, row[3]) for row in plain
        ]

    for first, second in ("1.gz", "2.fq"), ("1.fq", "2.gz"):
        numbers = [row[0] for row in save_plan("-n", 7, first, second)]
        assert b"".join(extracted(number, first) for number in numbers) == reads
        assert b"".join(extracted(number, "--mate", second) for number in numbers) == mates
        assert b"".join(extracted(number, first, second) for number in numbers) == stream

    # A bad block that's megabytes into a shard still stops all of its output.
    plan("-n", 1, "1.gz", "2.gz", save_as="pair.tsv")
    save_plan("-n", 1, "2.gz")
    offset, _ = position(mate_blocks, len(mates) // 2)
    with open("2.gz", "r+b") as file:
        file.seek(offset + 18)
        file.write(b"\xff")
    for arguments in (
        ["-n", 1, "--verify"],
        ["-n", 1, "1.gz"],
        ["--plan", "plan.tsv", "--extract", 1],
        ["--plan", "pair.tsv", "--extract", 1, "1.gz"],
    ):
        message = refusal(*arguments, "2.gz")
        assert f'"2.gz": the block at byte {offset}:' in message, (arguments, message)


huge_shard()
pair(100_000, 152)
pair(20, 1_000_000)
