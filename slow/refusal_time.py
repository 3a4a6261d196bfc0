#!/usr/bin/env python3
"""Times the built program, $PROGRAM, as it refuses files with 2 GB of text each.

Run it in an empty folder, on an idle machine. It needs 5 GB of disk and 12 GB of memory.
"""
import sys
import time
from pathlib import Path

sys.path.insert(0, str(Path(__file__).resolve().parent.parent / "test"))
from helpers.large_pair import changed, chunk, chunk_records, chunk_texts, with_digit, with_neighbors_exchanged, write
from helpers.program import output, refusal

count = 2000
reads, mates = chunk_texts(count, 1), chunk_texts(count, 2)

# The damage is in the second record of this chunk, 5 MB from the end.
late = count - 5
line = 4 * late * chunk_records + 5


def seconds(arguments, message=None):
    times = []
    for _ in range(3):
        start = time.monotonic()
        if message is None:
            output("-n", 200, *arguments)
        else:
            printed = refusal("-n", 200, *arguments)
            assert message in printed, printed
        times.append(time.monotonic() - start)
    return min(times)


def check(title, refusing, planning, most):
    print(f"{title}: refused in {refusing:.2f} s, where planning takes {planning:.2f} s")
    return refusing <= most * planning


pair, alone = ["1.fq", "2.fq"], ["--verify", "2.fq"]
results = []
for kind in "plain", "compressed":
    write("1.fq", reads, kind == "compressed")
    write("2.fq", mates, kind == "compressed")
    planning, verifying = seconds(pair), seconds(alone)

    write("2.fq", changed(mates, late, with_digit(chunk(late, 2))), kind == "compressed")
    message = f'"2.fq": line {line + 1}: the DNA has'
    results.append(check(f"{kind}, a digit", seconds(pair, message), planning, 4))
    results.append(check(f"{kind}, a digit in one file", seconds(alone, message), verifying, 4))

    write("2.fq", changed(mates, late, with_neighbors_exchanged(chunk(late, 2))), kind == "compressed")
    message = f'"2.fq": line {line}: this name and'
    results.append(check(f"{kind}, neighbors exchanged", seconds(pair, message), planning, 4))

    write("2.fq", mates + mates[:count // 2], kind == "compressed")
    results.append(check(f"{kind}, a lane added", seconds(pair, "aren't in step"), planning, 4))

assert all(results), "a refusal took too long"
