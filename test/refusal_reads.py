#!/usr/bin/env python3
"""Counts what the built program, $PROGRAM, reads to refuse a pair, for each kind and place of damage."""
import itertools
import os
import sys
from pathlib import Path

from helpers.large_pair import changed, chunk, chunk_texts, with_digit, with_neighbors_exchanged, write
from helpers.program import run

if not os.access("/proc/self/io", os.R_OK):
    Path(os.environ["SKIP_FILE"]).write_text("this system doesn't count the bytes that are read")
    sys.exit()

# Other cores would read ahead, by an amount that depends on their timing.
os.environ["STET_CORES"] = "1"

count = 24


def bytes_read():
    """This includes the children that have ended."""
    return int(Path("/proc/self/io").read_text().split()[1])


def damaged_copies(texts, index, records):
    yield "a digit", changed(texts, index, with_digit(records))
    yield "neighbors exchanged", changed(texts, index, with_neighbors_exchanged(records))
    yield "a record lost", changed(texts, index, records[1:])
    yield "a line added", changed(texts, index, [b"\n", *records])
    yield "zeros", changed(texts, index, [records[0], bytes(4096), *records[12:]])
    yield "other names", texts[:index] + [text.replace(b"@A0", b"@B0") for text in texts[index:]]
    yield "a lane added", texts + texts[-index:]
    yield "cut short", [*texts[:index], records[0]]
    yield "cut inside a record", [*texts[:index], records[0][:99]]


def check(title, most_reads):
    before = bytes_read()
    result = run("-n", 7, "1.fq", "2.fq")
    reads = (bytes_read() - before) / (os.path.getsize("1.fq") + os.path.getsize("2.fq"))
    assert (result.returncode, result.stdout) == (1, b""), (title, result)
    if reads > most_reads:
        print(f"{title}: the pair was read {reads:.2f} times")
    return reads <= most_reads


results = []
for names_repeat, is_compressed in (False, False), (True, False), (False, True):
    files = {mate: chunk_texts(count, mate, names_repeat) for mate in (1, 2)}
    for mate, index in itertools.product((1, 2), (1, count // 2, count - 1)):
        write(f"{3 - mate}.fq", files[3 - mate], is_compressed)
        for damage, texts in damaged_copies(files[mate], index, chunk(index, mate, names_repeat)):
            write(f"{mate}.fq", texts, is_compressed)
            title = f"{damage} in chunk {index} of {mate}.fq, {names_repeat=}, {is_compressed=}"
            results.append(check(title, 4 if names_repeat else 3.5))

    # It takes just the first record of each file to refuse the wrong MATES, or swapped files.
    write("1.fq", files[1], is_compressed)
    write("2.fq", [text.replace(b"@A0", b"@B0") for text in files[2]], is_compressed)
    results.append(check(f"the wrong MATES, {is_compressed=}", 0.01))
    write("1.fq", [text.replace(b" 2:", b"/2 ") for text in files[2]], is_compressed)
    write("2.fq", [text.replace(b" 1:", b"/1 ") for text in files[1]], is_compressed)
    results.append(check(f"swapped files, {is_compressed=}", 0.01))

assert all(results), f"{results.count(False)} of {len(results)} refusals read too much"
