"""What the scripts about huge lines share. Each run has its memory checked."""
import os

from .program import check_memory, memory_limit, plan, refusal

record = b"@r1 c\nACG\n+\nIII\n"
zeros = 128 << 20

# A run of letters has to be written out, so it's shorter. A copy of it would still be too much.
letters = memory_limit

# The record after these starts the second section of a read on all cores.
filler = record * ((2 << 20) // len(record))


def write_run(file, byte):
    if byte == b"\0":
        file.seek(zeros, os.SEEK_CUR)
    else:
        file.writelines([byte * (1 << 20)] * (letters >> 20))


def write(path, middle, run_at=None, byte=b"n"):
    with open(path, "wb") as file:
        file.write(filler + middle[:run_at])
        if run_at is not None:
            write_run(file, byte)
            file.write(middle[run_at:])
        file.write(filler)


def expect_plan(*paths):
    row = [1] + [offset for path in paths for offset in (0, os.path.getsize(path))]
    assert plan("-n", 1, "--verify", *paths) == [row], paths
    check_memory(paths)


def expect_refusal(*paths):
    """Returns the message."""
    message = refusal("-n", 1, "--verify", *paths)
    check_memory(paths)
    return message


def huge_names_beside_a_cut(byte):
    for path, ending in ("huge.fq", b"/1"), ("mate.fq", b"/2"), ("other.fq", b"/3"):
        with open(path, "wb") as file:
            file.write(b"@")
            write_run(file, byte)
            file.write(ending + record[3:])
    expect = expect_refusal if byte == b"\0" else expect_plan
    expect("huge.fq", "mate.fq")
    expect_refusal("huge.fq", "other.fq")
