"""What the scripts about huge lines share. Each run of $PROGRAM has its memory checked."""
import os
import resource
import subprocess
import sys

record = b"@r1 c\nACG\n+\nIII\n"
zeros = 128 << 20

# A run of letters has to be written out, so it's shorter. A copy of it would still be too much.
letters = memory_limit = 32 << 20

# The record after these starts the second part of a read on all cores.
filler = record * ((2 << 20) // len(record))


def write_run(file, byte):
    if byte == b"\0":
        file.seek(zeros, os.SEEK_CUR)
    else:
        file.writelines([byte * (1 << 20)] * (letters >> 20))


def write(path, middle, run_at=None, byte=b"n"):
    with open(path, "wb") as file:
        file.write(filler + middle[:run_at])
        if run_at is not None:
            write_run(file, byte)
            file.write(middle[run_at:])
        file.write(filler)


def check_memory(arguments):
    peak = resource.getrusage(resource.RUSAGE_CHILDREN).ru_maxrss
    peak *= 1 if sys.platform == "darwin" else 1024
    assert peak < memory_limit, f"{arguments} took {peak >> 20} MB"


def run(*arguments):
    command = [os.environ["PROGRAM"], "-n", "1", *arguments]
    result = subprocess.run(command, capture_output=True, text=True, timeout=50)
    check_memory(arguments)
    return result


def expect(is_right, *paths):
    result = run("--verify", *paths)
    if is_right:
        row = "1" + "".join(f"\t0\t{os.path.getsize(path)}" for path in paths)
        assert (result.returncode, result.stdout.splitlines()[1:]) == (0, [row]), result
    else:
        assert (result.returncode, result.stdout) == (1, ""), result


def huge_names_beside_a_cut(byte):
    for path, ending in ("huge.fq", b"/1"), ("mate.fq", b"/2"), ("other.fq", b"/3"):
        with open(path, "wb") as file:
            file.write(b"@")
            write_run(file, byte)
            file.write(ending + record[3:])
    expect(byte != b"\0", "huge.fq", "mate.fq")
    expect(False, "huge.fq", "other.fq")
