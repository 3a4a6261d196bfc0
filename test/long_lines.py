#!/usr/bin/env python3
"""Runs the built program, $PROGRAM, on files that have a huge line, or a huge run of blank ones.

A download that has lost a part leaves a run of zeros, with no line end in it.
"""
import os
import resource
import subprocess
import sys

record = b"@r1 c\nACG\n+\nIII\n"
zeros = 128 << 20

# A run of letters has to be written out, so it's shorter. A copy of it would still be too much.
letters = memory_limit = 32 << 20

# The record after these starts the second part of a read on all cores.
filler = record * ((2 << 20) // len(record))


def write_run(file, byte):
    if byte == b"\0":
        file.seek(zeros, os.SEEK_CUR)
    else:
        file.writelines([byte * (1 << 20)] * (letters >> 20))


def write(path, middle, run_at=None, byte=b"n"):
    with open(path, "wb") as file:
        file.write(filler + middle[:run_at])
        if run_at is not None:
            write_run(file, byte)
            file.write(middle[run_at:])
        file.write(filler)


def run(*arguments):
    command = [os.environ["PROGRAM"], "-n", "1", *arguments]
    result = subprocess.run(command, capture_output=True, text=True, timeout=50)
    peak = resource.getrusage(resource.RUSAGE_CHILDREN).ru_maxrss
    peak *= 1 if sys.platform == "darwin" else 1024
    assert peak < memory_limit, f"{arguments} took {peak >> 20} MB"
    return result


def expect(is_right, *paths):
    result = run("--verify", *paths)
    if is_right:
        row = "1" + "".join(f"\t0\t{os.path.getsize(path)}" for path in paths)
        assert (result.returncode, result.stdout.splitlines()[1:]) == (0, [row]), result
    else:
        assert (result.returncode, result.stdout) == (1, ""), result


def zeros_anywhere_in_a_record():
    write("whole.fq", record)
    for at in range(len(record)):
        write("zeros.fq", record, at, b"\0")
        expect(False, "zeros.fq")
        expect(False, "zeros.fq", "whole.fq")
        expect(False, "whole.fq", "zeros.fq")


def huge_name_or_separator():
    write("whole.fq", record)
    for at in 1, 2, 3, 4, 5, 11:
        write("huge.fq", record, at)
        is_in_identifier = at <= 3
        expect(True, "huge.fq")
        expect(not is_in_identifier, "huge.fq", "whole.fq")
        expect(not is_in_identifier, "whole.fq", "huge.fq")


def huge_names_beside_a_cut(byte):
    for path, ending in ("huge.fq", b"/1"), ("mate.fq", b"/2"), ("other.fq", b"/3"):
        with open(path, "wb") as file:
            file.write(b"@")
            write_run(file, byte)
            file.write(ending + record[3:])
    expect(byte != b"\0", "huge.fq", "mate.fq")
    expect(False, "huge.fq", "other.fq")


def huge_name_without_a_mate():
    write("huge.fq", record, 2)
    write("other.fq", record.replace(b"r", b"s"), 2)
    assert "aren't a pair" in run("--verify", "huge.fq", "other.fq").stderr


def huge_run_of_blank_lines():
    with open("blank.fq", "wb") as file:
        file.write(filler)
        write_run(file, b"\n")
    result = run("blank.fq")
    assert (result.returncode, result.stdout) == (1, ""), result
    assert f"blank lines from byte {len(filler)} on" in result.stderr, result


zeros_anywhere_in_a_record()
huge_name_or_separator()
huge_names_beside_a_cut(b"\0")
huge_names_beside_a_cut(b"n")
huge_name_without_a_mate()
huge_run_of_blank_lines()
