#!/usr/bin/env python3
"""Runs the built program, $PROGRAM, on files that have a huge line.

A download that has lost a part leaves a run of zeros, with no line end in it.
"""
import os
import resource
import subprocess
import sys

record = b"@r1 c\nACG\n+\nIII\n"
zeros = 128 << 20

# The record after these starts the second part of a read on all cores.
filler = record * ((2 << 20) // len(record))


def write(path, middle, zeros_at=None):
    with open(path, "wb") as file:
        file.write(filler + middle[:zeros_at])
        if zeros_at is not None:
            file.seek(zeros, os.SEEK_CUR)
            file.write(middle[zeros_at:])
        file.write(filler)


def run(*arguments):
    command = [os.environ["PROGRAM"], "-n", "1", *arguments]
    result = subprocess.run(command, capture_output=True, text=True, timeout=50)
    peak = resource.getrusage(resource.RUSAGE_CHILDREN).ru_maxrss
    peak *= 1 if sys.platform == "darwin" else 1024
    assert peak < zeros // 2, f"{arguments} took {peak >> 20} MB"
    return result


def expect(is_right, *paths):
    result = run("--verify", *paths)
    if is_right:
        row = "1" + "".join(f"\t0\t{os.path.getsize(path)}" for path in paths)
        assert (result.returncode, result.stdout.splitlines()[1:]) == (0, [row]), result
    else:
        assert (result.returncode, result.stdout) == (1, ""), result


def zeros_anywhere_in_a_record():
    write("whole.fq", record)
    for at in range(len(record)):
        write("zeros.fq", record, at)
        is_in_identifier, is_ignored = at in (1, 2, 3), at in (4, 5, 11)
        expect(is_in_identifier or is_ignored, "zeros.fq")
        expect(is_ignored, "zeros.fq", "whole.fq")
        expect(is_ignored, "whole.fq", "zeros.fq")


def huge_names_beside_a_cut():
    for path, ending in ("zeros.fq", b"/1"), ("mate.fq", b"/2"), ("other.fq", b"/3"):
        with open(path, "wb") as file:
            file.write(b"@")
            file.seek(zeros)
            file.write(ending + record[3:])
    expect(True, "zeros.fq", "mate.fq")
    expect(False, "zeros.fq", "other.fq")


def huge_name_without_a_mate():
    write("zeros.fq", record, 2)
    write("other.fq", record.replace(b"r", b"s"), 2)
    assert "aren't a pair" in run("--verify", "zeros.fq", "other.fq").stderr


zeros_anywhere_in_a_record()
huge_names_beside_a_cut()
huge_name_without_a_mate()
