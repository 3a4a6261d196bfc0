#!/usr/bin/env python3
"""Runs the built program, $PROGRAM, on files that have a huge line.

A download that has lost a part leaves a run of zeros, with no line end in it.
"""
import os
import resource
import subprocess
import sys

record = b"@r1 c\nACG\n+\nIII\n"
zeros = 128 << 20

# The record after these starts the second part of a read on all cores.
filler = record * ((2 << 20) // len(record))


def write(path, middle, zeros_at=None):
    with open(path, "wb") as file:
        file.write(filler + middle[:zeros_at])
        if zeros_at is not None:
            file.seek(zeros, os.SEEK_CUR)
            file.write(middle[zeros_at:])
        file.write(filler)


def run(*arguments):
    command = [os.environ["PROGRAM"], "-n", "1", *arguments]
    result = subprocess.run(command, capture_output=True, text=True, timeout=50)
    peak = resource.getrusage(resource.RUSAGE_CHILDREN).ru_maxrss
    peak *= 1 if sys.platform == "darwin" else 1024
    assert peak < zeros // 2, f"{arguments} took {peak >> 20} MB"
    return result


def zeros_in_dna():
    write("zeros.fq", record, 7)
    assert "the DNA has something other" in run("--verify", "zeros.fq").stderr


def huge_name_without_a_mate():
    write("zeros.fq", record, 2)
    write("other.fq", record.replace(b"r", b"s"), 2)
    assert "aren't a pair" in run("--verify", "zeros.fq", "other.fq").stderr


zeros_in_dna()
huge_name_without_a_mate()
