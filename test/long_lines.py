#!/usr/bin/env python3
"""Runs the built program, $PROGRAM, on files that have a huge valid line, or a huge run of blank ones."""
import filecmp
import os
import subprocess

from huge_files import check_memory, expect, filler, huge_names_beside_a_cut, record, run, write, write_run


def huge_name_or_separator():
    write("whole.fq", record)
    for at in 1, 2, 3, 4, 5, 11:
        write("huge.fq", record, at)
        is_in_identifier = at <= 3
        expect(True, "huge.fq")
        expect(not is_in_identifier, "huge.fq", "whole.fq")
        expect(not is_in_identifier, "whole.fq", "huge.fq")


def huge_name_without_a_mate():
    write("huge.fq", record, 2)
    write("other.fq", record.replace(b"r", b"s"), 2)
    assert "aren't a pair" in run("--verify", "huge.fq", "other.fq").stderr


def huge_name_in_a_pair_that_is_extracted():
    write("whole.fq", record)
    write("huge.fq", record, 5)
    for paths, stream_at in (["huge.fq", "whole.fq"], 5), (["whole.fq", "huge.fq"], len(record) + 5):
        write("expected", filler + 2 * record + filler, len(filler) + stream_at)
        with open("plan.tsv", "w") as file:
            file.write(run(*paths).stdout)
        with open("stream", "wb") as file:
            command = [os.environ["PROGRAM"], "--plan", "plan.tsv", "--extract", "1", *paths]
            subprocess.run(command, stdout=file, timeout=50, check=True)
        check_memory(paths)
        assert filecmp.cmp("stream", "expected", shallow=False)


def huge_run_of_blank_lines():
    with open("blank.fq", "wb") as file:
        file.write(filler)
        write_run(file, b"\n")
    result = run("blank.fq")
    assert (result.returncode, result.stdout) == (1, ""), result
    assert f"blank lines from byte {len(filler)} on" in result.stderr, result


huge_name_or_separator()
huge_names_beside_a_cut(b"n")
huge_name_without_a_mate()
huge_name_in_a_pair_that_is_extracted()
huge_run_of_blank_lines()
