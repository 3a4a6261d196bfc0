#!/usr/bin/env python3
"""Runs the built program, $PROGRAM, on files that have a huge valid line, or a huge run of blank ones."""
import filecmp

from helpers.huge_files import expect_plan, expect_refusal, filler, huge_names_beside_a_cut, record, write, write_run
from helpers.program import check_memory, output, plan, refusal


def huge_name_or_separator():
    write("whole.fq", record)
    for at in 1, 2, 3, 4, 5, 11:
        write("huge.fq", record, at)
        is_in_identifier = at <= 3
        expect_plan("huge.fq")
        expect = expect_refusal if is_in_identifier else expect_plan
        expect("huge.fq", "whole.fq")
        expect("whole.fq", "huge.fq")


def huge_name_without_a_mate():
    write("huge.fq", record, 2)
    write("other.fq", record.replace(b"r", b"s"), 2)
    assert "aren't a pair" in expect_refusal("huge.fq", "other.fq")


def huge_name_in_a_pair_that_is_extracted():
    write("whole.fq", record)
    write("huge.fq", record, 5)
    for paths, stream_at in (["huge.fq", "whole.fq"], 5), (["whole.fq", "huge.fq"], len(record) + 5):
        write("expected", filler + 2 * record + filler, len(filler) + stream_at)
        plan("-n", 1, *paths, save_as="plan.tsv")
        with open("stream", "wb") as file:
            output("--plan", "plan.tsv", "--extract", 1, *paths, stdout=file)
        check_memory(paths)
        assert filecmp.cmp("stream", "expected", shallow=False)


def huge_run_of_blank_lines():
    with open("blank.fq", "wb") as file:
        file.write(filler)
        write_run(file, b"\n")
    message = refusal("-n", 1, "blank.fq")
    check_memory("blank lines")
    assert f"blank lines from byte {len(filler)} on" in message, message


huge_name_or_separator()
huge_names_beside_a_cut(b"n")
huge_name_without_a_mate()
huge_name_in_a_pair_that_is_extracted()
huge_run_of_blank_lines()
