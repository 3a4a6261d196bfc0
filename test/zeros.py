#!/usr/bin/env python3
"""Runs the built program, $PROGRAM, on files that have a huge run of zeros.

A download that has lost a part leaves one, with no line end in it.
"""
from helpers.huge_files import expect_refusal, huge_names_beside_a_cut, record, write


def zeros_anywhere_in_a_record():
    write("whole.fq", record)
    for at in range(len(record)):
        write("zeros.fq", record, at, b"\0")
        expect_refusal("zeros.fq")
        expect_refusal("zeros.fq", "whole.fq")
        expect_refusal("whole.fq", "zeros.fq")


zeros_anywhere_in_a_record()
huge_names_beside_a_cut(b"\0")
