#!/usr/bin/env python3
"""Runs README.md's examples and its job array on the built program, $PROGRAM.

Its sbatch only notes its arguments, and its bwa just copies its input.
"""
import os
import re
import subprocess
from pathlib import Path

from helpers.bgzf import block_of
from helpers.program import plan, program

readme = (Path(__file__).resolve().parent.parent / "README.md").read_text()


def write_script(path, text):
    Path(path).write_text(text)
    os.chmod(path, 0o755)


path = os.path.abspath("commands") + os.pathsep + os.environ["PATH"]


def shell(line, **variables):
    environment = {**os.environ, "PATH": path, **variables}
    return subprocess.run(line, shell=True, env=environment, capture_output=True, text=True, timeout=50)


def submit(reads, mates):
    """Returns the exit code, and the arguments of each call of sbatch."""
    Path("R1.fq").write_text(reads)
    Path("R2.fq").write_text(mates)
    Path("submitted").write_text("")
    code = shell(re.search(r"```sh\n([^`]*sbatch[^`]*)", readme).group(1)).returncode
    return code, Path("submitted").read_text()


def run_job():
    code = shell("./job.sh", SLURM_ARRAY_TASK_ID="2").returncode
    return code, Path("shard2.sam").read_text()


write_script("job.sh", re.search(r"#!.*\n# job\.sh\n[^`]*", readme).group())
os.mkdir("commands")
os.symlink(program, "commands/shardplan")
write_script("commands/bwa", '#!/bin/sh\n[ "$*" = "mem -p ref.fa -" ] && cat\n')
write_script("commands/sbatch", '#!/bin/sh\necho "$*" >> submitted\n')

# Each example prints just what's shown, and the files that they make fill four shards.
examples = re.findall(r"^\$ (.*)\n((?:[^$`].*\n)*)", readme, re.MULTILINE)
assert len(examples) == 6, examples
for line, shown in examples:
    result = shell(line)
    assert (result.returncode, result.stdout, result.stderr) == (0, shown, ""), result

assert submit(Path("R1.fq").read_text(), Path("R2.fq").read_text()) == (0, "--array=1-4 job.sh\n")

# There's a job for each shard, and none for a pair that's refused or empty.
record = "@a\nA\n+\nI\n"
for count in 1, 2, 200, 201:
    assert submit(record * count, record * count) == (0, f"--array=1-{min(count, 200)} job.sh\n")
for reads, mates in (record, ""), ("", record), (record, "@b" + record[2:]):
    assert submit(reads, mates) == (1, "")

assert submit("", "") == (0, "")
assert Path("plan.tsv").read_text() == "shard\tstart\tend\tmate_start\tmate_end\n"

# The files' contents decide whether they're compressed, and not their names.
for store in bytes, lambda text: block_of(text) + block_of(b""):
    Path("R1.fq").write_bytes(store(b"@a/1\nA\n+\nI\n@b/1\nC\n+\nI\n"))
    Path("R2.fq").write_bytes(store(b"@a/2\nG\n+\nI\n@b/2\nT\n+\nI\n"))
    plan("-n", 2, "R1.fq", "R2.fq", save_as="plan.tsv")
    assert run_job() == (0, "@b/1\nC\n+\nI\n@b/2\nT\n+\nI\n")

    Path("R2.fq").write_bytes(store(b"@a/2\nG\n+\nI\n@c/2\nT\n+\nI\n"))
    assert run_job() == (1, "")
