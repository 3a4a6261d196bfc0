#!/usr/bin/env python3
"""Runs README.md's job array on the built program, $PROGRAM.

Its sbatch only notes its arguments, and its bwa just copies its input.
"""
import os
import re
import subprocess
from pathlib import Path

from helpers.program import program

readme = (Path(__file__).resolve().parent.parent / "README.md").read_text()


def write_script(path, text):
    Path(path).write_text(text)
    os.chmod(path, 0o755)


path = os.path.abspath("commands") + os.pathsep + os.environ["PATH"]


def submit(reads, mates):
    """Returns the exit code, and the arguments of each call of sbatch."""
    Path("R1.fq.gz").write_text(reads)
    Path("R2.fq.gz").write_text(mates)
    Path("submitted").write_text("")
    command = re.search(r"```sh\n([^`]*sbatch[^`]*)", readme).group(1)
    run = subprocess.run(command, shell=True, env={**os.environ, "PATH": path}, capture_output=True, timeout=50)
    return run.returncode, Path("submitted").read_text()


def run_job():
    variables = {**os.environ, "PATH": path, "SLURM_ARRAY_TASK_ID": "2"}
    code = subprocess.run("./job.sh", env=variables, capture_output=True, timeout=50).returncode
    return code, Path("shard2.sam").read_text()


write_script("job.sh", re.search(r"#!.*\n# job\.sh\n[^`]*", readme).group())
os.mkdir("commands")
os.symlink(program, "commands/shardplan")
write_script("commands/bwa", '#!/bin/sh\n[ "$*" = "mem -p ref.fa -" ] && cat\n')
write_script("commands/sbatch", '#!/bin/sh\necho "$*" >> submitted\n')

# There's a job for each shard, and none for a pair that's refused or empty.
record = "@a\nA\n+\nI\n"
for count in 1, 2, 200, 201:
    assert submit(record * count, record * count) == (0, f"--array=1-{min(count, 200)} job.sh\n")
for reads, mates in (record, ""), ("", record), (record, "@b" + record[2:]):
    assert submit(reads, mates) == (1, "")

assert submit("", "") == (0, "")
assert Path("plan.tsv").read_text() == "shard\tstart\tend\tmate_start\tmate_end\n"

# The files' contents decide whether they're compressed, and not their names.
Path("R1.fq.gz").write_text("@a/1\nA\n+\nI\n@b/1\nC\n+\nI\n")
Path("R2.fq.gz").write_text("@a/2\nG\n+\nI\n@b/2\nT\n+\nI\n")
subprocess.run("commands/shardplan -n 2 R1.fq.gz R2.fq.gz > plan.tsv", shell=True, check=True)
assert run_job() == (0, "@b/1\nC\n+\nI\n@b/2\nT\n+\nI\n")

Path("R2.fq.gz").write_text("@a/2\nG\n+\nI\n@c/2\nT\n+\nI\n")
assert run_job() == (1, "")
