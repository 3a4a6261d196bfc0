"""Runs the built program, $PROGRAM."""
import os
import resource
import subprocess
import sys

program = os.path.abspath(os.environ["PROGRAM"])
memory_limit = 32 << 20


def command(*arguments):
    return [program, *map(str, arguments)]


def run(*arguments, stdout=subprocess.PIPE):
    return subprocess.run(command(*arguments), stdout=stdout, stderr=subprocess.PIPE, timeout=50)


def output(*arguments, stdout=subprocess.PIPE):
    """Returns what a run that has to succeed prints, unless `stdout` is a file to print to."""
    result = run(*arguments, stdout=stdout)
    assert result.returncode == 0, (arguments, result.returncode, result.stderr)
    return result.stdout


def plan(*arguments, save_as=None):
    """Returns the rows of the table, as numbers."""
    table = output(*arguments)
    if save_as:
        with open(save_as, "wb") as file:
            file.write(table)
    return [[int(cell) for cell in line.split(b"\t")] for line in table.splitlines()[1:]]


def refusal(*arguments):
    """Returns the message of a run that has to exit with 1, and print nothing else."""
    result = run(*arguments)
    assert (result.returncode, result.stdout) == (1, b""), (arguments, result.returncode, result.stderr)
    return result.stderr.decode()


def check_memory(title):
    """This covers every run that has ended. A run's peak counts what the script had when it began."""
    peak = resource.getrusage(resource.RUSAGE_CHILDREN).ru_maxrss
    peak *= 1 if sys.platform == "darwin" else 1024
    assert peak < memory_limit, f"{title} took {peak >> 20} MB"
