"""Runs the built program for the scripts beside this file, and reads its report."""
import os
import re
import subprocess
from collections import namedtuple

# One coder's figures in a row. `range` is as it's printed, such as "exact" or "10-20".
Saving = namedtuple("Saving", "likely percent range low high")

# `savings` is by coder, and is empty if the row is unknown. A folder's name ends with a slash.
Row = namedtuple("Row", "size read savings use name")

# A line of a plan.
Step = namedtuple("Step", "saves so_far at_least coder folder")

# `rows` is the table above its total, and `notes` is the sentences below it. Without --need, `plan`
# is empty and `verdict` is None.
Report = namedtuple("Report", "rows total notes plan verdict")


def start(*arguments, **environment):
    command = [os.environ["PROGRAM"], *map(str, arguments)]
    pipe = subprocess.PIPE
    return subprocess.Popen(command, stdout=pipe, stderr=pipe, text=True, env=os.environ | environment)


def finish(process):
    """Returns what the program printed. It must have had no problem."""
    output, problems = process.communicate()
    assert (process.returncode, problems) == (0, ""), (process.returncode, output, problems)
    return output


def run(*arguments, **environment):
    return finish(start(*arguments, **environment))


def report(*arguments, **environment):
    return parse(run(*arguments, "--bytes", **environment))


def parse(output):
    """Reads what the program prints with --bytes."""
    table, notes, *rest = [part.splitlines() for part in output.split("\n\n")]
    *rows, total = map(parse_row, table[1:])
    [verdict] = rest.pop() if rest else [None]
    plan = [parse_step(line) for line in rest[0][1:]] if rest else []
    return Report(rows, total, notes, plan, verdict)


def cells(line):
    return re.split("  +", line.strip())


def parse_row(line):
    size, read, *figures, use, name = cells(line)
    savings = {}
    if "unknown" not in figures:
        savings = {"quick": parse_saving(*figures[:3]), "thorough": parse_saving(*figures[3:])}
    return Row(int(size), int(read), savings, use, name)


def parse_saving(likely, percent, shown_range):
    low, high = [likely, likely] if shown_range == "exact" else shown_range.split("-")
    return Saving(int(likely), percent, shown_range, int(low), int(high))


def parse_step(line):
    saves, so_far, at_least, coder, folder = cells(line)
    return Step(int(saves), int(so_far), int(at_least), coder, folder)
