"""What the scripts that draw Go programs share."""
import os
import re
import subprocess
import sys
from collections import namedtuple
from contextlib import contextmanager

# `cells` maps each type, and "nil", to its cell. `stays` is the reason, or None for a move.
Row = namedtuple("Row", "family cells stays")


def seeds(last):
    """The usual seeds, or those from the command line's first to its last."""
    first, last = map(int, sys.argv[1:] or [0, last])
    return range(first, last + 1)


def write(folder, files):
    for name, text in files.items():
        (folder / name).parent.mkdir(parents=True, exist_ok=True)
        (folder / name).write_text(text)


def write_module(folder, files, name="drawn", go="1.22"):
    write(folder, {"go.mod": f"module {name}\n\ngo {go}\n"} | files)


def snapshot(folder, apart_from):
    """All the files in a tree, except those directly in one of its folders."""
    return {path: path.read_bytes() for path in folder.rglob("*") if path.is_file() and path.parent != folder / apart_from}


def run(folder, *command):
    return subprocess.run(command, cwd=folder, check=True, text=True, stdout=subprocess.PIPE).stdout


def go_run(folder):
    return run(folder, "go", "run", ".")


def report_on(folder, *options):
    """Runs $PROGRAM, and returns all that it printed."""
    return run(folder, os.environ["PROGRAM"], ".", *options)


def transpose(folder, *options):
    """Runs $PROGRAM, and returns the Row that it printed for each function."""
    families, cells, stays = {}, {}, {}
    for line in report_on(folder, *options).split("Other switches\n")[0].splitlines():
        if heading := re.match(r"(\w+) \(\S+\): ", line):
            family = heading[1]
        elif line.startswith("   "):
            types = line.split()
        elif row := re.match(r"  ([\w.]+) \(\S+\)  +(.*)", line):
            families[row[1]] = family
            cells.setdefault(row[1], {}).update(zip(types, re.split("  +", row[2]), strict=True))
        elif verdict := re.match(r"  ([\w.]+) \(\S+\) (?:moves to |stays: (.*))", line):
            stays[verdict[1]] = verdict[2]
        elif verdict := re.match(r"  All of them stay: (.*)", line):
            stays.update({function: verdict[1] for function in families if families[function] == family})
    return {function: Row(families[function], cells[function], stays[function]) for function in cells}


@contextmanager
def expect_same(folder, observe=go_run):
    """Yields what the module prints, and checks that it prints the same when the block has ended."""
    before = observe(folder)
    yield before
    for old, new in zip(before.splitlines(), observe(folder).splitlines(), strict=True):
        assert old == new, f"{folder} printed\n{old}\nand then\n{new}"


def rewrite(folder, *options, package=".", observe=go_run):
    """Rewrites one of a module's packages, which mustn't change what it prints. Returns that, and the rows."""
    with expect_same(folder, observe) as printed:
        rows = transpose(folder / package, "--write", *options)
    return printed, rows
