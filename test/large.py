#!/usr/bin/env python3
"""Runs $PROGRAM on a package far larger than an airline's. Pass the two sizes to try a larger one."""
import sys
from pathlib import Path

from harness import report_on, write

TYPES, SWITCHES = map(int, sys.argv[1:] or [100, 100])

kinds = "package ops\n\ntype disruption interface{ isDisruption() }\n"
for kind in range(TYPES):
    kinds += f"\ntype kind{kind} struct{{ n int }}\n\nfunc (kind{kind}) isDisruption() {{}}\n"
    kinds += f"\nvar sample{kind} disruption = kind{kind}{{}}\n"
files = {"kinds.go": kinds}

for op in range(SWITCHES):
    cases = "".join(f"case kind{kind}:\nreturn v.n + extra + {op}\n" for kind in range(TYPES))
    files[f"op{op}.go"] = (
        f"package ops\n\nfunc op{op}(d disruption, extra int) int {{\n"
        f"switch v := d.(type) {{\n{cases}}}\nreturn 0\n}}\n"
    )

# One switch has to be picked out from all the others, since its move would change the order of these.
files["first.go"] = (
    "package ops\n\nvar first = cost(kind0{})\nvar rate = len(make([]int, 3))\n\n"
    "func cost(d disruption) int {\nswitch d.(type) {\ncase kind0:\nreturn rate\n}\nreturn 0\n}\n"
)
folder = Path(".")
write(folder, files)

# Every other switch is given an exported name, and one a name that's taken.
names = [f"--name=op{op}=Op{op}" for op in range(1, SWITCHES, 2)] + ["--name=op0=n"]
preview = report_on(folder, *names)
assert preview.count("moves to the method Op") == SWITCHES // 2
assert preview.count("stays: the name n is taken") == 1

report = report_on(folder, "--diff", "--write")
assert report.count("moves to the method") == SWITCHES
assert report.count("would be initialized in another order") == 1
assert Path("kinds.go").read_text().count("return v.n + extra") == TYPES * SWITCHES
