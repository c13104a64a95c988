#!/usr/bin/env python3
"""Runs $PROGRAM on a package far larger than an airline's. Pass the two sizes to try a larger one."""
import os
import subprocess
import sys
from pathlib import Path

TYPES, SWITCHES = map(int, sys.argv[1:] or [100, 100])

kinds = "package ops\n\ntype disruption interface{ isDisruption() }\n"
for kind in range(TYPES):
    kinds += f"\ntype kind{kind} struct{{ n int }}\n\nfunc (kind{kind}) isDisruption() {{}}\n"
    kinds += f"\nvar sample{kind} disruption = kind{kind}{{}}\n"
Path("kinds.go").write_text(kinds)

for op in range(SWITCHES):
    cases = "".join(f"case kind{kind}:\nreturn v.n + extra + {op}\n" for kind in range(TYPES))
    Path(f"op{op}.go").write_text(
        f"package ops\n\nfunc op{op}(d disruption, extra int) int {{\n"
        f"switch v := d.(type) {{\n{cases}}}\nreturn 0\n}}\n"
    )

# One switch has to be picked out from all the others, since its move would change the order of these.
Path("first.go").write_text(
    "package ops\n\nvar first = cost(kind0{})\nvar rate = len(make([]int, 3))\n\n"
    "func cost(d disruption) int {\nswitch d.(type) {\ncase kind0:\nreturn rate\n}\nreturn 0\n}\n"
)

# Every other switch is given an exported name, and one a name that's taken.
names = [f"--name=op{op}=Op{op}" for op in range(1, SWITCHES, 2)] + ["--name=op0=n"]
preview = subprocess.run([os.environ["PROGRAM"], ".", *names], check=True, text=True, stdout=subprocess.PIPE).stdout
assert preview.count("moves to the method Op") == SWITCHES // 2
assert preview.count("stays: the name n is taken") == 1

command = [os.environ["PROGRAM"], ".", "--diff", "--write"]
report = subprocess.run(command, check=True, text=True, stdout=subprocess.PIPE).stdout
assert report.count("moves to the method") == SWITCHES
assert report.count("would be initialized in another order") == 1
assert Path("kinds.go").read_text().count("return v.n + extra") == TYPES * SWITCHES
