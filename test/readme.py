#!/usr/bin/env python3
"""Runs README.md's examples in order, with $PROGRAM as the release, and checks what it shows of them."""
import os
import re
import shutil
from pathlib import Path

from harness import run

PROJECT, HERE = Path(__file__).resolve().parent.parent, Path(".")

shutil.copytree(PROJECT / "example", "example")
Path("out").mkdir()
Path("out/transpose").symlink_to(os.environ["PROGRAM"])

build, *blocks = re.findall(r"^```(\w+)\n(.*?)^```$", (PROJECT / "README.md").read_text(), re.M | re.S)
assert build == ("sh", "stet release -o out/transpose\n") and blocks
for language, text in blocks:
    if language == "sh":
        printed = run(HERE, "sh", "-ec", text)
    elif language == "text":
        assert text in printed, f"README.md shows\n{text}but it printed\n{printed}"
    else:
        code = "".join(path.read_text() for path in HERE.glob("tmp/example/*.go"))
        assert all(declaration in code for declaration in text.split("\n\n")), code
