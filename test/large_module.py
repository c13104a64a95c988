#!/usr/bin/env python3
"""Runs --whole-module on a module far larger than an airline's. Pass a number of importers to try a larger one."""
import sys
from pathlib import Path

from harness import transpose, write_module

IMPORTERS = int(sys.argv[1]) if sys.argv[1:] else 400
KINDS = SWITCHES = 20

ops = "package ops\n\ntype Disruption interface{ disruption() }\ntype Notice interface{ Post() }\n"
for kind in range(KINDS):
    ops += f"\ntype Kind{kind} struct{{}}\n\nfunc (Kind{kind}) disruption() {{}}\nfunc (Kind{kind}) Post() {{}}\n"
for op in range(SWITCHES):
    ops += f"\nfunc Op{op}(d Disruption) {{ switch d.(type) {{ case Kind{op}: println() }} }}\n"
ops += "\nfunc Post(n Notice) { switch n.(type) { case Kind0: println() } }\n"
files = {"ops/ops.go": ops, "ops/ops_test.go": "package ops\n"}

# Each importer depends on the one before, and its external test on all the others.
for n in range(IMPORTERS):
    uses = "".join(f'func Use{i}() {{ ops.Op{i}(ops.Kind{i}{{}}); fmt.Println("{i}") }}\n' for i in range(KINDS))
    before = f'; _ "air/desk{n - 1}"' if n else ""
    files[f"desk{n}/desk.go"] = (f'package desk{n}\n\nimport ("air/ops"; "fmt"{before})\n\n{uses}'
                                 "func Show(d ops.Disruption) { switch d.(type) { case ops.Kind1: } }\n")
    files[f"desk{n}/own_test.go"] = f'package desk{n}\n\nimport _ "testing"\n'
    files[f"desk{n}/outer_test.go"] = f'package desk{n}_test\n\nimport _ "air/desk{IMPORTERS - 1}"\n'
    files[f"desk{n}/desk_plan9.go"] = f'package desk{n}\n\nfunc beep() {{ Use0() }}\n'
    files[f"crew{n}/crew.go"] = "package crew\n\nvar broken int = true\n"

# One move has to be picked out from the others, since it would break the last importer.
files["zone/zone.go"] = ('package zone\n\nimport "air/ops"\n\ntype memo struct{}\n\n'
                         "func (memo) Post() {}\n\nvar _ ops.Notice = memo{}\n")
write_module(Path("module"), files, name="air")

rows = transpose(Path("module/ops"), "--whole-module", "--diff", "--write")
assert len(rows) == SWITCHES + 1 + IMPORTERS
assert [name for name, row in rows.items() if not row.stays] == [f"Op{op}" for op in range(SWITCHES)]
assert "../zone/zone.go" in rows["Post"].stays
