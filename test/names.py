#!/usr/bin/env python3
"""Draws programs whose imports, variables and types compete for a few names, and runs $PROGRAM on them.

Everything has a Say of its own, so a name that comes to mean something else still compiles, and
prints something else. To try more than the usual seeds, pass the first and the last.
"""
import random
from pathlib import Path

from harness import rewrite, seeds, write, write_module

WORLDS = 100
PACKAGES = ["d", "radar"]
NAMES = PACKAGES + ["d2", "d3", "e", "s", "v", "radar2", "result", "done"]

KINDS = """package main

import ({own_first} "drawn/d"; {own_second} "drawn/radar")

type event# interface{{ isEvent#(); Say() string }}
type delay# struct{{}}

func (delay#) isEvent#()   {{}}
func (delay#) Say() string {{ return "delay" + {own_first}.Say() + {own_second}.Say() }}
"""

BARE_KIND = """package main

type strike# struct{{}}

func (strike#) isEvent#()   {{}}
func (strike#) Say() string {{ return "strike" }}
"""

OPERATION = """package main

import ("fmt"; {first} "drawn/d"; {second} "drawn/radar")

func op#({operand} event#, {parameter} voice) string {{
	switch {binding} := {subject}.(type) {{
	case nil:
	{clause}:
		{local} := voice("local")
		fmt.Println("op#", {first}.Say(), {second}.Say(), {operand}.Say(), {parameter}.Say(), {binding}.Say(), {local}.Say())
		if {parameter} == "" {{
			return {first}.Say()
		}}
	}}
	return {parameter}.Say()
}}

func init() {{ fmt.Println(op#(delay#{{}}, "parameter"), op#(strike#{{}}, ""), op#(nil, "nil")) }}
"""

MAIN = """package main

type voice string

func (v voice) Say() string { return string(v) }
func main()                 {}
"""


def draw_blanks(rng):
    roles = ["first", "second", "operand", "parameter", "binding", "local"]
    blanks = dict(zip(roles, rng.sample(NAMES, len(roles))))
    blanks["own_first"], blanks["own_second"] = rng.sample(NAMES, 2)
    blanks["subject"] = rng.choice(["{}", "event#({})"]).format(blanks["operand"])
    blanks["clause"] = rng.choice(["case delay#", "case strike#", "case delay#, strike#", "default"])
    return blanks


def check(seed):
    folder, rng = Path(f"names{seed}"), random.Random(seed)
    write_module(folder, {"main.go": MAIN})
    for name in PACKAGES:
        write(folder / name, {"say.go": f'package {name}\n\nfunc Say() string {{ return "{name}" }}\n'})
    for index in range(WORLDS):
        blanks = draw_blanks(rng)
        for name, template in {"kinds": KINDS, "bare": BARE_KIND, "op": OPERATION}.items():
            write(folder, {f"{name}{index}.go": template.format(**blanks).replace("#", str(index))})
    _, rows = rewrite(folder)
    assert len(rows) == WORLDS and not any(row.stays for row in rows.values()), f"{folder} kept a switch"


for seed in seeds(1):
    check(seed)
