#!/usr/bin/env python3
"""Draws counters whose types are declared twice, for two builds, and runs $PROGRAM on code that counts.

Go itself is the reference. Both builds have to print the same afterward. A switch has to move if the
two declarations are alike, or if its variable only points to the counter.
To try more than the usual seeds, pass the first and the last.

In the templates, # is the function's number, and $ is its counter.
"""
import itertools
import random
from pathlib import Path

from harness import go_run, rewrite, run, seeds, write_module

MAIN = """package main

import "fmt"

type event interface{ isEvent() }
type delay struct{}
type cancel struct{}

func (delay) isEvent()  {}
func (cancel) isEvent() {}

type cell struct{ N int }
type frozen struct{ N int }
type box[T any] struct{ in T }

func (c *cell) add()  { c.N++ }
func (f frozen) add() { f.N++ }
func main()           {}
"""

ZERO = "func fresh#() (m meter#) { return }"

# Each has ways to count, the count, and declarations that allow those.
METERS = [
    (["$.add()", "bound := $.add; BEFORE bound()"], "$.N", [
        f"type meter# struct{{ N int }}; func (m *meter#) add() {{ m.N++ }}; {ZERO}",
        f"type meter# struct{{ N int }}; func (m meter#) add() {{ m.N++ }}; {ZERO}",
        f"type meter# struct{{ cell }}; {ZERO}",
        f"type meter# struct{{ cell }}; func (meter#) add() {{}}; {ZERO}",
        f"type meter# = cell; {ZERO}",
        f"type meter# = frozen; {ZERO}",
        "type meter# = *cell; func fresh#() meter# { return new(cell) }",
        "type meter# struct{ *cell }; func fresh#() meter# { return meter#{new(cell)} }",
        "type meter# struct{ N int; add func() }; func fresh#() meter# { return meter#{0, func() {}} }",
    ]),
    (["$[0]++", "for $[0] = range 3 {}"], "$[0]", [
        "type meter# map[int]int; func fresh#() meter# { return meter#{} }",
        "type meter# []int; func fresh#() meter# { return meter#{0} }",
        "type meter# = *[1]int; func fresh#() meter# { return new([1]int) }",
        f"type meter# [1]int; {ZERO}",
        f"type meter# = [2]int; {ZERO}",
    ]),
    (["$.N++", "at := &$.N; BEFORE *at++", "bump := func() { $.N++ }; BEFORE bump()"], "$.N", [
        f"type meter# cell; {ZERO}",
        "type meter# *cell; func fresh#() meter# { return new(cell) }",
        f"type meter# struct{{ inner# }}; type inner# struct{{ cell }}; {ZERO}",
        "type meter# struct{ inner# }; type inner# struct{ *cell }; func fresh#() meter# { return meter#{inner#{new(cell)}} }",
    ]),
]

# Each has the variable's type, its value, its counter, and whether it only points to that.
HOLDERS = [
    ("meter#", "fresh#()", "v", False),
    ("desk#", "desk#{fresh#()}", "v.in", False),
    ("[1]desk#", "[1]desk#{{fresh#()}}", "v[0].in", False),
    ("box[meter#]", "box[meter#]{fresh#()}", "v.in", False),
    ("*desk#", "&desk#{fresh#()}", "v.in", True),
    ("[]meter#", "[]meter#{fresh#()}", "v[0]", True),
]

# The clause counts, and then reads the variable, or returns it without naming it.
OPERATION = """
type desk# struct{{ in meter# }}

func op#(e event) (v {holder}) {{
	v = {value}
	{before}
	switch e.(type) {{
	case delay:
		{count}
		{after}
	}}
	return v
}}

func init() {{ v := op#(delay{{}}); fmt.Println("op#", {total}) }}
"""


def run_both_builds(folder):
    return go_run(folder) + run(folder, "go", "run", "-tags=debug", ".")


def check(seed):
    folder, rng = Path(f"counters{seed}"), random.Random(seed)
    files = {"main.go": MAIN, "off.go": "//go:build !debug\n\npackage main\n", "on.go": "//go:build debug\n\npackage main\n"}
    worlds = [(way, total, off, on) for ways, total, declarations in METERS
              for way in ways for off, on in itertools.product(declarations, repeat=2)]
    controls = []
    for index, (way, total, off, on) in enumerate(worlds):
        holder, value, counter, only_points = rng.choice(HOLDERS)
        before, _, count = way.rpartition("BEFORE")
        after = rng.choice(["", "return", f"fmt.Println({total})"])
        operation = OPERATION.format(holder=holder, value=value, before=before, count=count, after=after, total=total)
        for name, code in {"main.go": operation, "off.go": off, "on.go": on}.items():
            files[name] += code.replace("$", counter).replace("#", str(index)) + "\n"
        if off == on or only_points:
            controls.append(f"op{index}")
    write_module(folder, files)

    _, rows = rewrite(folder, observe=run_both_builds)
    for function, row in rows.items():
        assert not row.stays or function not in controls, f"{folder}: {function} stays: {row.stays}"
        assert not row.stays or row.stays.startswith("v doesn't have the same type in every build"), row.stays


for seed in seeds(1):
    check(seed)
