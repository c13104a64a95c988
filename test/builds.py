#!/usr/bin/env python3
"""Draws packages whose declarations differ from build to build, and rewrites them with $PROGRAM.

Go itself is the reference. With each set of tags, and with the tests or without, the package has to
build and print the same afterward. To try more than the usual seeds, pass the first and the last.

Each package has many families. In the templates, # is the family's number.
"""
import random
from collections import defaultdict
from pathlib import Path

from harness import rewrite, run, seeds, write, write_module

WORLDS = 80
TAGS = ["", "red", "blue", "red,blue"]
CONSTRAINTS = ["red", "!red", "blue", "!blue", "red && blue", "red || !blue"]

FAMILY = """
type event# interface{ isEvent#() }
type delay# struct{ base# }
type strike# struct{}
type base# struct{ *root# }
type root# struct{}
type late# = delay#
type news# = event#
type helper# struct{}

func (delay#) isEvent#()  {}
func (strike#) isEvent#() {}
func (helper#) rebook#()  {}

var rate# = len(os.Args)

func op#(e event#) string {
	handle := open#()
	switch e.(type) {
	case interface{ rebook#(); refund#() }:
		return "both"
	case rebookable#:
		return "rebookable"
	case delay#, storm#:
		return fmt.Sprintf("%T %v", handle, rate#)
	}
	return fmt.Sprint("none ", handle)
}

func tell#(n news#) string { return op#(n) }
func all#() string         { return fmt.Sprint("op# ", op#(nil), op#(delay#{}), op#(strike#{}), op#(storm#{})) }
func init()                { fmt.Println(all#(), early#, extra#()) }

type storm# struct {
	strike#
	part#
}
"""

# Every build has one of each list, which is usually the first.
ALTERNATIVES = [
    ["type rebookable# interface{ rebook#() }", "type rebookable# interface{ refund#() }", "type rebookable# = any"],
    ["type part# struct{}", "type part# struct{ helper# }", "type part# = helper#", "type part# int"],
    ["func open#() int { return 1 }", "func open#() int8 { return 1 }", "var open# = func() any { return 1 }"],
    ["var early# = 0", "var early# = all#()", "const early# = 1"],
    ["func extra#() any { return 0 }", "func extra#() any { return tell#(&late#{}) }",
     "func extra#() any { return op#(struct{ delay# }{}) }"],
]
RECEIVERS = ["delay#", "late#", "strike#", "base#", "*base#", "root#", "*root#"]


def draw_world(rng):
    """Returns pairs of a place and its code. A place is a constraint, "test", or "" for every build."""
    world = [("", FAMILY)]
    for usual, *others in ALTERNATIVES:
        if rng.random() < 0.15:
            constraint = rng.choice(CONSTRAINTS)
            world += [(constraint, rng.choice(others)), (f"!({constraint})", usual)]
        else:
            world.append(("", usual))
    for method in ["rebook#", "refund#"]:
        if rng.random() < 0.4:
            place = rng.choice(CONSTRAINTS + ["", "test", "test"])
            world.append((place, f"func ({rng.choice(RECEIVERS)}) {method}() {{}}"))
    return world


def run_every_build(folder):
    printed = ""
    for tags in TAGS:
        for build in [["build"], ["test", "-c", "-vet=off"]]:
            run(folder, "go", *build, f"-tags={tags}", "-o", "built")
            printed += "".join(f"{build[0]} -tags={tags}: {line}\n" for line in run(folder, "./built").splitlines())
    return printed


def check(seed):
    folder, rng = Path(f"builds{seed}"), random.Random(seed)
    code, controls = defaultdict(str), []
    for index in range(WORLDS):
        world = draw_world(rng)
        for place, template in world:
            code[place] += template.replace("#", str(index)) + "\n"
        if not any(place for place, _ in world):
            controls.append(f"op{index}")
    write_module(folder, {
        "main.go": f'package main\n\nimport ("fmt"; "os")\n{code.pop("")}\nfunc main() {{}}\n',
        "main_test.go": f'package main\n\nimport "testing"\n\n{code.pop("test", "")}\nfunc Test(*testing.T) {{}}\n',
    })
    write(folder, {f"a{i}.go": f"//go:build {place}\n\npackage main\n\n{code[place]}" for i, place in enumerate(code)})

    _, rows = rewrite(folder, observe=run_every_build)
    assert controls and not any(rows[function].stays for function in controls), f"{folder} kept one of {controls}"


for seed in seeds(1):
    check(seed)
