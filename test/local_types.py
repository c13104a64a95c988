#!/usr/bin/env python3
"""Declares a type in each kind of clause, in each kind of function, and runs $PROGRAM on them all.

Go itself is the reference. A clause prints a number for its type, which is new if the type is. The
numbers have to be the same afterward, and a switch has to move unless its type could be changed.
"""
import itertools
from pathlib import Path

from harness import rewrite, write_module

MAIN = """package main

import "fmt"

type event interface{ isEvent() }
type late interface{ late() }
type delay struct{}
type storm struct{ delay }
type cancel struct{}
type board struct{}
type box[T any] struct{}

func (delay) isEvent()  {}
func (cancel) isEvent() {}
func (delay) late()     {}

var numbers = map[any]int{}

func note(key any) {
	if numbers[key] == 0 {
		numbers[key] = len(numbers) + 1
	}
	fmt.Print(" ", numbers[key])
}

func try(name string, calls ...func(event)) {
	fmt.Print(name)
	for _, call := range calls {
		for _, e := range []event{nil, delay{}, storm{}, cancel{}} {
			call(e)
		}
	}
	fmt.Println()
}

func main() {}
"""

# Each has its name in the grid, its declaration and its instances. # is the function's number.
FUNCTIONS = [
    ("op#", "func op#(e event) { SWITCH }", ["op#"]),
    ("op#", "var op# = func(e event) { SWITCH }", ["op#"]),
    ("board.op#", "func (board) op#(e event) { SWITCH }", ["board{}.op#"]),
    ("op#", "func op#[T any](e event) { SWITCH }", ["op#[int]", "op#[bool]"]),
    ("op#", "func op#[_ any](e event) { func() { SWITCH }() }", ["op#[int]", "op#[bool]"]),
    ("box.op#", "func (*box[_]) op#(e event) { SWITCH }", ["new(box[int]).op#", "new(box[bool]).op#"]),
]

# The last clause of each has the declaration, and is taken by these.
CLAUSES = [
    ("case delay:", ["delay"]),
    ("case nil:", ["nil"]),
    ("case delay, cancel:", ["delay", "cancel"]),
    ("case nil, cancel:", ["nil", "cancel"]),
    ("case late:", ["delay", "storm"]),
    ("case storm: case late:", ["delay"]),
    ("case late: case storm, cancel:", ["cancel"]),
    ("case late: case storm, delay:", []),
    ("case late: default:", ["nil", "cancel"]),
    ("case late, nil: default:", ["cancel"]),
    ("case any: default:", ["nil"]),
]

NEW_TYPES = [
    "type key struct{}; note(key{})",
    "type (same = int; key int); note(key(same(1)))",
    "type key interface{}; note((*key)(nil))",
    "if true { type key struct{}; note([1]key{}) }",
    "func() { type key struct{}; note(key{}) }()",
]
OLD_TYPES = ["type key = struct{ n int }; note(key{})", "type _ int; note(struct{}{})"]

code, is_at_risk = MAIN, {}
for index, (function, (clauses, takers), body) in enumerate(itertools.product(FUNCTIONS, CLAUSES, NEW_TYPES + OLD_TYPES)):
    name, declaration, instances = function
    declaration = declaration.replace("SWITCH", f"switch e.(type) {{ {clauses} {body} }}")
    code += f'\n{declaration}\nfunc init() {{ try("{name}", {", ".join(instances)}) }}\n'.replace("#", str(index))
    is_moved = set(takers) - {"nil"}
    is_at_risk[name.replace("#", str(index))] = body in NEW_TYPES and is_moved and len(takers) * len(instances) > 1

folder = Path("program")
write_module(folder, {"main.go": code})
_, rows = rewrite(folder)
for name, must_stay in is_at_risk.items():
    reason = rows[name].stays and rows[name].stays.rsplit(" (", 1)[0]
    assert reason == ("key wouldn't be the same type afterward" if must_stay else None), f"{name}: {reason}"
