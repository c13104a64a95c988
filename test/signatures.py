#!/usr/bin/env python3
"""Puts types that lead back to the family in the signatures of new methods, and runs $PROGRAM on them.

Go's compiler is the reference, since it refuses more than go/types does. The program has to build
and print the same afterward. In the templates, # is the family's number.
"""
import itertools
from pathlib import Path

from harness import rewrite, write_module

MAIN = """package main

import "fmt"

type box[T any] struct{ in T }
type giver[T any] interface{ give() T }
type list[T any] = []T

func main() {}
"""

FAMILY = """
type event# interface{ isEvent#() }
type notice# interface{ isNotice#() }
type delay# struct{}

func (delay#) isEvent#()  {}
func (delay#) isNotice#() {}

type sub# interface{ event# }
type same# event#
type timed# = interface{ event#; late() int }
type taker# interface{ take(timed#) }

func other#(e event#) { switch e.(type) { case delay#: fmt.Println("other#") } }
func init()           { other#(delay#{}) }
"""

# A method of the family would be part of each of these, or of a type inside it.
CIRCULAR = ["interface{ event# }", "interface{ event#; late() int }", "interface{ sub# }", "interface{ same# }",
            "timed#", "interface{ taker# }"]
HARMLESS = ["event#", "sub#", "taker#", "interface{ notice# }", "interface{ isEvent#() }", "interface{ cause() event# }"]

WRAPPERS = ["$", "*$", "[]$", "[1]$", "map[int]$", "chan $", "func(...$)", "func() $", "struct{ in $ }",
            "interface{ get() $ }", "box[$]", "giver[$]", "list[$]"]

# Each has the type $ in its method's signature.
USES = [
    'func op#(e event#, p $) { switch e.(type) { case delay#: fmt.Println("op#", p) } }; func init() { op#(delay#{}, *new($)) }',
    "func op#(e event#) (r $) { switch e.(type) { case delay#: return *new($) }; return }; func init() { op#(delay#{}) }",
]

# It's no obstacle in a clause that stays behind, or in a variable that the clause declares.
SPARED = [
    "func op#(e event#, p timed#) { switch e.(type) { case nil: _ = p; case delay#: } }",
    "func op#(e event#) { switch v := e.(type) { case timed#: v.late() } }; func (delay#) late() int { return 0 }",
    "type held# struct{ in timed# }; func op#(e event#, p held#) { switch e.(type) { case delay#: _ = p } }",
]

# No one clause is at fault in these. The first has two moves, which can't both be made.
TANGLED = [
    "func op#(e event#, p interface{ notice# }) { switch e.(type) { case delay#: _ = p } }\n"
    "func post#(n notice#, p timed#) { switch n.(type) { case delay#: _ = p } }",
    'func op#(e event#) timed# { switch e.(type) { default: panic("never") } }',
]


def check(folder, worlds):
    """Returns the verdict on each world's `op`. Its `other` has to move."""
    code = "".join(f"{FAMILY}{world}\n".replace("#", str(index)) for index, world in enumerate(worlds))
    write_module(folder, {"main.go": MAIN + code}, go="1.24")
    _, rows = rewrite(folder)
    assert not any(rows[f"other{index}"].stays for index in range(len(worlds))), f"{folder} kept too much"
    return [rows[f"op{index}"].stays for index in range(len(worlds))]


def worlds_with(types):
    return [use.replace("$", wrapper.replace("$", t)) for t, wrapper, use in itertools.product(types, WRAPPERS, USES)]


circular, harmless = worlds_with(CIRCULAR), worlds_with(HARMLESS) + SPARED
for world, stays in zip(circular, check(Path("circular"), circular)):
    assert " is a type that a method's signature couldn't name " in (stays or ""), f"{world}: {stays}"
for world, stays in zip(harmless, check(Path("harmless"), harmless)):
    assert not stays, f"{world}: {stays}"
check(Path("tangled"), TANGLED)
