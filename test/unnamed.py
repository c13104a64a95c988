#!/usr/bin/env python3
"""Has another package hand its own type to a switch, in an interface that has the chosen name already.

Go itself is the reference. However the value comes, and whatever the options are, the switch has to
stay and the program print the same. In the templates, # is the family's number.
"""
import itertools
from pathlib import Path

from harness import report_on, rewrite, write_module

OPTIONS = [[], ["--whole-module"]]

DISC = """package dep

type disc struct{}

func (disc) Area() float64 { return 3 }
func (disc) Name() string  { return "disc" }

func New() interface {
	Area() float64
	Name() string
} {
	return disc{}
}
"""

SQUARE = """package main

import "air/dep"

type Shape interface{ Area() float64 }
type Square struct{}

func (Square) Area() float64 { return 1 }

func label(s Shape) string {
	switch s.(type) {
	case Square:
		return "square"
	default:
		return "unknown"
	}
}

func main() { println(label(Square{}), label(dep.New())) }
"""

REPORT = """Shape (main.go:5): 1 type, 1 switch

                      Square  nil
  label (main.go:11)  case 1  default

  label (main.go:11) stays: interface{Area() float64; Name() string} gets into the interface, and can't be given a method (main.go:19)
"""

# $I is the interface that the other package uses.
INTERFACES = ["interface{ Area#() int; Name#() string }", "interface{ Areal#; Name#() string }", "Alias#", "Named#"]

DEP = """
type disc# struct{}
type Areal# interface{ Area#() int }
type Alias# = interface{ Area#() int; Name#() string }
type Named# interface{ Area#() int; Name#() string }
type Shop# struct{ Top $I }

func (disc#) Area#() int    { return 3 }
func (disc#) Name#() string { return "disc" }
func (Shop#) Make() $I      { return disc#{} }

var One# $I = disc#{}

func New#() $I             { return disc#{} }
func Two#() (int, $I)      { return 0, disc#{} }
func All#() []$I           { return []$I{disc#{}} }
func Open#() Shop#         { return Shop#{disc#{}} }
func Address#() *$I        { return &One# }
func Each#(visit func($I)) { visit(disc#{}) }
func Maker#() any          { return New# }
func Owner#() any          { return Shop#{} }
"""

FAMILY = """
type shape# interface{ Area#() int }
type square# struct{}
type twin# interface{ Area#() int; Name#() string }

func (square#) Area#() int { return 1 }

func label#(s shape#) string {
	switch s.(type) {
	case square#:
		return "square"
	default:
		return "unknown"
	}
}

func op#(s shape#) { fmt.Println("label#", label#(s)) }
func init()        { op#(square#{}); $WAY }
"""

# The verdict on each of these says that a type gets into the interface.
PLAIN_WAYS = [
    "op#(dep.New#())", "op#(dep.One#)", "op#(dep.Open#().Top)", "op#(dep.Shop#{}.Make())", "op#(*dep.Address#())",
    "_, s := dep.Two#(); op#(s)", "for _, s := range dep.All#() { op#(s) }", "var t twin# = dep.New#(); op#(t)",
]

# So does that on these, where $O is how our own code writes the same interface.
SPELLED_WAYS = [
    "var s $O = dep.New#(); op#(s)",
    "dep.Each#(func(s $O) { op#(s) })",
    "var all []$O = dep.All#(); op#(all[0])",
    "op#(dep.Maker#().(func() $O)())",
    "type maker interface{ Make() $O }; op#(dep.Owner#().(maker).Make())",
]
SPELLINGS = ["interface{ Area#() int; Name#() string }", "interface{ shape#; Name#() string }"]

# These may stay for any reason.
ROUNDABOUT_WAYS = [
    "op#(dep.New#().(shape#))",
    "op#(dep.New#().(twin#))",
    "op#(*(*twin#)(dep.Address#()))",
    "type sub interface{ shape#; Name#() string }; op#((*(*sub)(dep.Address#())).(shape#))",
    "var s interface{ shape#; Name#() string } = dep.New#(); op#(s.(shape#))",
    "var s interface{ Name#() string } = dep.New#(); op#(s.(twin#))",
]

# No outside type gets to these, so they have to move.
CONTROLS = [
    "_ = dep.New#().(twin#)",
    "var s interface{ shape# } = square#{}; op#(s)",
    "var s shape# = square#{}; if s, ok := s.(interface{ shape#; Round() }); ok { op#(s) }",
]


def check_ways(folder, is_named, options):
    spelled = [way.replace("$O", spelling) for way in SPELLED_WAYS for spelling in SPELLINGS]
    worlds = list(itertools.product(INTERFACES, PLAIN_WAYS + ROUNDABOUT_WAYS))
    worlds += itertools.product(INTERFACES[:-1], spelled + CONTROLS)
    dep, main, names = "package dep\n", 'package main\n\nimport ("air/dep"; "fmt")\n\nfunc main() {}\n', []
    for index, (interface, way) in enumerate(worlds):
        dep += DEP.replace("$I", interface).replace("#", str(index))
        main += FAMILY.replace("$WAY", way).replace("#", str(index))
        names += [f"--name=label{index}={'Title' if way in CONTROLS else 'Name'}{index}"]
    write_module(folder, {"dep/dep.go": dep, "main.go": main}, name="air")
    _, rows = rewrite(folder, *options, *(names if is_named else []))
    for index, (interface, way) in enumerate(worlds):
        stays = rows[f"label{index}"].stays
        assert bool(stays) == (way not in CONTROLS), f"{folder}: {interface}, {way}: {stays}"
        assert way not in PLAIN_WAYS + spelled or " gets into the interface, " in stays, f"{folder}: {way}: {stays}"


def check_verdict():
    folder = Path("verdict")
    write_module(folder, {"dep/dep.go": DISC, "main.go": SQUARE}, name="air")
    for options in OPTIONS:
        for names in [["--name", "label=Name"], []]:
            report = report_on(folder, *names, *options, "--write")
            assert report == REPORT, report


for index, (is_named, options) in enumerate(itertools.product([True, False], OPTIONS)):
    check_ways(Path(f"ways{index}"), is_named, options)
check_verdict()
