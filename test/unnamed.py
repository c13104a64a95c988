#!/usr/bin/env python3
"""Has another package hand its own type to a switch, in an interface that has the chosen name already."""
import os
from pathlib import Path

from harness import run, write

OPTIONS = [[], ["--whole-module"]]

DISC = """package dep

type disc struct{}

func (disc) Area() float64 { return 3 }
func (disc) Name() string  { return "disc" }

func New() interface {
	Area() float64
	Name() string
} {
	return disc{}
}
"""

SQUARE = """package main

import "air/dep"

type Shape interface{ Area() float64 }
type Square struct{}

func (Square) Area() float64 { return 1 }

func label(s Shape) string {
	switch s.(type) {
	case Square:
		return "square"
	default:
		return "unknown"
	}
}

func main() { println(label(Square{}), label(dep.New())) }
"""

REPORT = """Shape (main.go:5): 1 type, 1 switch

                      Square  nil
  label (main.go:11)  case 1  default

  label (main.go:11) stays: interface{Area() float64; Name() string} gets into the interface, and can't be given a method (main.go:19)
"""


def check_verdict():
    folder = Path("verdict")
    write(folder, {"go.mod": "module air\n\ngo 1.22\n", "dep/dep.go": DISC, "main.go": SQUARE})
    for options in OPTIONS:
        for names in [["--name", "label=Name"], []]:
            report = run(folder, os.environ["PROGRAM"], ".", *names, *options, "--write")
            assert report == REPORT, report


check_verdict()
