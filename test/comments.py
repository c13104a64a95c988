#!/usr/bin/env python3
"""Checks that $PROGRAM keeps comments, and that a generator still runs once."""
import os
from pathlib import Path

from harness import run, write

EVENTS = """package main

type Event interface{ isEvent() }
type Delay struct{ Minutes int }
type Cancel struct{}

func (Delay) isEvent()  {}
func (Cancel) isEvent() {}
"""

DIRECTIVE = """package main

//go:generate echo generated
import "fmt"

func show(e Event) {
	switch e.(type) {
	case Delay:
		fmt.Println("late")
	}
}

func main() { show(Delay{}); show(Cancel{}) }
"""

DIRECTIVE_REPORT = """Event (ev.go:3): 2 types, 1 switch

                    Delay   Cancel  nil
  show (main.go:7)  case 1  -       -

  show (main.go:7) moves to the method show

Rewrote ev.go, main.go.
"""

NOTES = """package main

import (
	"fmt"
	// TODO: switch to slog
	"log" // keep stderr
)

type retired interface{ Retired() }

func show(e Event) {
	switch e.(type) { // keep in step with the wire format
	case retired:
		println("never")
	case Delay:
		log.Print("late")
	}
}

func main() { show(Delay{}); show(Cancel{}); fmt.Println("done") }
"""

NOTES_REPORT = """Event (ev.go:3): 2 types, 1 switch

                     Delay   Cancel  nil
  show (main.go:12)  case 2  -       -

  show (main.go:12) moves to the method show; case 1 can never run, and is dropped

Rewrote ev.go, main.go.
"""


def rewritten(folder, code, expected):
    write(folder, {"go.mod": "module air\n\ngo 1.22\n", "ev.go": EVENTS, "main.go": code})
    report = run(folder, os.environ["PROGRAM"], ".", "--write")
    assert report == expected, report
    run(folder, "go", "vet", ".")
    return (folder / "main.go").read_text()


def check_examples():
    code = rewritten(Path("directive"), DIRECTIVE, DIRECTIVE_REPORT)
    assert "\n//go:generate echo generated\n" in code, code
    assert run(Path("directive"), "go", "generate") == "generated\n"

    code = rewritten(Path("notes"), NOTES, NOTES_REPORT)
    for comment in ["// TODO: switch to slog", "// keep stderr", "// keep in step with the wire format"]:
        assert code.count(comment) == 1, code


check_examples()
