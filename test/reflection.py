#!/usr/bin/env python3
"""Has reflection bring a type to a switch, and checks that $PROGRAM leaves it the case that it had.

Go itself is the reference. Each way has a program of its own, since one would affect another.
"""
from pathlib import Path

from harness import expect_same, run, transpose, write

PROGRAM = """package main

import ("bytes"; "encoding/gob"; "fmt"; "reflect")

type Event interface{ isEvent() }
type Delay struct{ N int }
type Strike struct{ N int }

func (Delay) isEvent()  {}
func (Strike) isEvent() {}

func op(e Event) {
	switch e.(type) {
	case Delay, *Strike:
		fmt.Println("known")
	case nil:
		fmt.Println("nil")
	default:
		fmt.Println("default")
	}
}

var of, typeOf = reflect.ValueOf, reflect.TypeOf

func resend(e Event) Event {
	var wire bytes.Buffer
	var got []Event
	gob.NewEncoder(&wire).Encode([]Event{e})
	gob.NewDecoder(&wire).Decode(&got)
	return got[0]
}

func main() { WAY }
"""

WAYS = [
    "gob.Register(&Delay{}); op(resend(Delay{}))",
]


def check(name, way):
    folder = Path(name)
    write(folder, {"go.mod": "module drawn\n\ngo 1.22\n", "main.go": PROGRAM.replace("WAY", way)})
    before = run(folder, "go", "run", ".")
    stays = transpose(folder, "--write")["op"].stays
    expect_same(way, before, run(folder, "go", "run", "."))
    return before.strip(), bool(stays)


for index, way in enumerate(WAYS):
    assert check(f"way{index}", way) == ("default", True), way
