#!/usr/bin/env python3
"""Has reflection bring a type to a switch, and checks that $PROGRAM leaves it the case that it had.

Go itself is the reference. Each way has a program of its own, since one would affect another.
"""
from pathlib import Path

from harness import rewrite, write_module

PROGRAM = """package main

import ("bytes"; "encoding/gob"; "fmt"; "reflect")

type Event interface{ isEvent() }
type Delay struct{ N int }
type Strike struct{ N int }

func (Delay) isEvent()  {}
func (Strike) isEvent() {}

func op(e Event) {
	switch e.(type) {
	case Delay, *Strike:
		fmt.Println("known")
	case nil:
		fmt.Println("nil")
	default:
		fmt.Println("default")
	}
}

var of, typeOf = reflect.ValueOf, reflect.TypeOf

func resend(e Event) Event {
	var wire bytes.Buffer
	var got []Event
	gob.NewEncoder(&wire).Encode([]Event{e})
	gob.NewDecoder(&wire).Decode(&got)
	return got[0]
}

func main() { WAY }
"""

WAYS = [
    "gob.Register(&Delay{}); op(resend(Delay{}))",
    'for _, x := range []any{Strike{}} { gob.RegisterName("s", x) }; op(resend(&Strike{}))',
    "var s struct{ E Event }; of(&s).Elem().Field(0).Set(of(&Delay{})); op(s.E)",
    "es := []Event{nil}; of(es).Index(0).Set(of(struct{ Delay }{})); op(es[0])",
    "op(reflect.Append(of([]Event{}), of(&Delay{})).Interface().([]Event)[0])",
    "m := map[int]Event{}; of(m).SetMapIndex(of(0), of(&Delay{})); op(m[0])",
    "c := make(chan Event, 1); of(c).Send(of(&Delay{})); op(<-c)",
    "of(op).Call([]reflect.Value{of(&Delay{})})",
    "f := reflect.MakeFunc(typeOf(resend), func([]reflect.Value) []reflect.Value { return []reflect.Value{of(&Delay{})} })\n"
    "op(f.Interface().(func(Event) Event)(nil))",
    "op(reflect.New(typeOf(Delay{})).Interface().(Event))",
    "op(of([]Delay{{}}).Index(0).Addr().Interface().(Event))",
    "op(reflect.Zero(reflect.PointerTo(typeOf(Delay{}))).Interface().(Event))",
    "e, _ := of(&Strike{}).Elem().Interface().(Event); op(e)",
    "e, _ := of(struct{ S Strike }{}).Field(0).Interface().(Event); op(e)",
]


def check(name, way):
    folder = Path(name)
    write_module(folder, {"main.go": PROGRAM.replace("WAY", way)})
    printed, rows = rewrite(folder)
    return printed.strip(), bool(rows["op"].stays)


def check_module(name, way):
    """Has the family in a library, and does the rest in an importer."""
    folder, split = Path(name), PROGRAM.index("var of")
    imports = 'import ("bytes"; "encoding/gob"; "fmt"; "reflect")'
    write_module(folder, {
        "lib/lib.go": PROGRAM[:split].replace("main", "lib").replace(imports, 'import "fmt"').replace("op(", "Op("),
        "main.go": 'package main\n\nimport ("bytes"; "encoding/gob"; . "drawn/lib"; "reflect")\n\nvar op = Op\n'
                   + PROGRAM[split:].replace("WAY", way),
    })
    printed, rows = rewrite(folder, "--whole-module", package="lib")
    return printed.strip(), bool(rows["Op"].stays)


for index, way in enumerate(WAYS):
    assert check(f"way{index}", way) == ("default", True), way
    assert check_module(f"module{index}", way) == ("default", True), way

# Reflection that only looks is no reason to stay.
looking = "_ = reflect.DeepEqual(of(&Strike{}).Elem().Kind(), 0); op(any(Delay{}).(Event))"
assert check("looking", looking) == ("known", False)
assert check_module("looking_importer", looking) == ("known", False)
