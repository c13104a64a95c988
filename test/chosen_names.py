#!/usr/bin/env python3
"""Gives a method a name that other code could notice, and checks that the program does the same after.

Go itself is the reference. Where a switch stays, the script also adds the method by hand, to see that
the name really would have changed what's printed.
"""
from pathlib import Path

from harness import go_run, rewrite, write, write_module

LIBRARY = """package lib

type Event interface{ isEvent() }
type Delay struct{ N int }
type Notes map[string]string

func (Delay) isEvent() {}
func (Notes) isEvent() {}

func Op(e Event) RESULT {
	switch e.(type) {
	default:
		return VALUE
	}
}
"""

MAIN = """package main

import (. "drawn/lib"; "fmt"; IMPORTS)

type lamp struct{}

func (lamp) Show() string { return "lamp" }

func main() {
	var e Event = Delay{}
	Op(e)
	fmt.Println(func() any { WAY }())
}
"""

# Neither of these imports the library, and only the second names the method.
HELPERS = {
    "relay/relay.go": 'package relay\n\nimport "drawn/probe"\n\nfunc Pass(x any) bool { return probe.Shows(x) }\n',
    "probe/probe.go": "package probe\n\nfunc Shows(x any) bool { _, ok := x.(interface{ Show() string }); return ok }\n",
}

TEXT, BYTES, YES = ("string", '"op"'), ("[]byte", '[]byte("1")'), ("bool", "true")
JSON = ("([]byte, error)", '[]byte("1"), nil')

# Each has a name, the method's result, the program's imports, and its code.
NOTICED = [
    ("String", TEXT, "", "return e"),
    ("Error", TEXT, "", "return []Event{e}"),
    ("GoString", TEXT, "", 'return fmt.Sprintf("%#v", struct{ E Event }{e})'),
    ("MarshalJSON", JSON, '"encoding/json"', "b, _ := json.Marshal(e); return string(b)"),
    ("Timeout", YES, '"os"', "return os.IsTimeout(struct{ error; Delay }{})"),
    ("Show", TEXT, '"drawn/relay"', "return relay.Pass(e)"),
    ("Show", TEXT, "", "_, ok := e.(interface{ Show() string }); return ok"),
    ("Show", TEXT, "", "type panel struct{ lamp }; return struct{ Delay; panel }{}.Show()"),
    ("Show", TEXT, '"reflect"', "return reflect.TypeOf(e).NumMethod()"),
    ("Show", TEXT, '"reflect"', 'return reflect.ValueOf(e).MethodByName("Sh" + "ow").IsValid()'),
    ("Show", TEXT, '"os"; "text/template"',
     'return template.Must(template.New("").Parse("{{.Show}}")).Execute(os.Stdout, Notes{"Show": "key"})'),
]

UNNOTICED = [
    ("Show", TEXT, '"encoding/json"', "b, _ := json.Marshal(e); return []any{e, b, lamp{}.Show()}"),
    ("Name", TEXT, '"os"', "_, err := os.Stat(``); return []any{e, err}"),
    ("String", TEXT, "", "return Op(e)"),
    ("String", BYTES, "", "return e"),
    ("Show", YES, '"drawn/relay"', "return relay.Pass(e)"),
    ("Draw", TEXT, '"drawn/relay"', "return relay.Pass(e)"),
    ("show", TEXT, '"reflect"', "return reflect.TypeOf(e).NumMethod()"),
]


def check(folder, name, returned, imports, way):
    """Returns whether the switch stayed, and whether the name makes a difference."""
    result, value = returned
    write_module(folder, HELPERS | {
        "lib/lib.go": LIBRARY.replace("RESULT", result).replace("VALUE", value),
        "main.go": MAIN.replace("IMPORTS", imports).replace("WAY", way),
    })
    before, rows = rewrite(folder, "--whole-module", "--name", f"Op={name}", package="lib")
    stays = rows["Op"].stays
    if not stays:
        assert f"func (Delay) {name}() {result} " in (folder / "lib/lib.go").read_text(), way
        return False, False

    assert stays.startswith(f"the name {name} could "), stays
    methods = "".join(f"func ({kind}) {name}() {result} {{ return {value} }}\n" for kind in ["Delay", "Notes"])
    write(folder, {"lib/by_hand.go": f"package lib\n\n{methods}"})
    return True, go_run(folder) != before


for index, case in enumerate(NOTICED):
    assert check(Path(f"noticed{index}"), *case) == (True, True), case
for index, case in enumerate(UNNOTICED):
    assert check(Path(f"unnoticed{index}"), *case) == (False, False), case
