#!/usr/bin/env python3
"""Draws programs with comments in every gap between their words, and rewrites them with $PROGRAM.

Each comment has to be in the package afterward, unless it's a dropped case's own. One that's outside
the switch has to be in its own file, once, and `go generate` has to do the same.
To try more than the usual seeds, pass the first and the last.

In the templates, # is the family's number.
"""
import itertools
import os
import random
import re
from collections import Counter
from pathlib import Path

from harness import report_on, rewrite, run, seeds, transpose, write_module

EVENTS = """package main

type Event interface{ isEvent() }
type Delay struct{ Minutes int }
type Cancel struct{}

func (Delay) isEvent()  {}
func (Cancel) isEvent() {}
"""

DIRECTIVE = """package main

//go:generate echo generated
import "fmt"

func show(e Event) {
	switch e.(type) {
	case Delay:
		fmt.Println("late")
	}
}

func main() { show(Delay{}); show(Cancel{}) }
"""

DIRECTIVE_REPORT = """Event (ev.go:3): 2 types, 1 switch

                    Delay   Cancel  nil
  show (main.go:7)  case 1  -       -

  show (main.go:7) moves to the method show

Rewrote ev.go, main.go.
"""

NOTES = """package main

import (
	"fmt"
	// TODO: switch to slog
	"log" // keep stderr
)

type retired interface{ Retired() }

func show(e Event) {
	switch e.(type) { // keep in step with the wire format
	case retired:
		println("never")
	case Delay:
		log.Print("late")
	}
}

func main() { show(Delay{}); show(Cancel{}); fmt.Println("done") }
"""

NOTES_REPORT = """Event (ev.go:3): 2 types, 1 switch

                     Delay   Cancel  nil
  show (main.go:12)  case 2  -       -

  show (main.go:12) moves to the method show; case 1 can never run, and is dropped

Rewrote ev.go, main.go.
"""

WORLDS = 150

# Some of these are dropped when they lose their last use, and some become blank.
IMPORTS = {'"fmt"': "fmt . Sprint ( )", 'str "strings"': 'str . Clone ( "" )', '"log"': "log . Flags ( )",
           '"drawn/far#"': "far# . Size", '"unicode"': "unicode . MaxRune"}

FAMILY = """type event# interface { isEvent# ( ) }
type delay# struct { }
func ( delay# ) isEvent# ( ) { }
type cancel# struct { }
func ( cancel# ) isEvent# ( ) { }"""

LIVE_CASES = [["case delay# :", "case cancel# :", "case nil :"], ["case delay# , nil :"], ["default :"], []]
DEAD_CASES = ["case interface { retired ( ) } :", "case interface { gone ( ) } , interface { lost ( ) } :"]
ENDINGS = ["", "return", "break"]

# A line can end after these without ending its statement.
OPENERS = ["import", "switch", "case", "(", "{", ",", ":=", "."]


class Writer:
    """Writes a file. `kept` says where each comment has to be afterward: "file", "package" or None."""

    def __init__(self, rng, numbers):
        self.rng, self.numbers, self.text, self.kept = rng, numbers, "", {}
        self.density = rng.choice([0.05, 0.15, 0.4])

    def maybe(self, form, where):
        if self.rng.random() < self.density:
            name = f"note{next(self.numbers)}"
            self.text, self.kept[name] = self.text + form.format(name), where

    def above(self, indent, where):
        for form in ["// {}\n", "/* {}\n*/\n"] + ([] if indent else ["//go:generate echo {}\n"]):
            self.maybe("\t" * indent + form, where)

    def apart(self, indent, where):
        self.maybe("\t" * indent + "// {}\n\n", where)

    def line(self, indent, words, where, end="\n"):
        self.above(indent, where)
        self.text += "\t" * indent
        for word in words.split():
            if not re.search(r"//go:.*\n\Z", self.text[-50:]):  # See check_formatting.
                self.maybe("/* {} */ ", where)
            self.text += word + " "
            if word in OPENERS:
                self.maybe("// {}\n" + "\t" * (indent + 1), where)
        self.maybe("/* {} */ ", where)
        self.maybe("// {}", where)
        self.text += end

    def imports(self, specs):
        self.line(0, "package main", "file")
        while specs:
            size = self.rng.choice([1, 1, 2, 3])
            group, specs = specs[:size], specs[size:]
            self.apart(0, "file")
            if size == 1 and self.rng.random() < 0.7:
                self.line(0, f"import {group[0]}", "file")
                continue
            self.line(0, "import (", "file")
            self.maybe("\t//go:generate echo {}\n", "file")  # This one doesn't run.
            for spec in group:
                self.apart(1, "file")
                self.line(1, spec, "file")
            self.closing(0, ")", "file")

    def closing(self, indent, bracket, where):
        self.maybe("\t" * (indent + 1) + "// {}\n", where)
        self.text += "\t" * indent + bracket + "\n"

    def switch(self, uses):
        cases = self.rng.choice(LIVE_CASES) + self.rng.sample(DEAD_CASES, self.rng.choice([1, 2]))
        self.rng.shuffle(cases)
        self.line(1, self.rng.choice(["switch e . ( type ) {", "switch _ = 0 ; ( e ) . ( type ) {"]), "package")
        self.maybe("\t\t// {}\n", "package")
        for case in cases:
            where = None if case in DEAD_CASES else "package"
            self.apart(1, "package")
            self.line(1, case, where)
            for statement in [f"_ = {use}" for use in uses if case == cases[0] or self.rng.random() < 0.5]:
                self.line(2, statement, where)
            self.line(2, self.rng.choice(ENDINGS), where)
        self.above(1, "package")
        self.text += "\t"
        self.maybe("/* {} */ ", "package")
        self.text += "}\n"


def draw_world(rng, numbers):
    """Returns the writers of a family's file, and of its switch's."""
    kinds, ops = Writer(rng, numbers), Writer(rng, numbers)
    own, moved = rng.sample(list(IMPORTS), rng.choice([0, 1, 2])), rng.sample(list(IMPORTS), rng.randint(1, 4))
    kinds.imports(own)
    for line in FAMILY.splitlines() + [f"var _ = {IMPORTS[spec]}" for spec in own]:
        kinds.text += "\n"
        kinds.line(0, line, "file")
    ops.imports(moved)
    ops.line(0, "func op# ( e event# ) {", "file")
    ops.switch([IMPORTS[spec] for spec in moved])
    for spec in rng.sample(moved, rng.choice([0, 1])):
        ops.line(1, f"_ = {IMPORTS[spec]}", "file")
    ops.closing(0, "}", "file")
    return kinds, ops


def build_and_generate(folder):
    run(folder, "go", "build", "-o", os.devnull)
    return run(folder, "go", "generate")


def check(seed):
    folder, rng, numbers = Path(f"comments{seed}"), random.Random(seed), itertools.count()
    files, writers = {"main.go": "package main\n\nfunc main() {}\n"}, {}
    for index in range(WORLDS):
        writers[f"kinds{index}.go"], writers[f"ops{index}.go"] = draw_world(rng, numbers)
        for name in [f"kinds{index}.go", f"ops{index}.go"]:
            files[name] = writers[name].text.replace("far#", f"far{index % 20}").replace("#", str(index))
        files[f"far{index % 20}/far.go"] = f"package far{index % 20}\n\nconst Size = 1\n"
    write_module(folder, files)

    _, rows = rewrite(folder, observe=build_and_generate)
    assert len(rows) == WORLDS and not any(row.stays for row in rows.values()), f"{folder} kept a switch"
    found = {name: Counter(re.findall(r"note\d+", (folder / name).read_text())) for name in writers}
    anywhere = set().union(*found.values())
    for name, writer in writers.items():
        for comment, where in writer.kept.items():
            is_kept = {"file": found[name][comment] == 1, "package": comment in anywhere, None: True}[where]
            assert is_kept, f"{folder} lost {comment} from {name}, which was\n{files[name]}"


def rewritten(folder, code, expected):
    write_module(folder, {"ev.go": EVENTS, "main.go": code}, name="air")
    report = report_on(folder, "--write")
    assert report == expected, report
    run(folder, "go", "vet", ".")
    return (folder / "main.go").read_text()


def check_examples():
    code = rewritten(Path("directive"), DIRECTIVE, DIRECTIVE_REPORT)
    assert "\n//go:generate echo generated\n" in code, code
    assert run(Path("directive"), "go", "generate") == "generated\n"

    code = rewritten(Path("notes"), NOTES, NOTES_REPORT)
    for comment in ["// TODO: switch to slog", "// keep stderr", "// keep in step with the wire format"]:
        assert code.count(comment) == 1, code


def check_formatting():
    """go/format would indent, outdent or join each of these directives, so no move can be made."""
    directive = "//go:generate echo more\n"
    for index, (before, after) in enumerate([
        ('\t"fmt"\n', f'{directive}\t"fmt"\n'),
        ("\tcase Delay:\n", f"\tcase Delay:\n{directive}"),
        ("\tcase Delay:\n", f"\t{directive}\tcase Delay:\n"),
        (" // keep stderr\n", f" /* keep stderr */\n\t{directive}"),
        ("func main()", f"var _ = fmt. // c\n\tSprint\n\n{directive}/* c */ var _ = 0\n\nfunc main()"),
    ]):
        folder = Path(f"formatting{index}")
        write_module(folder, {"ev.go": EVENTS, "main.go": NOTES.replace(before, after)}, name="air")
        stays = transpose(folder, "--write")["show"].stays
        assert stays and stays.startswith("formatting would change the meaning of a directive in "), f"{after}: {stays}"


for seed in seeds(1):
    check(seed)
check_examples()
check_formatting()
