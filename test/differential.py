#!/usr/bin/env python3
"""Writes random Go programs, rewrites each with $PROGRAM, and checks that it prints the same.

Go itself is the reference. Each function is called with nil, every type, and nil pointers.
To try more than the usual seeds, pass the first and the last.
"""
import random
import re
from pathlib import Path

from harness import expect_same, report_on, seeds, write_module

FUNCTIONS = 150

KINDS = """package main

type disruption interface{ isDisruption() }
type sized interface{ size() int }
type named interface {
	disruption
	name() string
}

type base struct{}

func (base) isDisruption() {}

type delay struct {
	base
	n int
}
type diversion struct{ n int }
type cancellation struct{ n int }
type storm struct{ delay }
type logged struct{ disruption }
type strike []int

func (diversion) isDisruption()     {}
func (*cancellation) isDisruption() {}
func (strike) isDisruption()        {}
func (d delay) size() int           { return d.n }
func (s strike) size() int          { return len(s) }
func (diversion) name() string      { return "diversion" }
func (*cancellation) name() string  { return "cancellation" }
func (c *cancellation) size() int   { return c.n }

var values = []disruption{nil, delay{n: 1}, &diversion{2}, (*diversion)(nil), &cancellation{3},
	(*cancellation)(nil), storm{delay{n: 4}}, logged{delay{n: 5}}, logged{}, strike{6}, strike(nil)}
"""

DRIVER = """package main

import "fmt"

type tally struct {
	n     int
	slots [2]int
}

func (t *tally) add(n int) { t.n += n }

var later []func()

func show(xs ...any) {
	for _, x := range xs {
		if _, ok := x.(disruption); ok {
			x = fmt.Sprintf("%T", x)
		}
		fmt.Print(x, " ")
	}
}

func noisy(d disruption) disruption { show("evaluated"); return d }
func pair(n int) (int, string)      { return n, "pair" }

func try(name string, call func(disruption, int)) {
	for i, d := range values {
		for n := 0; n < 3; n++ {
			func() {
				defer func() { show(recover()) }()
				show(name, i, n)
				call(d, n)
			}()
			for _, f := range later {
				f()
			}
			later = nil
			fmt.Println()
		}
	}
}
"""

PATTERNS = ["nil", "delay", "*diversion", "*cancellation", "storm", "logged", "strike", "sized",
            "named", "any", "interface{ name() string }"]
HAVE_N = ["delay", "*diversion", "*cancellation", "storm"]
RESULTS = {
    "": ["return"],
    "int": ["return n", "return t.n/(n+1)"],
    "(int, string)": ["return pair(n)", 'return n, strings.Repeat("x", 2)'],
    "(r int, s string)": ["return", "{ r++; return }", "return pair(r)", 'return n, "named"'],
    "tally": ["return t", "return tally{n: n}"],
}


class Function:
    def __init__(self, rng):
        self.rng = rng
        self.results = rng.choice(list(RESULTS))
        self.in_loop = rng.random() < 0.3

    def leave(self):
        return self.rng.choice(RESULTS[self.results])

    def statement(self, binding, patterns, depth):
        rng = self.rng
        choices = [
            f"show({rng.randrange(1000)})", "show(n, t)", "show(d)", "n++", "n = 12/(n+1)/(n+1)",
            "t.add(n)", "t.slots[1] += n", "show(t.slots[:])", "bump()", "show(fmt.Sprint(n))",
            "later = append(later, func() { show(n) })", "later = append(later, func() { n++; show(n) })",
            "{ n := n + 5; show(n) }", "// a comment", "show(`raw\n\ttext`)", "d = values[3]",
            f"if n == {rng.randrange(3)} {{ {self.leave()} }}", "if n == 1 { break }",
            "for range t.slots { if n > 0 { break }; continue }", 'if n == 2 { panic("two") }',
            "switch { case n > 0: break; default: show(0) }", "func() { defer show(n); return }()",
        ]
        if self.in_loop:
            choices += ["if n == 0 { continue }", "later = append(later, func() { show(i) })"]
        if binding:
            choices += [f"show({binding})", f"later = append(later, func() {{ show({binding}) }})"] * 2
            if len(patterns) == 1 and patterns[0] in HAVE_N:
                choices += [f"show({binding}.n)", f"{binding}.n++; show({binding}.n)"] * 2
            elif patterns == ["sized"]:
                choices += [f"show({binding}.size())"] * 4
            elif len(patterns) != 1:
                choices += [f"{binding} = nil; show({binding})"]
        if binding == "d":
            choices.remove("d = values[3]")
        elif depth == 0:
            choices.append(self.switch(depth + 1))
        return rng.choice(choices)

    def switch(self, depth):
        rng = self.rng
        binding = rng.choice(["", "v", "d"] if depth == 0 else ["", "w"])
        patterns = rng.sample(PATTERNS, rng.randint(1, 7))
        clauses = [[]] if rng.random() < 0.6 else []
        while patterns:
            size = rng.choice([1, 1, 2, 3])
            clauses.append(patterns[:size])
            patterns = patterns[size:]
        rng.shuffle(clauses)
        always_leaves = rng.random() < 0.4
        text = ""
        for index, clause in enumerate(clauses):
            body = [f"show({binding})"] if binding and index == 0 else []
            body += [self.statement(binding, clause, depth) for _ in range(rng.randrange(4))]
            if self.results != "(r int, s string)" and rng.random() < 0.15:
                body.append('n, more := n+1, "more"; show(n, more)')
            if always_leaves or rng.random() < 0.2:
                body.append(self.leave())
            text += ("case " + ", ".join(clause) if clause else "default") + ":\n" + "\n".join(body) + "\n"
        init = rng.choice(["", "", "show(n); ", "n := n + 1; "])
        operand = "noisy(d)" if init else rng.choice(["d", "d", "(d)", "noisy(d)"])
        if init.startswith("n :="):
            operand = "values[(n%3+3)%3]"
        return f"switch {init}{binding + ' := ' if binding else ''}{operand}.(type) {{\n{text}}}"

    def source(self, name):
        rng = self.rng
        body = self.switch(0)
        if self.in_loop:
            tail = "show(i)" if rng.random() < 0.3 else ""
            body = f"for i := range [2]int{{}} {{\n_ = i\n{body}\n{tail}}}"
        before = ["var t tally", rng.choice(["bump := func() { n++ }", "bump := func() { show(n) }"]), "_, _ = t, bump"]
        if rng.random() < 0.3:
            before.append("defer func() { show(n, t, d) }()")
        if self.results.startswith("(r") and rng.random() < 0.5:
            before.append("defer func() { r *= 2 }()")
        after = rng.choice(["", "show(n, t, d)\n", "n += 10\n"]) + (self.leave() if self.results else "")
        return f"func {name}(d disruption, n int) {self.results} {{\n" + "\n".join(before + [body, after]) + "\n}\n"


def write_program(folder, seed):
    rng = random.Random(seed)
    code = 'package main\n\nimport (\n"fmt"\n"strings"\n)\n\nvar _, _ = fmt.Sprint, strings.Repeat\n\n'
    calls = ""
    for index in range(FUNCTIONS):
        function = Function(rng)
        code += function.source(f"op{index}")
        call = f"show(op{index}(d, n))" if function.results else f"op{index}(d, n)"
        calls += f'try("op{index}", func(d disruption, n int) {{ {call} }})\n'
    files = {"kinds.go": KINDS, "ops.go": code, "main.go": f"{DRIVER}\nfunc main() {{\n{calls}}}\n"}
    # Loop variables are shared between turns before 1.22.
    write_module(folder, files, name="random", go=f"1.{21 + seed % 2}")


def check(seed):
    folder = Path(f"seed{seed}")
    write_program(folder, seed)
    with expect_same(folder):
        report = report_on(folder, "--write")
        assert report.count("moves to the method") > FUNCTIONS * 0.8, report
        for reason in re.findall(r"stays: (.*)", report):
            # A variable is left unused if a dropped case was the only one to use it.
            assert re.search("continue jumps|inside a switch that moves|declared and not used", reason), reason

        # The second run moves the switches that were inside others.
        report_on(folder, "--write")


for seed in seeds(3):
    check(seed)
