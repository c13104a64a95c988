#!/usr/bin/env python3
"""Draws programs that put types from outside the grid into an interface, and runs $PROGRAM on them.

Go itself is the reference. Each switch prints the type that reached it, and it has to stay unless
that's in its grid. Each seed makes one package main, which brings those types in itself, and one
library, whose importer does. It also makes a module whose programs and tests do, for --whole-module.
To try more than the usual seeds, pass the first and the last.

Each program has many families. In the templates, # is the family's number, and SEAL is its method.
"""
import random
import re
from pathlib import Path

from harness import go_run, rewrite, run, seeds, snapshot, write_module

WORLDS = 120

# If this moved, a type that embeds Delay would take Delay's case, and not the default.
FAMILY = """
type event# interface{ SEAL() }
type sub# interface{ event# }
type twin# interface{ SEAL() }

type Delay# struct{}
type strike# struct{ base# }
type base# struct{}
type box#[T any] struct{ Delay# }

func (Delay#) SEAL() {}
func (base#) SEAL()  {}

func op#(e event#) {
	fmt.Printf("op#|%T|", e)
	switch e.(type) {
	case Delay#:
		fmt.Println("delay")
	case strike#:
		fmt.Println("strike")
	default:
		fmt.Println("default")
	}
}
"""

# Another package, whose types can only get into a family that has no unexported method.
FAR = """
type Thing# struct{}
type Coder# interface{ Code#() }

func (Thing#) Code#() {}
func Named#() Coder# { return Thing#{} }
func Unnamed#() interface{ Code#() } { return Thing#{} }
func Any#() any { return Thing#{} }
func Call#(f func(interface{ Code#() })) { f(Thing#{}) }
"""

FAR_HELPERS = """
import "reflect"

func Fill(target, x any) { reflect.ValueOf(target).Elem().Set(reflect.ValueOf(x)) }
func As[T any](x any) T  { return x.(T) }
func Pass(x any) any     { return x }
"""

HELPERS = """
func same[T any](t T) T { return t }
func as[T any](x any) T { return x.(T) }
func address[T any](t T) any { return &t }
"""

# Each of these makes $y, and comes with its type.
MEMBERS = [("$y := Delay#{}", "Delay#"), ("$y := strike#{}", "strike#"), ("$y := base#{}", "base#")]
STRAYS = [
    ("$y := &Delay#{}", "*Delay#"),
    ("$y := &strike#{}", "*strike#"),
    ("$y := address(Delay#{})", "any"),
    ("type local struct{ Delay# }; $y := local{}", "local"),
    ("type local struct{ *Delay# }; $y := &local{new(Delay#)}", "*local"),
    ("type local struct{ event# }; $y := local{Delay#{}}", "local"),
    ("type local = struct{ strike# }; $y := local{}", "local"),
    ("$y := struct{ Delay# }{}", "struct{ Delay# }"),
    ("$y := box#[int]{}", "box#[int]"),
    ("$y := &box#[Delay#]{}", "*box#[Delay#]"),
]
FOREIGNERS = [
    ("$y := far.Thing#{}", "far.Thing#"),
    ("$y := far.Named#()", "far.Coder#"),
    ("$y := far.Unnamed#()", "interface{ SEAL() }"),
    ("$y := far.Any#()", "any"),
    ("var $y interface{ SEAL() }; far.Call#(func(c interface{ SEAL() }) { $y = c })", "interface{ SEAL() }"),
]

# The ways to turn $x, of type $S, into $y, of the interface type $T. The compiler checks these.
CONVERSIONS = [
    "var $y $T = $x",
    "var $y $T; $y = $x",
    "var $y $T; $y, n$y := $x, 0; _ = n$y",
    "var $y $T; *(&$y) = $x",
    "$y := ($T)($x)",
    "$y := func() $T { return $x }()",
    "$y := func() (r $T) { defer func() { r = $x }(); return }()",
    "_, $y := func() (int, $T) { return func() (int, $S) { return 0, $x }() }()",
    "var _, $y $T = func() ($S, $S) { return $x, $x }()",
    "$y := func(v $T) $T { return v }($x)",
    "$y := func(_ int, vs ...$T) $T { return vs[1] }(0, nil, $x)",
    "$y := func(_ int, vs ...$T) $T { return vs[0] }(func() (int, $S) { return 0, $x }())",
    "var $y $T; func() { defer func(v $T) { $y = v }($x) }()",
    "$y := []$T{$x}[0]",
    "$y := [...]$T{2: $x}[2]",
    "$y := [][]$T{{$x}}[0][0]",
    "$y := append([]$T(nil), $x)[0]",
    "$y := map[int]$T{0: $x}[0]",
    "var $y $T; for k := range map[$T]bool{$x: true} { $y = k }",
    "var $y $T; m$y := map[$T]int{}; m$y[$x]++; for k := range m$y { $y = k }",
    "var $y $T; $y, _ = map[int]$S{0: $x}[0]",
    "$y := struct{ n int; v $T }{1, $x}.v",
    "$y := []*struct{ v $T }{{v: $x}}[0].v",
    "c$y := make(chan $T, 1); c$y <- $x; $y := <-c$y",
    "c$y := make(chan $T, 1); select { case c$y <- $x: }; $y := <-c$y",
    "var $y $T; c$y := make(chan $S, 1); c$y <- $x; select { case $y, _ = (<-c$y): }",
    "var $y $T; for _, $y = range []$S{$x} {}",
    "var $y $T; for $y = range func(yield func($S) bool) { yield($x) } {}",
    "$y := same[$T]($x)",
    "$y := slices.Insert[[]$T, $T](nil, 0, $x)[0]",
    "var p$y atomic.Pointer[$T]; p$y.Store(new($T)); *p$y.Load() = $x; $y := *p$y.Load()",
]

# These go by the methods that the value turns out to have.
ASSERTIONS = [
    "$y := $x.($T)",
    "$y, _ := $x.($T)",
    "var $y $T; switch v := $x.(type) { case $T: $y = v }",
    "$y := as[$T]($x)",
    "$y := far.As[$T]($x)",
    "$y := far.Pass($x).($T)",
    "var $y $T; far.Fill(&$y, $x)",
    "var $y $T; func() { defer func() { $y = recover().($T) }(); panic($x) }()",
    "var v$y atomic.Value; v$y.Store($x); $y := v$y.Load().($T)",
]

# The methods of these only have the family's signatures once T is int.
GENERICS = """
type giver#[T any] interface{ isEvent#() T }
type crate#[T any] struct{}

func (crate#[T]) isEvent#() (t T) { return }
"""

# Each of these is in a function that has the parameter T, and gives a value that fits giver#[T].
GENERIC_STRAYS = ["crate#[T]{}", "&crate#[T]{}", "struct{ crate#[T] }{}", "struct{ giver#[T] }{}",
                  "any(&Delay#{}).(giver#[T])", "any(&Delay#{}).(interface{ isEvent#() T })", "as[giver#[T]](&Delay#{})"]
GENERIC_CARRIERS = ["any", "giver#[T]", "interface{ isEvent#() T }"]

# What a library exports that lets an importer make an outside type, and the importer's code for $y.
HANDLES = [
    ("type Late# struct{ late# }", "type mine struct{ lib.Late# }; $y := mine{}"),
    ("type Late# struct{ *late# }", "$y := &struct{ lib.Late# }{}"),
    ("type Late# = late#", "type mine struct{ *lib.Late# }; $y := mine{}"),
    ("type Late#[T any] struct{ late# }", "$y := lib.Late#[int]{}"),
    ("type Event# = event#", "type mine struct{ lib.Event# }; $y := mine{}"),
    ("type Event# interface{ event# }", "type mine struct{ lib.Event# }; $y := mine{}"),
    ("type Sealed# interface{ SEAL() }", "type mine struct{ lib.Sealed# }; $y := mine{}"),
    ("var Sample# late#", "$y := &lib.Sample#"),
    ("func New#() (l late#) { return }", "v := lib.New#(); $y := &v"),
    ("var Samples# = make([]late#, 1)", "$y := &lib.Samples#[0]"),
    ("var Sample# struct{ late# }", "$y := lib.Sample#"),
    ("type shelf# struct{ Top late# }; var Shelf# shelf#", "$y := &lib.Shelf#.Top"),
    ("func Each#(yield func(late#) bool) { yield(late#{}) }", "$y := first(lib.Each#)"),
    ("func Two#[S interface{ [2]late# }]() (s S) { return }", "v := lib.Two#(); $y := &v[0]"),
]

# What lets an importer pass $y in. In these, $I is the interface that takes it, and $E is e as an event.
DOORS = [
    ("func Door#(e $I) { op#($E) }", "lib.Door#($y)"),
    ("func Door#(es ...$I) { e := es[0]; op#($E) }", "lib.Door#($y)"),
    ("var Door# = func(e $I) { op#($E) }", "lib.Door#($y)"),
    ("var In# $I; func Go#() { e := In#; op#($E) }", "lib.In# = $y; lib.Go#()"),
    ("var In# []$I; func Go#() { e := In#[0]; op#($E) }", "lib.In# = append(lib.In#, $y); lib.Go#()"),
    ("var In# = map[$I]bool{}; func Go#() { for e := range In# { op#($E) } }", "lib.In#[$y] = true; lib.Go#()"),
    ("var in# = make(chan $I, 1); func In#() chan<- $I { return in# }; func Go#() { e := <-in#; op#($E) }",
     "lib.In#() <- $y; lib.Go#()"),
    ("var in# $I; func In#() *$I { return &in# }; func Go#() { e := in#; op#($E) }", "*lib.In#() = $y; lib.Go#()"),
    ("type Desk# struct{ In $I }; func (d Desk#) Go() { e := d.In; op#($E) }", "lib.Desk#{In: $y}.Go()"),
    ("type desk# struct{}; func (*desk#) Door(e $I) { op#($E) }; func Open#() *desk# { return nil }",
     "lib.Open#().Door($y)"),
    ("type desk# struct{}; func (desk#) Door(e $I) { op#($E) }; type Desk# struct{ desk# }", "lib.Desk#{}.Door($y)"),
    ("type desk# struct{}; func (desk#) Door(e $I) { op#($E) }; var Desk# interface{ Door($I) } = desk#{}",
     "lib.Desk#.Door($y)"),
    ("type desk#[T any] struct{ Door func(T) }; var Desk# = desk#[$I]{func(e $I) { op#($E) }}", "lib.Desk#.Door($y)"),
    ("func Door#[T $I](e T) { op#($E) }", "lib.Door#($y)"),
    ("func Door#[T $I](es []T) { e := es[0]; op#($E) }", "lib.Door#(list($y))"),
    ("func Door#[S ~[]T, T $I](es S) { e := es[0]; op#($E) }", "lib.Door#(list($y))"),
    ("func Door#[P ~*T, T $I](p P) { e := *p; op#($E) }", "lib.Door#(&$y)"),
    ("func Door#[T $I]() { var e T; op#($E) }", "lib.Door#[mine](); _ = $y"),
    ("type Desk#[T $I] struct{ in T }; func (d Desk#[T]) Go() { e := d.in; op#($E) }", "lib.Desk#[mine]{}.Go(); _ = $y"),
]

# The interfaces that a door may take, and how the library gets an event from each.
INLETS = [("event#", "e"), ("sub#", "e"), ("twin#", "any(e).(event#)"), ("interface{ SEAL() }", "any(e).(event#)"),
          ("any", "any(e).(event#)")]

IMPORTER_HELPERS = """
func list[T any](t T) []T { return []T{t} }
func first[T any](each func(func(T) bool)) (found *T) {
	each(func(t T) bool { found = &t; return false })
	return
}
"""


# For a module, the library exports its family under these names, and each importer has its own for them.
EXPORTS = "type (Event# = event#; Twin# = twin#; Strike# = strike#; Base# = base#)\nvar Op# = op#\n"
IMPORTS = """
type (event# = lib.Event#; twin# = lib.Twin#; Delay# = lib.Delay#; strike# = lib.Strike#; base# = lib.Base#)
type sub# interface{ event# }
type box#[T any] struct{ Delay# }

var op# = lib.Op#
"""

# The importers' files, with their packages' names.
PLACES = {"main.go": "main", "desk/desk.go": "desk", "desk/own_test.go": "desk", "desk/outer_test.go": "desk_test",
          "lib/outer_test.go": "lib_test", "checks/only_test.go": "checks"}


def fill_in(template, index, is_sealed):
    return template.replace("SEAL", "isEvent#" if is_sealed else "Code#").replace("#", str(index))


def draw_route(rng, start, is_sealed):
    """The statements that take a value through up to two other interfaces, and then to the switch."""
    interfaces = ["event#", "sub#", "twin#", "interface{ SEAL() }", "any"] + ([] if is_sealed else ["far.Coder#"])
    statement, source = start
    statements = [statement.replace("$y", "x0")]
    stops = rng.choices(interfaces, k=rng.choice([0, 1, 1, 2])) + ["event#"]
    for step, target in enumerate(stops):
        is_assertion = source in interfaces and (source == "any" or rng.random() < 0.5)
        statement = rng.choice(ASSERTIONS if is_assertion else CONVERSIONS)
        if is_assertion and source != "any" and rng.random() < 0.5:
            statement = rng.choice([way for way in ASSERTIONS if "$x.(" in way])  # These skip `any`.
        for blank, text in {"$x": f"x{step}", "$y": f"x{step + 1}", "$S": source, "$T": target}.items():
            statement = statement.replace(blank, text)
        statements.append(statement)
        source = target
    return "\n".join(statements + [f"op#(x{len(stops)})"])


def run_all(folder):
    printed = go_run(folder)
    if any(folder.rglob("*_test.go")):
        tested = run(folder, "go", "test", "-v", "-vet=off", "./...")
        printed += "".join(line for line in tested.splitlines(keepends=True) if "|" in line)
    return printed


def check(folder, package, routes, controls, share_to_move, *options):
    """`routes` says how each switch is reached. No outside type gets to those in `controls`."""
    outside = snapshot(folder, apart_from=package)
    printed, rows = rewrite(folder, *options, package=package, observe=run_all)
    assert snapshot(folder, apart_from=package) == outside, f"{folder} has changed outside {package}"
    reached = dict(line.split("|")[:2] for line in printed.splitlines())
    assert reached.keys() == routes.keys(), f"{folder} didn't reach every switch"
    for function, held in reached.items():
        is_in_grid = re.sub(r"^(\*?)(main|lib)\.|[<>]", r"\1", held) in rows[function].cells
        assert is_in_grid or rows[function].stays, f"{folder}: {function} moved, but {held} got in by\n{routes[function]}"
        assert function in controls or rows[function].stays, f"{folder}: {function} moved, in spite of\n{routes[function]}"
    moved = [function for function in controls if not rows[function].stays]
    assert len(moved) >= len(controls) * share_to_move > 0, f"{folder} moved only {moved} of {controls}"


def check_program(seed):
    folder, rng = Path(f"program{seed}"), random.Random(seed)
    code, far, routes, controls = "", "", {}, []
    for index in range(WORLDS):
        starts = rng.choices([MEMBERS, STRAYS, FOREIGNERS], [2, 4, 2])[0]
        is_sealed = starts is not FOREIGNERS and rng.random() < 0.7
        route = fill_in(draw_route(rng, rng.choice(starts), is_sealed), index, is_sealed)
        code += fill_in(FAMILY, index, is_sealed) + f"\nfunc init() {{\n{route}\n}}\n"
        far += fill_in(FAR, index, is_sealed)
        routes[f"op{index}"] = route
        if starts is MEMBERS:
            controls.append(f"op{index}")
    imports = 'import (\n"fmt"\n"slices"\n"sync/atomic"\n\n"drawn/far"\n)\n\nvar _, _ = slices.Max[[]int], atomic.AddInt32\n'
    write_module(folder, {
        "main.go": f"package main\n\n{imports}{HELPERS}{code}\nfunc main() {{}}\n",
        "far/far.go": f"package far\n{FAR_HELPERS}{far}",
    }, go="1.23")
    # Some routes look as if they could carry more than they do, so not every control can move.
    check(folder, ".", routes, controls, share_to_move=0.3)


def check_generics():
    folder, code, routes, controls = Path("generics"), "", {}, ["op0"]
    ways = [("Delay#{}", "any")] + [(value, carrier) for value in GENERIC_STRAYS for carrier in GENERIC_CARRIERS]
    family = re.sub(r"SEAL\(\) +\{\}", "SEAL() { return }", FAMILY).replace("SEAL()", "SEAL() (n int)")
    for index, (value, carrier) in enumerate(ways):
        route = f"func make#[T any]() {carrier} {{ return {value} }}\nfunc init() {{ op#(make#[int]().(event#)) }}\n"
        routes[f"op{index}"] = fill_in(route, index, is_sealed=True)
        code += fill_in(family + GENERICS + route, index, is_sealed=True)
    write_module(folder, {
        "main.go": f'package main\n\nimport "fmt"\n{HELPERS}{code}\nfunc main() {{}}\n',
    }, go="1.23")
    check(folder, ".", routes, controls, share_to_move=1)


def check_library(seed, *options):
    folder, rng = Path(f"library{seed}{''.join(options)}"), random.Random(f"library {seed}")
    code, calls, routes, controls = "", "", {}, []
    for index in range(WORLDS):
        (door, enter), (inlet, event) = rng.choice(DOORS), rng.choice(INLETS)
        handle, make = rng.choice([each for each in HANDLES if "mine" in each[1] or "mine" not in enter])
        exports = [handle, door.replace("$I", inlet).replace("$E", event)]
        route = f"{make}\n{enter}".replace("$y", "y")
        if rng.random() < 0.2:  # With no handle, an importer has nothing to pass in.
            exports, route = [exports[1], "func Run#() { op#(late#{}) }"], "lib.Run#()"
            controls.append(f"op{index}")
        code += fill_in("\n".join([FAMILY.replace("Delay#", "late#")] + exports), index, is_sealed=True)
        calls += fill_in(f"\nfunc init() {{\n{route}\n}}\n", index, is_sealed=True)
        routes[f"op{index}"] = fill_in("\n".join(exports + [route]), index, is_sealed=True)
    write_module(folder, {
        "lib/lib.go": f'package lib\n\nimport "fmt"\n{code}\n',
        "main.go": f'package main\n\nimport "drawn/lib"\n{IMPORTER_HELPERS}{calls}\nfunc main() {{}}\n',
    }, go="1.23")
    check(folder, "lib", routes, controls, 1, *options)


def check_module(seed):
    folder, rng = Path(f"module{seed}"), random.Random(f"module {seed}")
    library, far, routes, controls = "", "", {}, []
    code = dict.fromkeys(PLACES, "")
    for index in range(WORLDS):
        starts = rng.choices([MEMBERS, STRAYS, FOREIGNERS], [2, 4, 2])[0]
        is_sealed = starts is not FOREIGNERS and rng.random() < 0.7
        route = draw_route(rng, rng.choice(starts), is_sealed)
        if is_sealed:  # Only the library can write its seal.
            route = route.replace("interface{ SEAL() }", "twin#")
        place = rng.choice(list(PLACES))
        code[place] += fill_in(f"{IMPORTS}\nfunc init() {{\n{route}\n}}\n", index, is_sealed)
        library += fill_in(FAMILY + EXPORTS, index, is_sealed)
        far += fill_in(FAR, index, is_sealed)
        routes[f"op{index}"] = f"{place}:\n{fill_in(route, index, is_sealed)}"
        if starts is MEMBERS:
            controls.append(f"op{index}")
    imports = 'import ("slices"; "sync/atomic"; "drawn/far"; "drawn/lib")\nvar _, _, _ = slices.Max[[]int], atomic.AddInt32, far.Pass\n'
    code["main.go"] += "func main() {}\n"
    write_module(folder, {
        "far/far.go": f"package far\n{FAR_HELPERS}{far}",
        "lib/lib.go": f'package lib\n\nimport "fmt"\n{library}',
        "lib/own_test.go": "package lib\n\nfunc (Delay0) Hook() {}\n",  # So its external test sees other types.
    } | {
        place: f"package {name}\n{imports}{'' if place == 'desk/own_test.go' else HELPERS}{code[place]}"
        for place, name in PLACES.items()
    }, go="1.23")
    check(folder, "lib", routes, controls, 0.3, "--whole-module")


check_generics()
for seed in seeds(3):
    check_program(seed)
    check_library(seed)
    check_library(seed, "--whole-module")
    check_module(seed)
