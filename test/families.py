#!/usr/bin/env python3
"""Draws families of Go types and switches over them, and rewrites them with $PROGRAM.

Go itself is the reference. Each cell of the grid has to name the clause that Go ran, and the
program has to print the same afterward. Each seed makes one package main, and two libraries that are
rewritten with --trust-importers and run by an importer, and one that's rewritten with --whole-module.
Another package main has its methods' names chosen. To try more than the usual seeds, pass the first and the last.
"""
import random
import re
from pathlib import Path

from harness import rewrite, seeds, transpose, write, write_module

WORLDS = 40

TRACE = """
import "fmt"

func Note(x any) { fmt.Printf("|%T", x) }

// Enter begins a line for a switch. Its clause adds its own name.
func Enter(function string, operand any) { fmt.Printf("\\n%s|%T", function, operand) }

func Say(x any) { fmt.Print("|", x) }

func Try(call func()) {
	defer func() { Say(recover() != nil) }()
	call()
}
"""


class Interface:
    def __init__(self, name, own_methods, embedded=None):
        self.name, self.embedded = name, embedded
        self.methods = own_methods + (embedded.methods if embedded else [])
        lines = [f"{method}() string" for method in own_methods] + ([embedded.name] if embedded else [])
        self.declaration = f"type {name} interface {{ {'; '.join(lines)} }}"

    def look_up(self, method):
        return (0, "value") if method in self.methods else None

    def selectors(self):
        return set(self.methods)


class Kind:
    """A concrete type. Each of its methods is missing, or has a value or a pointer as its receiver."""

    def __init__(self, rng, name, methods, embeddable):
        self.name = name
        self.receivers = {m: rng.choice(["value", "value", "pointer"]) for m in methods if rng.random() < 0.55}
        self.underlying = rng.choice([None] * 8 + ["int", "[]int", "func()", "map[int]int"])
        count = 0 if self.underlying else min(rng.choice([0, 1, 1, 2]), len(embeddable))
        self.embedded = [(inner, rng.choice(["", "*"]) if isinstance(inner, Kind) else "")
                         for inner in rng.sample(embeddable, count)]

    def look_up(self, method):
        """The depth of a method and the receiver that it needs, by Go's rules for promotion."""
        if method in self.receivers:
            return 0, self.receivers[method]
        found = []
        for inner, star in self.embedded:
            if promoted := inner.look_up(method):
                depth, receiver = promoted
                found.append((depth + 1, "value" if star and receiver == "pointer" else receiver))
        found.sort()
        if len(found) > 1 and found[0][0] == found[1][0]:
            return found[0][0], "ambiguous"
        return found[0] if found else None

    def selectors(self):
        """The names of its fields and methods, and of those of all that it embeds."""
        names = set(self.receivers) | (set() if self.underlying else {"N"})
        return names.union(*({inner.name} | inner.selectors() for inner, _ in self.embedded))

    def forms_in(self, interface):
        receivers = {(self.look_up(method) or (0, "missing"))[1] for method in interface.methods}
        if receivers == {"value"}:
            return ["", "*"]
        return ["*"] if receivers <= {"value", "pointer"} else []

    def declarations(self):
        fields = "; ".join([star + inner.name for inner, star in self.embedded] + ["N int"])
        yield f"type {self.name} {self.underlying or f'struct {{ {fields} }}'}"
        for method, receiver in self.receivers.items():
            star = "*" if receiver == "pointer" else ""
            yield f'func ({star}{self.name}) {method}() string {{ return "{self.name}" }}'

    def values(self, star):
        """Some values of T or *T, including those that are nil or embed a nil pointer."""
        values = [f"new({self.name})", f"(*{self.name})(nil)"] if star else [f"*new({self.name})"]
        if not self.underlying:
            fields = [f"{inner.name}: {inner.values(star)[-1 if not star else 0]}"
                      for inner, star in self.embedded if isinstance(inner, Kind)]
            values.append(f"{'&' if star else ''}{self.name}{{{', '.join(fields + ['N: 1'])}}}")
        return values


class World:
    """One or two families, the types that they share, and the functions that switch over them."""

    def __init__(self, rng, index, is_hidden=False):
        self.rng, self.index, self.is_hidden = rng, index, is_hidden
        a, b = (rng.choice(["is", "is", "Is"]) + f"{letter}{index}" for letter in "AB")
        first = Interface(f"First{index}", [a])
        self.families = [first] + rng.choice([
            [],
            [Interface(f"Second{index}", [b])],
            [Interface(f"Second{index}", [b], embedded=first)],
            [Interface(f"Second{index}", [a, b])],
        ])
        self.sized = Interface(f"sized{index}", [f"size{index}"])
        self.kinds = []
        for letter in "ABCDEFG"[:rng.randint(3, 7)]:
            name = f"{rng.choice(['Kind', 'kind'])}{index}{letter}"
            self.kinds.append(Kind(rng, name, [a, b] + self.sized.methods, self.kinds + self.families[:1]))

        # Most types have one form everywhere. A few have one for each family, or both in one.
        self.members = {family: [] for family in self.families}
        for kind in self.kinds:
            usual = rng.choice(["", "*"]) if all(kind.forms_in(f) != ["*"] for f in self.families) else "*"
            for family in self.families:
                forms = rng.choices([[usual], [], [""], ["*"], ["", "*"]], [40, 6, 2, 2, 1])[0]
                self.members[family] += [(kind, star) for star in forms if star in kind.forms_in(family)]
        prefix = "op" if is_hidden else "Op"
        self.operations = {f"{prefix}{index}{letter}": rng.choice(self.families) for letter in "abcd"}

    def clause(self, family, label, patterns, binding):
        body = [f'Say("{label}")']
        if binding:
            body.append(f"Note({binding})")
            kind = next((k for k in self.kinds if patterns in ([k.name], ["*" + k.name])), None)
            if kind and not kind.underlying and self.rng.random() < 0.6:
                body.append(f"{binding}.N++; Say({binding}.N)")  # It only lasts if that's a pointer.
            if (kind or len(patterns) != 1) and self.rng.random() < 0.4:
                body.append(f"Say({binding}.{family.methods[0]}())")
        return ("case " + ", ".join(patterns) if patterns else "default") + ":\n" + "\n".join(body) + "\n"

    def operation(self, name, family):
        rng = self.rng
        # A hidden family's cases name no types, so that only the importer shows which forms get in.
        choices = [star + kind.name for kind, star in self.members[family] if not self.is_hidden]
        choices += ["nil", "any", self.sized.name] + [other.name for other in self.families]
        patterns = rng.sample(choices, rng.randint(1, min(6, len(choices))))
        binding, clauses = rng.choice(["", "v", "v", "x"]), []
        while patterns:
            size = rng.choice([1, 1, 1, 2, 3])
            clauses.append(self.clause(family, f"case {len(clauses) + 1}", patterns[:size], binding))
            patterns = patterns[size:]
        if rng.random() < 0.6:
            clauses.insert(rng.randint(0, len(clauses)), self.clause(family, "default", [], binding))
        switch = f"switch {binding + ' := ' if binding else ''}x.(type) {{\n{''.join(clauses)}}}"
        return f'func {name}(x {family.name}) {{\nEnter("{name}", x)\n{switch}\nSay("-")\n}}'

    def forwarder(self, family):
        """A function that hands a value to its family's switches, and to the other's if it fits."""
        calls = []
        for name, target in self.operations.items():
            if target in (family, family.embedded):
                calls.append(f"Try(func() {{ {name}(x) }})")
            elif self.rng.random() < 0.4:
                calls.append(f"if y, ok := x.({target.name}); ok {{ Try(func() {{ {name}(y) }}) }}")
        return f"func Take{family.name}(x {family.name}) {{\n" + "\n".join(calls) + "\n}"

    def declarations(self):
        return [interface.declaration for interface in self.families + [self.sized]] \
            + [declaration for kind in self.kinds for declaration in kind.declarations()] \
            + [self.operation(name, family) for name, family in self.operations.items()] \
            + [self.forwarder(family) for family in self.families]

    def calls(self):
        return [f"Take{family.name}({value})" for family, members in self.members.items()
                for value in ["nil"] + [value for kind, star in members for value in kind.values(star)]]

    def may_stay(self, family, reason, is_library):
        is_open = all(method.startswith("Is") for method in family.methods)
        if both := re.match(r"(\w+) is used both as a value and as a pointer", reason):
            stars = {star for members in self.members.values() for kind, star in members if kind.name == both[1]}
            # An importer may pass a type to each of two families in the form that its grid shows.
            return len(stars) == 2 or is_library and len(self.families) == 2
        if "is filled from another interface" in reason:
            return is_open and (len(self.families) == 2 or self.is_hidden)
        if "has no unexported method" in reason:
            return is_open and is_library
        # A library may never make its unexported types, and only embed them.
        made = [kind for kind, _ in self.members[family] if not is_library or kind.name.startswith("Kind")]
        return "has no types to put methods on" in reason and not made


def scatter(rng, package, worlds):
    """Spreads the declarations over several files, so that a type is seldom beside its methods."""
    declarations = [declaration for world in worlds for declaration in world.declarations()]
    rng.shuffle(declarations)
    files = {f"part{i}.go": "\n\n".join(declarations[i::5]) for i in range(5)} | {"trace.go": TRACE}
    return {name: f"package {package}\n\n{code}\n" for name, code in files.items()}


def write_program(folder, rng, worlds):
    calls = "\n".join(call for world in worlds for call in world.calls())
    write_module(folder, scatter(rng, "main", worlds) | {"main.go": f"package main\n\nfunc main() {{\n{calls}\n}}\n"})


def check_grid(folder, rows, printed):
    for line in printed.strip().splitlines():
        function, held, clause = line.split("|")[:3]
        cell = rows[function].cells.get(re.sub(r"\w+\.|[<>]", "", held), "missing")
        assert re.sub(" (via .*|shared)", "", cell) == clause, f"{folder} ran {line}, but its cell is {cell}"


def check_verdicts(folder, rows, worlds, is_library):
    for world in worlds:
        for name, family in world.operations.items():
            reason = rows[name].stays
            assert reason is None or world.may_stay(family, reason, is_library), f"{folder}: {name} stays: {reason}"
    assert sum(row.stays is None for row in rows.values()) > len(rows) * (0.4 if is_library else 0.6), f"too few moved in {folder}"


def check_program(seed):
    folder, rng = Path(f"program{seed}"), random.Random(seed)
    worlds = [World(rng, index) for index in range(WORLDS)]
    write_program(folder, rng, worlds)
    printed, rows = rewrite(folder)
    check_grid(folder, rows, printed)
    check_verdicts(folder, rows, worlds, is_library=False)

    # What was said to move has really gone.
    assert transpose(folder).keys() == {name for name, row in rows.items() if row.stays}, folder


def check_chosen_names(seed):
    """Chooses names that the types may have, or that another method would have been given."""
    folder, rng = Path(f"chosen{seed}"), random.Random(f"chosen {seed}")
    worlds, chosen = [World(rng, index) for index in range(WORLDS // 2)], {}
    for world in worlds:
        rivals = sorted(set().union(*(kind.selectors() for kind in world.kinds)) - {"N"})
        free = [f"Do{world.index}", f"op{world.index}d"]
        chosen |= zip(world.operations, rng.sample(free + rng.sample(rivals, min(2, len(rivals))), 2))
    write_program(folder, rng, worlds)
    usual = transpose(folder)
    _, rows = rewrite(folder, *(f"--name={function}={method}" for function, method in chosen.items()))

    kinds = {kind.name: kind for world in worlds for kind in world.kinds}
    # An interface that embeds the family can't have the name too, with another signature.
    conflicts = {(family.embedded.name, method) for world in worlds for family in world.families
                 if family.embedded for method in family.methods}
    code = "".join(path.read_text() for path in folder.glob("*.go"))
    for function, row in rows.items():
        method, members = chosen.get(function), [kinds[form.lstrip("*")] for form in row.cells if form != "nil"]
        if usual[function].stays or not method:
            assert row.stays == usual[function].stays, f"{folder}: {function}"
        elif any(method in kind.selectors() for kind in members):
            assert row.stays == f"the name {method} is taken", f"{folder}: {function}"
        elif (row.family, method) in conflicts:
            assert row.stays.startswith("the new package wouldn't pass type checking"), f"{folder}: {function}"
        elif row.stays:
            assert row.stays.startswith(f"the name {method} could ") and method[:2] not in ["Do", "op"], f"{folder}: {function}"
        else:
            assert re.search(rf"func {function}\((?:(?!\nfunc ).)*\.{method}\(", code, re.S), f"{folder}: {function}"


def importer_calls(family, forms):
    """Passes in each type of the grid that an importer can name, and so keeps the user's promise."""
    yield f"lib.Take{family}(nil)"
    for form in forms:
        if form.startswith("*Kind"):
            yield f"lib.Take{family}(new(lib.{form[1:]})); lib.Take{family}((*lib.{form[1:]})(nil))"
        elif form.startswith("Kind"):
            yield f"lib.Take{family}(*new(lib.{form}))"


def hide_interfaces(code):
    """Unexports the families, so that an importer can only pass its values in as `any`."""
    code = re.sub(r"(func Take\w+)\(x (\w+)\) \{", r"\1(passed any) {\nx, _ := passed.(\2)\n_ = x", code)
    return re.sub(r"\b(First|Second)\d", lambda name: name[0].lower(), code)


def check_library(seed, is_hidden):
    folder, rng = Path(f"{'hidden' if is_hidden else 'library'}{seed}"), random.Random(f"library {seed}")
    worlds = [World(rng, index, is_hidden) for index in range(WORLDS)]
    # A library seldom makes all of its own types, so the grid has to guess at the others' forms.
    own_calls = "\n".join(call for world in worlds for call in world.calls() if rng.random() < 0.1)
    files = scatter(rng, "lib", worlds) | {"run.go": f"package lib\n\nfunc Run() {{\n{own_calls}\n}}\n"}
    write_module(folder, {f"lib/{name}": hide_interfaces(code) if is_hidden else code for name, code in files.items()})

    # A hidden family needs no trust if none of its types is exported.
    rows = transpose(folder / "lib") if is_hidden else transpose(folder / "lib", "--write")
    for row in rows.values():
        is_private = is_hidden and not any("Kind" in form for form in row.cells)
        assert row.stays or is_private, f"{folder} moved a switch without --trust-importers"

    grids = {row.family.capitalize(): list(row.cells) for row in rows.values()}
    calls = "\n".join(call for family, forms in grids.items() for call in importer_calls(family, forms))
    write(folder, {"main.go": f'package main\n\nimport "drawn/lib"\n\nfunc main() {{\nlib.Run()\n{calls}\n}}\n'})
    printed, rows = rewrite(folder, "--trust-importers", package="lib")
    check_grid(folder, rows, printed)
    check_verdicts(folder, rows, worlds, is_library=True)


def export_types(world):
    world.sized = Interface(f"Sized{world.index}", world.sized.methods)
    for kind in world.kinds:
        kind.name = kind.name.replace("kind", "Kind")


def check_module(seed):
    """Only the importer makes values, in whichever forms it likes, and it has switches of its own."""
    folder, rng = Path(f"module{seed}"), random.Random(f"module {seed}")
    worlds = [World(rng, index) for index in range(WORLDS)]
    switches, calls = "", ""
    for world in worlds:
        export_types(world)
        for family in world.families:
            switch = world.operation(f"own{family.name}", family).replace('Enter("', 'Enter("main.')
            switches += re.sub(r"Say\(\w\.is\w+\(\)\)", "", switch) + "\n"
        for call in world.calls():
            calls += f"{call}\nTry(func() {{ {call.replace('Take', 'own')} }})\n"
    write(folder / "lib", scatter(rng, "lib", worlds))
    write_module(folder, {"main.go": f'package main\n\nimport . "drawn/lib"\n\n{switches}\nfunc main() {{\n{calls}}}\n'})
    printed, rows = rewrite(folder, "--whole-module", package="lib")
    check_grid(folder, rows, printed)
    check_verdicts(folder, {name: row for name, row in rows.items() if "." not in name}, worlds, is_library=False)
    assert transpose(folder / "lib", "--whole-module").keys() == {name for name, row in rows.items() if row.stays}, folder


for seed in seeds(2):
    check_program(seed)
    check_library(seed, is_hidden=False)
    check_library(seed, is_hidden=True)
    check_module(seed)
    check_chosen_names(seed)
