# Type Switch Transposer

Turns repeated type switches over a family of Go types into methods on those types. It first shows
a grid of which case handles which type in each function, and changes nothing without `--write`.

Build it with `stet release -o out/transpose`, and keep that folder together. It needs Go 1.25 or
later to build, and that same `go` on the PATH to read a package's imports.

    out/transpose example            # the grid, and which switches can move
    out/transpose example --diff     # the changes too
    out/transpose example --write    # make them

```text
Disruption (disruption.go:6): 3 types, 4 switches

                             Delay   Diversion              *Cancellation          nil
  announce (desk.go:10)      case 2  case 3                 default                case 1
  rebook (desk.go:23)        -       case 1 via Rebookable  case 1 via Rebookable  -
  compensation (desk.go:34)  case 1  case 2 shared          case 2 shared          -
  audit (desk.go:48)         -       -                      case 1                 -

  announce (desk.go:10) moves to the method announce
  rebook (desk.go:23) moves to the method rebook; case 2 can never run, and is dropped
  compensation (desk.go:34) moves to the method compensation
  audit (desk.go:48) stays: defer would act on the method, and not on the function (desk.go:50)

Nothing was written. --write would rewrite desk.go, disruption.go.
```

A dash means that no case runs. Each function keeps its signature and its code for nil, and calls a new
method, which is unexported unless you name it. That is added to the interface and written below each
type, so the compiler lists what a new kind of disruption has to do.

```go
func announce(flight string, d Disruption) string {
	if d == nil {
		return flight + " is on time"
	}
	return d.announce(flight)
}

func (d Delay) announce(flight string) string {
	return fmt.Sprintf("%s is %v late", flight, d.By)
}
```

- `--only FUNCTION` moves just that function's switches. Name a method as `Type.Method`, and repeat
  the option for more.
- `--name FUNCTION=METHOD` chooses the method's name, which may be exported (below).
- `--whole-module` is for a package that exports its family. Another package could embed one of its
  types, or implement its interface, so its switches stay unless the importers are checked (below).
- `--trust-importers` is for a library whose importers you can't check. You promise that they pass in
  only the grid's types. The interface still needs an unexported method.

It exits with 0 even if some switches stay, with 1 for a failure, and with 2 for a wrong option. If
a rewrite is cut short, run the same command again to finish it.

## Choosing a method's name

    out/transpose example --name announce=Announce --name compensation=By

```text
  announce (desk.go:10) moves to the method Announce
  rebook (desk.go:23) moves to the method rebook; case 2 can never run, and is dropped
  compensation (desk.go:34) stays: the name By is taken
```

FUNCTION is written as for `--only`. If it has several switches in grids, the name is for the one on the
earliest line. `--name` doesn't select switches. The others are named as usual, and never get a name
that you chose. The name doesn't affect the signature, which `--diff` shows: a method takes the variables
that the cases use, and if only some of them return, a last `bool` result says whether its own did.

A name is used exactly as you give it, or its switch stays. It's taken if one of the family's types has
a field or a method of that name, as Delay has `By`, but an unrelated type may have it. A switch also
stays if the name could change what the program does, as `String` would if `fmt` prints the values.
That covers type assertions, here or in anything that's imported, templates, `reflect`, and a type that
embeds one of the family's and gets the same name from another. No option waives it.

A METHOD that Go doesn't allow is a wrong option, and so is a FUNCTION or a METHOD that's given twice.
A FUNCTION with no type switch is a failure.

## Checking the whole module

    out/transpose ops --whole-module --write

This says that the module that holds the folder is the whole program. It reads the *importers*: the
folder's external tests, and each package of the module that depends on this one, directly, through
others or only in tests. What they do with a family counts as the package's own code does, whether or
not you pass `--trust-importers`. Their switches are in the grid, though they never move.

```text
Disruption (ops.go:3): 2 types, 2 switches

                                     Delay   Diversion  nil
  Severity (ops.go:12)               case 1  case 2     -
  board.Color (../board/board.go:6)  case 1  default    default

  All of them stay: sim.Strike gets into the interface, and can't be given a method (../sim/sim.go:7)
```

A move that would break an importer is given up, and no file outside the folder is changed. An importer
has to type-check to begin with, unless its code is all for other platforms or tags, and other packages
may be broken. Nested modules are skipped. So are `vendor`, `testdata` and folders that begin with `.`
or `_`, apart from the module's own packages there that it imports.

**Other modules aren't read, even in a workspace.** A move adds a method to an open interface, so their
types no longer implement it, and can't if the method is unexported. If an importer uses another module
that itself imports this package, and they pass its types to each other, the importer is refused.

## What's proved

The proofs cover the plan, the grid and how files are saved. A *move* is the plan for one switch: a
method's name, and the clause that each type gets. **That the rewritten program does what it did before
is only tested,** and the limits below give the known cases where it doesn't.

Go code finds the facts, and writes the methods from the moves. The proofs take its facts as given: a
family's types, what each case matches, how other types could get in, what ties a clause to its function,
which types it declares, which switches are generic or inside others, what differs in other builds, the
names in use, and each package's imports.

- **Cases.** A move gives each type the first case that matches it, or else the default, or else
  nothing. nil gets only `case nil` or the default.
- **What stays.** No switch moves if Go found a way in for another type, apart from embedding when
  you pass `--trust-importers`. Nor does a switch move if `--only` leaves it out, if it's inside another
  that moves, or if Go found an obstacle, such as `defer`, in it or in a clause that some type takes.
- **A clause's own types.** If Go found that a clause declares a type, no move copies that clause, shares
  it with nil, or takes it out of generic code. That's an obstacle, and only in those cases.
- **What moves.** Each switch in a grid either moves, once, or stays. It stays only for a way in, an
  obstacle or `--only`, because its chosen name is taken, because it's inside a switch that's free to
  move, or because its move was given up. That a move is given up only if Go's checks refuse it is just
  tested, and so is that the planner is given no stricter options than yours.
- **Names.** No two new methods have the same name. A name that you choose is for the function's earliest
  switch in a grid. That switch moves under exactly that name or stays, and it stays if Go found the name
  on one of the family's types. No other method gets a chosen name, or a name that Go found in use. How
  the other names are made, and which values of `--name` are refused, are only tested.
- **The grid.** Each cell names the clause that Go would run, which is the one that a move uses. It's
  in its type's column and its switch's row, and no column is left out. Lining the cells up as text,
  and the words "shared" and "via", are only tested. So is that the verdicts below the grid, and
  `--diff`, show what will really be done.
- **Before writing.** No file is replaced without `--write`, or until the report, with every grid, has
  been written to standard output. The new text is what Go made from exactly that report's plan, and it
  has passed type checking for this platform. The check of other platforms is partial (below).
- **Importers.** Given a list of packages and their imports, every one that depends on this one is picked
  as an importer, however long the chain. Making that list, telling which import path means this folder,
  and reading the picked packages are only tested. With `--whole-module`, Go is given the importers that
  were read. The rewrite doesn't begin until they and go.mod have been read again and found the same.
- **Writing.** A file is replaced only if it's just been seen to have the text that was first read. All
  the changes are saved in a journal before the first file is replaced. The journal is kept, and the
  save doesn't succeed, until the last file has been replaced.

## What's only tested, or checked as it runs

All the Go code is only tested: finding the facts, writing the methods from the moves, and running
the type check. These scripts write programs for it, and take Go itself as the reference. Each checks
that a program prints the same after its rewrite.

- test/differential.py draws the code in the clauses, over one fixed family.
- test/families.py draws the families, with simpler clauses: receivers, embedding, and two families
  that share types. It checks cells of the printed grid against the clauses that ran. It also runs an
  importer against a library that's rewritten with `--trust-importers`, and one with `--whole-module`,
  and it chooses names that the types may already have.
- test/outsiders.py draws ways for a type outside the grid to reach a switch, from the package, its
  imports, or an importer or its tests, and checks that the switch stays. It combines steps from a list, so it can't
  find a way in that's made of others.
- test/builds.py draws declarations that differ with the tags and the tests, and runs every build.
- test/counters.py draws variables whose types are declared differently in two builds.
- test/local_types.py declares a type in each kind of clause and function.
- test/unnamed.py tries a list of ways for an outside type to come in an unnamed interface, with `--name` too.
- test/signatures.py puts types that lead back to the family in the methods' signatures.
- test/names.py draws imports and variables that compete for a few names.
- test/reflection.py tries a list of ways for `reflect` and `gob` to bring a type to a switch.
- test/chosen_names.py tries a list of ways for other code to notice a method's name.
- test/module.sh tries a module whose packages and tests import each other in awkward ways.

Also only tested are that comments are kept, which test/comments.py draws all over a file, that `go list`
writes nothing in the module, and recovery from a kill, a full disk or a power cut, including reading the
old text back from the journal. Each run checks that the package's variables are initialized in the same
order, that no new method makes an unnamed interface part of itself, that each file's `//go:generate`
comments still run, that no file has changed since it was read, and that Go gave each switch in a grid an
id of its own.

## Limits

In these cases a switch can move without a warning, though the program then breaks or acts differently.

**Other builds** are checked with this platform's imports and word size. So it misses:
- a type that an import declares differently for another platform or tag, which can lose a clause's change
  to a variable, or break that build
- an array whose length depends on the word size, which can break a 32-bit build
- a pointer that `reflect.New` makes in one of the package's files for another build
- without `--whole-module`, an outside type that such a file passes in through a generic function.

An importer's files for other builds aren't type-checked: a family stays if their words could have to do with it.

**`--whole-module`** misses:
- an importer that reaches the folder through a link, even if FOLDER is that link, or by an old module
  name that go.mod replaces
- the modules and folders that it skips, which include any folder named `vendor`, such as cmd/vendor
- another program that shares one of the folder's files through a link.

**A chosen name** can be found unseen by:
- an import's assertion to an interface that also has an unexported method
- a package that only another build imports, or a template in a package that doesn't import this one
- without `--whole-module`, an importer that embeds your types, or looks for an exported name other than
  through the likes of `fmt` and `json`.

**`unsafe`, and reflection in a package that it hasn't read,** can fill an interface unseen, as a template's
`FuncMap` or `json.Unmarshal` may. It only allows for `gob`, and a pointer that's handed over as to `errors.As`.

**Any move** may add an allocation, or change an order of evaluation that Go leaves open. Stack traces,
`runtime.Caller` and a caller's line in a log show the new methods, and so does `reflect` or `%T` for an
interface type itself. An editor's save in the instant between the last look at a file and its replacement
could be lost.

There are also three smaller faults. In `var a, b = func…, func…`, both functions count as `a` for `--only`
and `--name`. A FOLDER that ends in `/.` is refused. And a large module can take minutes if every move
breaks an importer, as when that passes an interface of its own to an open family.
