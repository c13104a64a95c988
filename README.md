# Type Switch Transposer

A Go program often has an interface, a handful of types that implement it, and a dozen type switches
over it. Each new type then means a dozen edits, and nothing tells you if you miss one. `transpose`
moves the code of those switches into methods on the types, so that the compiler lists what a new type
has to do. It first shows which case handles which type, and it changes nothing unless you pass `--write`.

**That a rewritten program does what it did before is tested, and not proved.** The [limits](#limits) give
the known cases where it doesn't, so read the changes and run your own tests.

## Trying it

Run the commands on this page from the top of the project. Building needs Stet and Go 1.25 or later, and
the same `go` has to be on the PATH when the program runs. If you move the program, move all of out/.

```sh
stet release -o out/transpose
```

Give it the folder that holds a Go package. The one in example/ is an airline's operations desk.

```sh
out/transpose example
```
```text
Disruption (disruption.go:6): 3 types, 4 switches

                             Delay   Diversion              *Cancellation          nil
  announce (desk.go:10)      case 2  case 3                 default                case 1
  rebook (desk.go:23)        -       case 1 via Rebookable  case 1 via Rebookable  -
  compensation (desk.go:34)  case 1  case 2 shared          case 2 shared          -
  audit (desk.go:48)         -       -                      case 1                 -

  announce (desk.go:10) moves to the method announce
  rebook (desk.go:23) moves to the method rebook; case 2 can never run, and is dropped
  compensation (desk.go:34) moves to the method compensation
  audit (desk.go:48) stays: defer would act on the method, and not on the function (desk.go:50)

Nothing was written. --write would rewrite desk.go, disruption.go.
```

An interface of your package and the types that implement it are called a *family*. Each family gets a
*grid*, with a row for each switch over it and a column for each type. A cell names the case that runs, and
a dash means that none does. "Shared" means that the case lists several types, and "via" means that it
matches through another interface. Below the grid, each switch either *moves* into a method or *stays* as it is.

`--diff` shows the changes, and `--write` makes them. These commands rewrite a copy of the example.

```sh
out/transpose example --diff
mkdir -p tmp && cp -r example tmp/
out/transpose tmp/example --write
```

Each function keeps its signature and its code for nil, and calls the new method. That is added to the
interface, and written below each type.

```go
func announce(flight string, d Disruption) string {
	if d == nil {
		return flight + " is on time"
	}
	return d.announce(flight)
}

func (d Delay) announce(flight string) string {
	return fmt.Sprintf("%s is %v late", flight, d.By)
}
```

A method takes the variables that the cases use. If only some of the cases return, it has a last `bool`
result, which says whether its own case did. It's unexported, and named after its function. If that name
is in use, the receiver's name or a number is added.

If a rewrite is cut short, run the same command again to finish it. The program exits with 0 even if some
switches stay, with 1 for a failure, and with 2 for a wrong option.

## Why a switch stays

The report gives the reason for each switch. There are three main kinds, and NOTES.md has the details.

- **A type that isn't in the grid could reach the switch.** Such a type would get no method of its own. For
  example, another package could embed one of your types, or implement your interface.
- **The code would act differently in a method.** For example, a `defer` in a case would run too early.
- **The result fails a check.** The program tries the moves in memory first, and leaves out any that would
  fail type checking, for example. It still makes the others.

## Options

- `--only FUNCTION` moves just that function's switches. Write a method as `Type.Method`, and repeat the
  option to name more functions.
- `--name FUNCTION=METHOD` chooses the name of a method.
- `--whole-module` checks the packages that import yours, so that an exported family's switches can move.
- `--trust-importers` is for a library whose importers you can't check. With it, you promise that they pass
  in only the types in the grid. The interface still needs an unexported method.

### Choosing a method's name

```sh
out/transpose example --name announce=Announce --name compensation=By
```
```text
  announce (desk.go:10) moves to the method Announce
  rebook (desk.go:23) moves to the method rebook; case 2 can never run, and is dropped
  compensation (desk.go:34) stays: the name By is taken
```

FUNCTION is written as for `--only`. If it has several switches in grids, the name is for the one on the
earliest line. The other switches still move under their usual names, and never get one that you chose.
The name may be exported, and it doesn't affect the method's signature.

A name is used exactly as you give it, or its switch stays. It's taken if one of the family's types has a
field or a method of that name, as Delay has `By`, but an unrelated type may have it. A switch also stays if
the name could change what the program does, as `String` would if `fmt` prints the values. The program looks
for type assertions, in your package and in all that it imports, and for templates and `reflect`. It also looks
for a type that embeds one of the family's, and gets the same name from another. No option turns this off.

It's a wrong option to leave out FUNCTION or the `=`, to give a METHOD that Go doesn't allow, or to give a
FUNCTION or a METHOD twice. It's a failure if FUNCTION has no type switch.

### Checking the whole module

The package example/ops exports its family, so its switch would usually stay. `--whole-module` says that the
module around the folder is the whole program, so the code that uses the family can be checked.

```sh
out/transpose example/ops --whole-module
```
```text
Disruption (ops.go:4): 2 types, 2 switches

                                     Delay   Diversion  nil
  Severity (ops.go:13)               case 1  case 2     -
  board.Color (../board/board.go:7)  case 1  default    default

  Severity (ops.go:13) moves to the method severity
  board.Color (../board/board.go:7) stays: it's in another package

Nothing was written. --write would rewrite ops.go.
```

The program reads the *importers*. These are the folder's external tests, and each package of the module that
depends on this one, directly, through others or only in tests. What they do with a family counts as the package's
own code does, whether or not you pass `--trust-importers`. So if board passed in a type of its own, Severity would
stay. Their switches are in the grid but never move, and no file outside the folder is changed. A switch also
stays if moving it would break an importer or its tests.

An importer has to pass type checking to begin with, unless all of its code is for other platforms or build tags.
Other packages may be broken. The program skips nested modules, `vendor`, `testdata` and folders that begin with
`.` or `_`. It does read one of the module's own packages in such a folder if the module imports it.

**Other modules aren't read, even in a workspace.** A move adds a method to the interface, so their types no
longer implement it, and they can't if the method is unexported. An importer is refused if it uses another module
that itself imports your package, and the two pass your types to each other.

## What's proved

The program has two parts. The part in Go analyzes your package, writes the methods and runs the type checker.
The part in Stet decides what moves, draws the grid and saves the files. Only the Stet part has proofs, and they
take the analysis on trust. That includes which types a family has, what each case matches, how another type could
reach a switch, and what ties a case to its function. It also includes which types a case declares, which switches
are generic, nested or in an importer, what differs in other builds, the names in use and each package's imports.

- **Each type gets the right case.** The plan for a move gives each type the first case that matches it, or else
  the default, or else nothing. nil gets only `case nil` or the default.
- **A switch stays when the analysis says that it must.** It stays if a type outside the grid could reach it, except
  by embedding when you pass `--trust-importers`. It stays if it, or a case that some type takes, has code that can't
  go in a method. It also stays if it's in an importer, if `--only` leaves it out, or if it's inside a switch that moves.
- **A type that's declared in a case stays one type.** No move copies such a case, shares it with nil, or takes it
  out of generic code. Apart from that, the declaration doesn't keep its switch from moving.
- **No switch stays without a reason.** Each one in a grid either moves, once, or stays. It stays only for the
  reasons above, or because its chosen name is taken, it's inside a switch that's free to move, or its move was left
  out after a trial. It's only tested that a move is left out just when a check refuses it, and that the plan is made
  with no stricter options than yours.
- **Names don't collide.** No two new methods have the same name. A name that you choose is for the function's
  earliest switch in a grid. That switch moves under exactly that name or stays, and it stays if one of the family's
  types has the name. No other method gets a chosen name, or a name that the analysis found in use. How the other
  names are made, and which values of `--name` are refused, are only tested.
- **The grid agrees with the plan.** Each cell names the case that Go would run, which is the one that a move uses.
  It's in its type's column and its switch's row, and no column is left out. Lining the cells up as text, and the
  words "shared" and "via", are only tested. So is that the lines below the grid, and `--diff`, show what will be done.
- **You see the report first.** No file is replaced without `--write`, or until the report, with every grid, has been
  written to standard output. The new text was made from exactly that report's plan, and it has passed type checking
  for this platform. The check of other platforms is partial, as the limits explain.
- **No listed importer is missed.** Given a list of packages and their imports, every one that depends on yours is
  picked, however long the chain. Making that list, telling which import path means your folder, and reading the
  picked packages are only tested. With `--whole-module`, the analysis is given the importers that were read. The
  rewrite doesn't begin until they and go.mod have been read again and found the same.
- **Files are saved with care.** A file is replaced only if it has just been seen to have the text that was first read.
  All the changes are saved in a journal before the first file is replaced. The journal is kept, and the save doesn't
  succeed, until the last file has been replaced.

## What's only tested

All of the Go part is only tested, and so is the behavior of the rewritten program. The scripts in test/ write Go
programs, many of them at random, and check that each prints the same after it has been rewritten.

- differential.py varies the code in the cases, over one fixed family.
- families.py varies the families, with their receivers, embedding and shared types, and checks the printed grid against
  the cases that ran. It also tries `--trust-importers`, `--whole-module` and names that the types may already have.
- outsiders.py brings a type outside the grid to a switch, from the package, its imports, an importer or an importer's
  tests, and checks that the switch stays. It combines steps from a list, so it can't find a route made of other steps.
- builds.py varies declarations with the build tags and the tests, and runs every build.
- counters.py uses variables whose types are declared differently in two builds.
- local_types.py declares a type in each kind of case and function.
- unnamed.py tries a list of ways for an outside type to arrive in an unnamed interface, with and without `--name`.
- signatures.py puts types that lead back to the family in the methods' signatures.
- names.py has imports and variables compete for a few names.
- reflection.py tries a list of ways for `reflect` and `gob` to bring a type to a switch.
- chosen_names.py tries a list of ways for other code to notice a method's name.
- comments.py puts comments all over a file, and checks that they're kept.
- module.sh tries a module whose packages and tests import each other in awkward ways.

It's also only tested that `go list` writes nothing in your module, and that a rewrite can be finished after a kill,
a full disk or a power cut. That includes reading the old text back from the journal.

A few rules are checked on every run instead. The package's variables have to be initialized in the same order, no
new method may make an unnamed interface part of itself, and each file's `//go:generate` comments have to run as
before. No file may have changed since it was read, and the analysis has to give each switch in a grid its own id.

## Limits

In the cases below, a switch can move without a warning, and the program then breaks or acts differently.

**Builds for other platforms or tags** are checked with this platform's imports and word size, and only in part.
- An imported package may declare a type differently in another build, as `syscall.Stat_t` is. A move can then
  break that build, or lose a change that a case makes to a variable of that type.
- If the length of an array depends on the word size, a move can break a 32-bit build.
- If one of your package's files for another build makes a pointer with `reflect.New`, the pointer can reach a
  switch unnoticed and run the wrong case.
- Without `--whole-module`, such a file can also pass in an outside type through a generic function unnoticed.
  The move can then break that build.
- An importer's files for other builds aren't type-checked at all. The program goes by the names in them, and
  keeps a family's switches if any of those could have to do with it.

**`--whole-module` doesn't see all the code that may use your package.**
- It misses an importer that reaches the folder through a symbolic link, even if you name the folder by that link.
  It also misses one that imports the folder by an old module name that go.mod replaces.
- It misses other modules and the folders that it skips. Those include any folder named `vendor`, even an ordinary
  package such as cmd/vendor.
- It misses another program that shares one of the folder's files through a link, and that program may stop building.

**Some code can notice a name that you choose,** and the program won't see that it does.
- An imported package may assert a value to an interface that has the name and an unexported method too.
- A package that only another build imports may look for the name, and so may a template in a package that doesn't
  import yours.
- Without `--whole-module`, an importer may embed your types, and get the new method in place of one that it had. It may
  also look for an exported name itself. The program only allows for what the likes of `fmt` and `json` look for.

**`unsafe` can put a value in an interface unnoticed, and so can reflection in a package that isn't read.** A template
that calls your function through a `FuncMap` does that, and so does `json.Unmarshal`. The program only allows for `gob`,
and for a pointer to an interface that's handed to other code, as it is to `errors.As`.

**Any move has small effects that a program can observe.**
- It may add an allocation, so a test that counts allocations may fail.
- It may change an order of evaluation that Go leaves open.
- The new methods show in stack traces, in `runtime.Caller` and in the caller's line in a log. They also show when
  `reflect` or `%T` describes an interface type itself.

There are four other faults.
- If an editor saves a file in the instant between the program's last look at it and its replacement, that edit is lost.
- In `var a, b = func…, func…`, both functions count as `a` for `--only` and `--name`.
- A folder whose path ends in `/.` is refused.
- A large module can take minutes if every move would break an importer. That happens if an importer passes an
  interface of its own to a family that has no unexported method.
