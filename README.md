# Type Switch Transposer

Turns repeated type switches over a family of Go types into methods on those types. It first shows
a grid of which case handles which type in each function, and changes nothing without `--write`.

Build it with `stet release -o out/transpose`, and keep that folder together. It needs Go 1.25 or
later to build, and that same `go` on the PATH to read a package's imports.

    out/transpose example            # the grid, and which switches can move
    out/transpose example --diff     # the changes too
    out/transpose example --write    # make them

```text
Disruption (disruption.go:6): 3 types, 4 switches

                             Delay   Diversion              *Cancellation          nil
  announce (desk.go:10)      case 2  case 3                 default                case 1
  rebook (desk.go:23)        -       case 1 via Rebookable  case 1 via Rebookable  -
  compensation (desk.go:34)  case 1  case 2 shared          case 2 shared          -
  audit (desk.go:48)         -       -                      case 1                 -

  announce (desk.go:10) moves to the method announce
  rebook (desk.go:23) moves to the method rebook; case 2 can never run, and is dropped
  compensation (desk.go:34) moves to the method compensation
  audit (desk.go:48) stays: defer would act on the method, and not on the function (desk.go:50)

Nothing was written. --write would rewrite desk.go, disruption.go.
```

A dash means that no case runs. Each function keeps its signature and its code for nil, and calls a
new unexported method. That is added to the interface and written below each type, so the compiler
lists what a new kind of disruption has to do.

```go
func announce(flight string, d Disruption) string {
	if d == nil {
		return flight + " is on time"
	}
	return d.announce(flight)
}

func (d Delay) announce(flight string) string {
	return fmt.Sprintf("%s is %v late", flight, d.By)
}
```

- `--only FUNCTION` moves just that function's switches. Name a method as `Type.Method`, and repeat
  the option for more.
- `--trust-importers` is for a library that exports its family. Another package could embed one of
  its types, so its switches stay unless you promise that importers pass in only the grid's types.
  The interface still needs an unexported method.

It exits with 0 even if some switches stay, with 1 for a failure, and with 2 for a wrong option. If
a rewrite is cut short, run it again with `--write` to finish it.

## What's proved

Go finds the facts: a family's types, what each case matches, and the ways in for other types.
Given those facts:

- A move gives each type the first case that matches it, or else the default, or else nothing. nil
  gets only `case nil` or the default.
- No switch moves if Go found a way in for another type, apart from embedding when you pass
  `--trust-importers`.
- Whatever replaces a source file is that file's text in a package that Go's type check has
  accepted. None is replaced without `--write`.

## What's only tested, or checked as it runs

All the Go code is only tested: finding the facts, writing the methods from the moves, and running
the type check. test/differential.py rewrites random programs, and checks that each prints the same
afterward. The grid, that suitable switches do move, and recovery from a kill, a full disk or a power
cut are only tested too. Each run checks that the package's variables are initialized in the same
order, and that no file has changed since it was read.

It can't see what reflection or `unsafe` puts in an interface, apart from a pointer that's handed
over as to `errors.As`. Stack traces and `runtime.Caller` will show the new methods.
