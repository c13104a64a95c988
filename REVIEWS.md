# Reviews

## 2027-01-09, at 591b318

I compared what about 35 small programs print, or whether they build, before and after `--write`. I
previewed the 127 packages of Go's own source that have a type switch, and gave four of the drawing
scripts seeds 500 to 515. I tried odd values of `--name`, links, a BOM with CRLF, a file cut short, a
kill and an edit during a rewrite, five runs at once, and a module of 330,000 lines. Nothing panicked,
and writing, recovery and the reading of options held up.

Unless they say otherwise, the cases are in package main of the module `m`, with this in ev.go and the
rest in main.go. The command is `transpose . --write`, and it exits with 0 and no warning.

```go
type Event interface{ isEvent() }
type Delay struct{ N int }
type Cancel struct{}

func (Delay) isEvent()  {}
func (Cancel) isEvent() {}
```

### Bugs, worst first

**1. A type that's declared inside a shared case or a default becomes several types.**

```go
var seen = map[any]bool{}

func notify(e Event, flight string) {
	switch e.(type) {
	case Delay, Cancel:
		type key struct{ flight string }
		if !seen[key{flight}] {
			seen[key{flight}] = true
			fmt.Println("voucher for", flight)
		}
	}
}

func main() { notify(Delay{}, "BA1"); notify(Cancel{}, "BA1") }
```

It should still print one voucher (NOTES.md, rule 6), and NOTES.md says that a switch stays if a clause
uses a local type. The switch moves, and the program prints two. With
`default: type entry struct{ e Event }; last.Store(entry{e})` and an `atomic.Value`, the new program
panics. The reverse happens too: in `func show[T any](e Event)`, a `key` declared in `case Delay:` is
one type for `show[int]` and another for `show[string]`, and after the move they share one.

**2. With `--name`, a switch moves though an outside type reaches it.**

```go
// dep/dep.go
type disc struct{}

func (disc) Area() float64 { return 3 }
func (disc) Name() string  { return "dep's own name" }

func New() interface{ Area() float64; Name() string } { return disc{} }

// main.go, with no ev.go
type Shape interface{ Area() float64 }
type Square struct{}

func (Square) Area() float64 { return 1 }

func label(s Shape) string {
	switch s.(type) {
	case Square:
		return "square"
	default:
		return "unknown"
	}
}

func main() { println(label(Square{}), label(dep.New())) }
```

Pass `--name label=Name`, with or without `--whole-module`. The switch should stay (SPEC.md, and rules
3 and 6), as it does without `--name`. It moves, and `square unknown` becomes `square dep's own name`.

**3. The comments on an import that loses its last use are deleted, even a directive.**

```go
package main

//go:generate echo generated
import "fmt"

func show(e Event) {
	switch e.(type) {
	case Delay:
		fmt.Println("late")
	}
}

func main() { show(Delay{}); show(Cancel{}) }
```

NOTES.md says that comments are kept, apart from those of a case that can never run. Afterward the
`//go:generate` line is in neither file, and `go generate` does nothing. In an import group, both
`// TODO: switch to slog` above `"log"` and `// keep stderr` beside it are lost. So is the comment in
`switch e.(type) { // keep in step with the wire format`, if the first case can never run.

**4. `--whole-module` misses an importer that imports the folder through a link.**

Put the family in ops/ as `package ops`, with a `Show(e Event) string` that returns "late" for
`case Delay` and "other" after the switch. Run `ln -s ops lnk`. main.go imports `m/lnk`, declares
`type mine struct{ ops.Delay }`, and prints `ops.Show(mine{})`. After
`transpose ops --whole-module --write` it should still print `other` (rules 8 and 9). The switch moves,
and it prints `late`. If it imports `m/ops`, the switch rightly stays.

**5. A move breaks the build for 32-bit platforms.**

```go
const wordBits = 32 << (^uint(0) >> 63)

func show(e Event) int {
	var bits [wordBits]bool
	switch e.(type) {
	case Delay:
		bits[0] = true
	}
	return len(bits)
}

func main() { show(Delay{}); show(Cancel{}) }
```

NOTES.md says that a switch stays if a variable that a clause uses has another type on another
platform. No import is involved, so this isn't the gap that README.md names. The switch moves, and
`GOARCH=386 go build`, which passed, fails: `cannot use &bits (value of type *[32]bool) as *[64]bool`.

**6. One line in an importer turns 3 seconds into nearly 3 minutes.**

ops has `type Event interface{ Kind() string }`, 60 types, and 100 functions that each switch over all
of them. The packages p000 to p299 import it, and have 1,100 lines each. The preview
`transpose ops --whole-module` takes 3 s. Add a package web, with
`type kinded interface{ Kind() string }` and `func Show(k kinded) int { return ops.Op0(k) }`. It should
take seconds to say that this line keeps every switch. It takes 165 s, or 55 s with 50 switches and 200
importers, and then gives that reason once for each switch.

### Known gaps that can hurt, for the owner to decide

README.md or NOTES.md names each of these. In each, the switch moved without a warning.

- **Programs that `--whole-module` skips.** Bug 4's main.go, importing `m/ops`, goes from `other` to
  `late` if it's in a nested module with a `replace`, in another module of a go.work, in `_examples/a`,
  or in `cmd/vendor`. The last is a package that `go list ./...` does list.
- **Order of evaluation.** With `b := false` and a closure `flip` that changes it, both before the
  switch, the clause `fmt.Println(b, flip())` printed `false 0`, and then `true 0`. Go leaves it open.
- **A type that an import gives differently on another platform.** If a clause prints `dev := st.Dev`,
  from a `syscall.Stat_t`, `GOOS=darwin go build` passes before and fails after.
- **Reflection in an imported package,** including the standard library.
  - A template that calls the switch's function through a `FuncMap`, as `{{show .}}` on `&Delay{}`,
    goes from `other` to `late`.
  - If the family is `type Payload interface{}`, `json.Unmarshal` into a struct with a `Payload` field
    worked, and now returns an error.
  - With `--whole-module --name Show=Label`, a template `{{.Label}}` in a helper package that doesn't
    import ops begins to call the new method.
- **An exported name, with `--trust-importers`.** An importer's `struct{ ops.Delay; panel }`, which got
  `Label` from a type that `panel` embeds, calls the new method after `--name Show=Label`.
- **`unsafe`.** Casting a `*interface{ isEvent() }` to `*Event` worked, and now crashes the program.

## 2027-01-09, a second look, at 3491d31

The code hasn't changed since the review above, so I looked elsewhere: files for other tags, what the
compiler refuses and go/types doesn't, shared files, and ways to name FOLDER. I also rewrote real code.

These held up:
- In a copy of Go's source, `--trust-importers --write` moved about 90 switches in 13 packages, and lost
  no comment. The nine that have tests pass `go test -short`. The rewritten compiler builds, and gave
  the same assembly for the one file that I tried.
- `--diff` takes 2 s for a file of 100,000 lines, with 200 types and 100 switches.
- Range over a function, `new(expr)`, named results with a panic, a `go 1.16` module, the order of
  initialization under a tag, file modes, and pipes, dead links and odd names around the module.

The cases use the same module, ev.go and command as above, unless they say otherwise. In bugs 1 to 7
the switch moves, and the command exits with 0 and no warning.

### Bugs, worst first

**1. A clause's change to a variable is lost in a build with other tags.**

```go
// off.go, with //go:build !debug
type stats struct{}

func (stats) count()     {}
func (stats) total() int { return 0 }

// on.go, with //go:build debug
type stats struct{ n int }

func (s *stats) count()     { s.n++ }
func (s *stats) total() int { return s.n }

// main.go
func delays(events []Event) int {
	var s stats
	for _, e := range events {
		switch e.(type) {
		case Delay:
			s.count()
		}
	}
	return s.total()
}

func main() { println(delays([]Event{Delay{}, Cancel{}, Delay{}})) }
```

`go run -tags debug .` should still print 2 (rule 6, and "a method gets a pointer to a variable if a copy
would behave differently"). It prints 0. No import is involved. The same happens to `c[0]++`, if
`type counts` is a map in the usual build and an array under a tag.

**2. It writes a package that doesn't compile, on this platform and with no tags.**

```go
func (Delay) Minutes() int { return 5 }

func cost(e, prior Event) int {
	if p, ok := prior.(interface{ Event; Minutes() int }); ok {
		switch e.(type) {
		case Cancel:
			return p.Minutes()
		}
	}
	return 0
}

func main() { println(cost(Cancel{}, Delay{})) }
```

It should still print 5, or the switch should stay (rules 4 and 6). Afterward `go run .` fails with
`ev.go:3:12: invalid recursive type: anonymous interface refers to itself`, though another preview
accepts the package. A parameter of that type does it too.

**3. A chosen name changes an import's type assertion, if the interface also has an unexported method.**

```go
// dep/dep.go
type Base struct{}

func (Base) plugin() {}

func Title(x any) string {
	if t, ok := x.(interface{ plugin(); Label() string }); ok {
		return t.Label()
	}
	return "untitled"
}

// main.go, with no ev.go
type Event interface{ isEvent() }
type Delay struct{ dep.Base }

func (Delay) isEvent() {}

func show(e Event) string {
	switch e.(type) {
	case Delay:
		return "late"
	default:
		return ""
	}
}

func main() { println(show(Delay{}), dep.Title(Delay{})) }
```

With `--name show=Label` the switch should stay, since README.md covers assertions "in anything that's
imported". It does stay if the interface has no `plugin()`. Here `late untitled` becomes `late late`, and
`--whole-module` doesn't help.

**4. The package's own reflection brings in a type unseen, if it's in a file for another build.**

```go
// off.go, with //go:build !debug
func fresh(x any) any { return x }

// on.go, with //go:build debug
func fresh(x any) any { return reflect.New(reflect.TypeOf(x)).Interface() }

// main.go
func show(e Event) string {
	switch e.(type) {
	case Delay:
		return "late"
	}
	return "other"
}

func main() { println(show(fresh(Delay{}).(Event))) }
```

A `*Delay` reaches the switch, so it should stay (rule 3). `go run -tags debug .` goes from `other` to
`late`, with or without `--whole-module`.

**5. `--whole-module` misses more importers that use another path for the folder.** Take the ops/ and
main.go of the first review's bug 4. With `transpose ops --whole-module --write`, each of these should
still print `other` (rules 8 and 9), and prints `late`:
- ops is itself a link to real/ops, and main.go imports `m/ops`, just as the command names it.
- go.mod has `require old/name v0.0.0` and `replace old/name => ./`, and main.go imports `old/name/ops`.

**6. `--whole-module` breaks a program that shares one of the folder's files through a link.**

Put ev.go in cmd/a, and run `ln -s ../a/ev.go cmd/b/ev.go`. cmd/a/main.go has `const late = "late"`, and
a switch with `case Delay: println(late)`. cmd/b/main.go has `func main() { println(Delay{}.N) }`. After
`transpose cmd/a --whole-module --write`, `go build ./...` should still pass (rule 8). It fails with
`cmd/b/ev.go:10:10: undefined: late`.

**7. A file for another build brings in a foreign type through a generic function, and its build breaks.**

```go
// main.go, with no ev.go
type Named interface{ Name() string }
type Gate struct{}

func (Gate) Name() string { return "gate" }

func kind(n Named) string {
	switch n.(type) {
	case Gate:
		return "gate"
	}
	return "other"
}

func report[T Named](x T) { println(kind(x)) }
func main()               { report(Gate{}) }

// debug.go, with //go:build debug
func init() { report(os.Stdout) }
```

The switch should stay (rule 3), as it does with `--whole-module`. Afterward `go run -tags debug .`
fails: `*os.File` `does not satisfy Named (missing method kind)`.

**8. Two small ones, with the options.**
- With `var a, b = func(e Event) {…}, func(e Event) {…}` and a switch in each, `--only a` should move
  just a's. It moves both. `--only b` and `--name b=Foo` fail, saying that b has no type switch.
- `transpose ops/.` should do what `transpose ops` does. It fails with "an invalid path".

### Known gaps that can hurt, for the owner to decide

In each, the switch moved without a warning. README.md names the first three.

- **An import that differs by tags changes the answer, and not just the build.** Move bug 1's `stats` to
  a package of the same module. The count is lost in the same way, even with `--whole-module`.
- **A package that only another build imports isn't searched for a chosen name.** A `debug` file's
  `func trace(x any)` calls `Flush` if x is an `http.Flusher`, and no other file imports net/http. After
  `--name finish=Flush`, `trace(Delay{})` runs finish's clause, so a voucher is sent twice. If the file
  spells out `interface{ Flush() }`, the switch rightly stays. NOTES.md reads as if both would.
- **A caller's line in a log.** `log.Output(2, …)` in a clause gave the line of the function's caller,
  and now gives a line in the function itself.
- **A move can add an allocation,** which no page mentions. A loop with `case Delay: n += v.N` had none,
  and now has one per call of its function. So a `testing.AllocsPerRun` test that passed now fails after
  `--whole-module --write`, which rule 8 rules out as it's worded.
