# Reviews

## 2027-01-09, at 591b318

I compared what about 35 small programs print, or whether they build, before and after `--write`. I
previewed the 127 packages of Go's own source that have a type switch, and gave four of the drawing
scripts seeds 500 to 515. I tried odd values of `--name`, links, a BOM with CRLF, a file cut short, a
kill and an edit during a rewrite, five runs at once, and a module of 330,000 lines. Nothing panicked,
and writing, recovery and the reading of options held up.

Unless they say otherwise, the cases are in package main of the module `m`, with this in ev.go and the
rest in main.go. The command is `transpose . --write`, and it exits with 0 and no warning.

```go
type Event interface{ isEvent() }
type Delay struct{ N int }
type Cancel struct{}

func (Delay) isEvent()  {}
func (Cancel) isEvent() {}
```

### Bugs, worst first

**1. A type that's declared inside a shared case or a default becomes several types.**

```go
var seen = map[any]bool{}

func notify(e Event, flight string) {
	switch e.(type) {
	case Delay, Cancel:
		type key struct{ flight string }
		if !seen[key{flight}] {
			seen[key{flight}] = true
			fmt.Println("voucher for", flight)
		}
	}
}

func main() { notify(Delay{}, "BA1"); notify(Cancel{}, "BA1") }
```

It should still print one voucher (NOTES.md, rule 6), and NOTES.md says that a switch stays if a clause
uses a local type. The switch moves, and the program prints two. With
`default: type entry struct{ e Event }; last.Store(entry{e})` and an `atomic.Value`, the new program
panics. The reverse happens too: in `func show[T any](e Event)`, a `key` declared in `case Delay:` is
one type for `show[int]` and another for `show[string]`, and after the move they share one.

**2. With `--name`, a switch moves though an outside type reaches it.**

```go
// dep/dep.go
type disc struct{}

func (disc) Area() float64 { return 3 }
func (disc) Name() string  { return "dep's own name" }

func New() interface{ Area() float64; Name() string } { return disc{} }

// main.go, with no ev.go
type Shape interface{ Area() float64 }
type Square struct{}

func (Square) Area() float64 { return 1 }

func label(s Shape) string {
	switch s.(type) {
	case Square:
		return "square"
	default:
		return "unknown"
	}
}

func main() { println(label(Square{}), label(dep.New())) }
```

Pass `--name label=Name`, with or without `--whole-module`. The switch should stay (SPEC.md, and rules
3 and 6), as it does without `--name`. It moves, and `square unknown` becomes `square dep's own name`.

**3. The comments on an import that loses its last use are deleted, even a directive.**

```go
package main

//go:generate echo generated
import "fmt"

func show(e Event) {
	switch e.(type) {
	case Delay:
		fmt.Println("late")
	}
}

func main() { show(Delay{}); show(Cancel{}) }
```

NOTES.md says that comments are kept, apart from those of a case that can never run. Afterward the
`//go:generate` line is in neither file, and `go generate` does nothing. In an import group, both
`// TODO: switch to slog` above `"log"` and `// keep stderr` beside it are lost. So is the comment in
`switch e.(type) { // keep in step with the wire format`, if the first case can never run.

**4. `--whole-module` misses an importer that imports the folder through a link.**

Put the family in ops/ as `package ops`, with a `Show(e Event) string` that returns "late" for
`case Delay` and "other" after the switch. Run `ln -s ops lnk`. main.go imports `m/lnk`, declares
`type mine struct{ ops.Delay }`, and prints `ops.Show(mine{})`. After
`transpose ops --whole-module --write` it should still print `other` (rules 8 and 9). The switch moves,
and it prints `late`. If it imports `m/ops`, the switch rightly stays.

**5. A move breaks the build for 32-bit platforms.**

```go
const wordBits = 32 << (^uint(0) >> 63)

func show(e Event) int {
	var bits [wordBits]bool
	switch e.(type) {
	case Delay:
		bits[0] = true
	}
	return len(bits)
}

func main() { show(Delay{}); show(Cancel{}) }
```

NOTES.md says that a switch stays if a variable that a clause uses has another type on another
platform. No import is involved, so this isn't the gap that README.md names. The switch moves, and
`GOARCH=386 go build`, which passed, fails: `cannot use &bits (value of type *[32]bool) as *[64]bool`.

**6. One line in an importer turns 3 seconds into nearly 3 minutes.**

ops has `type Event interface{ Kind() string }`, 60 types, and 100 functions that each switch over all
of them. The packages p000 to p299 import it, and have 1,100 lines each. The preview
`transpose ops --whole-module` takes 3 s. Add a package web, with
`type kinded interface{ Kind() string }` and `func Show(k kinded) int { return ops.Op0(k) }`. It should
take seconds to say that this line keeps every switch. It takes 165 s, or 55 s with 50 switches and 200
importers, and then gives that reason once for each switch.

### Known gaps that can hurt, for the owner to decide

README.md or NOTES.md names each of these. In each, the switch moved without a warning.

- **Programs that `--whole-module` skips.** Bug 4's main.go, importing `m/ops`, goes from `other` to
  `late` if it's in a nested module with a `replace`, in another module of a go.work, in `_examples/a`,
  or in `cmd/vendor`. The last is a package that `go list ./...` does list.
- **Order of evaluation.** With `b := false` and a closure `flip` that changes it, both before the
  switch, the clause `fmt.Println(b, flip())` printed `false 0`, and then `true 0`. Go leaves it open.
- **A type that an import gives differently on another platform.** If a clause prints `dev := st.Dev`,
  from a `syscall.Stat_t`, `GOOS=darwin go build` passes before and fails after.
- **Reflection in an imported package,** including the standard library.
  - A template that calls the switch's function through a `FuncMap`, as `{{show .}}` on `&Delay{}`,
    goes from `other` to `late`.
  - If the family is `type Payload interface{}`, `json.Unmarshal` into a struct with a `Payload` field
    worked, and now returns an error.
  - With `--whole-module --name Show=Label`, a template `{{.Label}}` in a helper package that doesn't
    import ops begins to call the new method.
- **An exported name, with `--trust-importers`.** An importer's `struct{ ops.Delay; panel }`, which got
  `Label` from a type that `panel` embeds, calls the new method after `--name Show=Label`.
- **`unsafe`.** Casting a `*interface{ isEvent() }` to `*Event` worked, and now crashes the program.
