// The grid, the verdicts below it, --only and --diff.
import server/scenarios { read_file, run_command }
import /src/fixtures
import /src/main { in_folder, printed, refusal, with_files }
import ./samples { events, program }

with scenarios

const exported = `
  package ops

  type Disruption interface{ isDisruption() }
  type Delay struct{}

  func (Delay) isDisruption() {}
  func Late(d Disruption) bool { switch d.(type) { case Delay: return true; default: return false } }
  func Log(d Disruption) { switch d.(type) { case Delay: println("late") } }
  func Kind(x any) { switch x.(type) { case int: } }
  `

test "the grid comes with a verdict on each switch" {
  with_files([("ops/ops.go", exported)], () => {
    expect run_command("ops --trust-importers --only Log").stdout.trim_end() == `
      Disruption (ops.go:3): 1 type, 2 switches

                         Delay   nil
        Late (ops.go:7)  case 1  default
        Log (ops.go:8)   case 1  -

        Late (ops.go:7) stays: --only doesn't name it
        Log (ops.go:8) moves to the method log

      Other switches

        Kind (ops.go:9) stays: any isn't a plain interface of this package, so outside types could reach the switch (ops.go:9)

      Nothing was written. --write would rewrite ops.go.
      `
    expect run_command("ops").stdout.contains(
      "All of them stay: Disruption is visible to other packages, so outside types could embed it"
    )
    expect run_command("ops --only Lgo") == refusal("--only names Lgo, which has no type switch")
  })
}

test "each switch that stays is given its own reason" {
  code = `
    package main

    func audit(e Event) {
      switch e.(type) {
      case Cancel:
        defer println("done")
      }
    }

    func fee(e Event) int {
      const flat = 250
      switch e.(type) {
      case Cancel:
        return flat
      }
      return 0
    }

    func pair(a, b Event) {
      switch a.(type) {
      case Delay:
        switch b.(type) {
        case Cancel:
          println("both")
        }
      }
    }

    func note(x any) {
      switch x.(type) {
      case Delay:
      }
    }

    func main() {}
    `
  with_files(program(code), () => {
    expect printed("ops") == `
      Event (ev.go:3): 2 types, 4 switches

                           Delay   Cancel  nil
        audit (main.go:4)  -       case 1  -
        fee (main.go:12)   -       case 1  -
        pair (main.go:20)  case 1  -       -
        pair (main.go:22)  -       case 1  -

        audit (main.go:4) stays: defer would act on the method, and not on the function (main.go:6)
        fee (main.go:12) stays: flat can only be named inside the function (main.go:14)
        pair (main.go:20) moves to the method pair
        pair (main.go:22) stays: it's inside a switch that moves, so run this again afterward

      Other switches

        note (main.go:30) stays: any isn't a plain interface of this package, so outside types could reach the switch (main.go:30)

      Nothing was written. --write would rewrite ev.go, main.go.
      `
  })
}

test "a case that can never run isn't dropped in silence" {
  code = `func f(d disruption) { switch d.(type) { default: case any: case delay: case nil: } }`
  with_files(in_folder("ops", fixtures.files_with(code)), () => {
    expect run_command("ops").stdout.contains(
      "method f; the default can never run, and is dropped; case 2 can never run, and is dropped\n"
    )
  })
}

test "--only may be repeated, and a move that it names can still be given up" {
  code = `
    package main

    var first = cost(Delay{})
    var rate = len(make([]int, 7))

    func cost(e Event) int {
      switch e.(type) {
      case Delay:
        return rate
      }
      return 0
    }

    func log(e Event) {
      switch e.(type) {
      case Cancel:
        println("cancelled")
      }
    }

    func skip(e Event) {
      switch e.(type) {
      case nil:
        println("none")
      }
    }

    func main() { println(first) }
    `
  with_files(program(code), () => {
    expect printed("ops --only cost --only log --write") == `
      Event (ev.go:3): 2 types, 3 switches

                           Delay   Cancel  nil
        cost (main.go:7)   case 1  -       -
        log (main.go:15)   -       case 1  -
        skip (main.go:22)  -       -       case 1

        cost (main.go:7) stays: the package's variables would be initialized in another order
        log (main.go:15) moves to the method log
        skip (main.go:22) stays: --only doesn't name it

      Rewrote ev.go, main.go.
      `
  })
}

test "--diff shows the changes, and makes none" {
  with_files([("ops/ops.go", exported), ("ops/other.go", "package   ops")], () => {
    shown = run_command("ops --trust-importers --diff").stdout
    expect shown.contains("\n--- ops.go\n+++ ops.go\n@@") and not shown.contains("other.go")
    expect shown.contains("\n+func (Delay) late() bool \{\n+\treturn true\n+}\n")
    expect read_file("ops/ops.go") == exported
  })
}

test "--diff shows where the comments of an import, a heading and a dropped case go" {
  code = `
    package main

    import (
      // Only size needs this.
      "unsafe" // for Sizeof
    )

    func size(e Event) uintptr {
      switch v := e.(type) { // in bytes
      // Nothing has this method.
      case interface{ retired() }:
        return 1
      // The usual kind.
      case Delay:
        return unsafe.Sizeof(v) // one word
      default:
        return 0
      }
    }

    func main() { println(size(Delay{})) }
    `
  with_files(program(code.replace("  ", "\t") + "\n") + [("ops/ev.go", "{events}\n")], () => {
    expect printed("ops --diff").replace("\t", "  ").replace("\n \n", "\n\n") == `
      Event (ev.go:3): 2 types, 1 switch

                          Delay   Cancel   nil
        size (main.go:9)  case 2  default  default

        size (main.go:9) moves to the method size; case 1 can never run, and is dropped

      --- ev.go
      +++ ev.go
      @@ -1,8 +1,23 @@
       package main

      -type Event interface{ isEvent() }
      +import "unsafe"
      +
      +type Event interface {
      +  isEvent()
      +  size() uintptr
      +}
       type Delay struct{ Minutes int }
      +
      +// The usual kind.
      +func (v Delay) size() uintptr {
      +  return unsafe.Sizeof(v) // one word
      +}
      +
       type Cancel struct{}

      +func (Cancel) size() uintptr {
      +  return 0
      +}
      +
       func (Delay) isEvent()  {}
       func (Cancel) isEvent() {}

      --- main.go
      +++ main.go
      @@ -1,21 +1,14 @@
       package main

      -import (
      -  // Only size needs this.
      -  "unsafe" // for Sizeof
      -)
      +// Only size needs this.
      +// for Sizeof

       func size(e Event) uintptr {
      -  switch v := e.(type) { // in bytes
      -  // Nothing has this method.
      -  case interface{ retired() }:
      -    return 1
      -  // The usual kind.
      -  case Delay:
      -    return unsafe.Sizeof(v) // one word
      -  default:
      +  // in bytes
      +  if e == nil {
           return 0
         }
      +  return e.size()
       }

       func main() { println(size(Delay{})) }

      Nothing was written. --write would rewrite ev.go, main.go.
      `
  })
}
