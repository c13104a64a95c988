// Switches that stay because of a type: in a clause, in a signature or in another build.
import server/scenarios
import /src/main { printed, with_files }
import ./samples { program, ranking }

with scenarios

test "a shared case that declares a type stays, and one type's own case moves" {
  code = `
    package main

    var seen = map[any]bool{}

    func notify(e Event, flight string) {
      switch e.(type) {
      case Delay, Cancel:
        type key struct{ flight string }
        if !seen[key{flight}] {
          seen[key{flight}] = true
          println("voucher for", flight)
        }
      }
    }

    func record(e Event) {
      switch v := e.(type) {
      case Delay:
        type row struct{ late int }
        seen[row{v.Minutes}] = true
      }
    }

    func main() {
      notify(Delay{}, "BA1")
      notify(Cancel{}, "BA1")
      record(Delay{5})
    }
    `
  with_files(program(code), () => {
    expect printed("ops --write") == `
      Event (ev.go:3): 2 types, 2 switches

                             Delay          Cancel         nil
        notify (main.go:6)   case 1 shared  case 1 shared  -
        record (main.go:17)  case 1         -              -

        notify (main.go:6) stays: key wouldn't be the same type afterward (main.go:8)
        record (main.go:17) moves to the method record

      Rewrote ev.go, main.go.
      `
  })
}

test "a type that's declared in a default, or in generic code, keeps its switch" {
  code = `
    package main

    var seen = map[any]bool{}

    func count(e Event) {
      switch e.(type) {
      case Delay:
      default:
        type other struct{}
        seen[other{}] = true
      }
    }

    func mark[T any](e Event) {
      switch e.(type) {
      case Delay:
        type key struct{}
        seen[key{}] = true
      }
    }

    func main() {
      count(Cancel{})
      count(nil)
      mark[int](Delay{})
      mark[string](Delay{})
      mark[bool](Delay{})
      println(len(seen))
    }
    `
  with_files(program(code), () => {
    expect printed("ops --write") == `
      Event (ev.go:3): 2 types, 2 switches

                           Delay   Cancel   nil
        count (main.go:6)  case 1  default  default
        mark (main.go:15)  case 1  -        -

        count (main.go:6) stays: other wouldn't be the same type afterward (main.go:9)
        mark (main.go:15) stays: key wouldn't be the same type afterward (main.go:17)
      `
  })
}

test "a switch stays if its method would take an unnamed interface that embeds the family" {
  code = `
    package main

    func (d Delay) Late() int { return d.Minutes }

    func cost(e, prior Event) int {
      if p, ok := prior.(interface {
        Event
        Late() int
      }); ok {
        switch e.(type) {
        case Cancel:
          return p.Late()
        }
      }
      return 0
    }

    func code(e Event) string {
      switch e.(type) {
      case Delay:
        return "DL"
      default:
        return "XX"
      }
    }

    func main() { println(cost(Cancel{}, Delay{5}), code(Delay{})) }
    `
  with_files(program(code), () => {
    expect printed("ops --write") == `
      Event (ev.go:3): 2 types, 2 switches

                           Delay   Cancel   nil
        cost (main.go:10)  -       case 1   -
        code (main.go:19)  case 1  default  default

        cost (main.go:10) stays: interface{Late() int; Event} is a type that a method's signature couldn't name (main.go:12)
        code (main.go:19) moves to the method code

      Rewrote ev.go, main.go.
      `
  })
}

test "a switch stays if its counter is a stub in the usual build, and the others move" {
  code = `
    package main

    func delays(events []Event) int {
      var s stats
      for _, e := range events {
        switch e.(type) {
        case Delay:
          s.count()
        }
      }
      return s.total()
    }

    func cancels(events []Event) int {
      n := 0
      for _, e := range events {
        switch e.(type) {
        case Cancel:
          n++
        }
      }
      return n
    }

    func main() {
      events := []Event{Delay{}, Cancel{}, Delay{}}
      println(delays(events), cancels(events))
    }
    `
  off = `
    //go:build !debug

    package main

    type stats struct{}

    func (stats) count()     {}
    func (stats) total() int { return 0 }
    `
  on = `
    //go:build debug

    package main

    type stats struct{ n int }

    func (s *stats) count()     { s.n++ }
    func (s *stats) total() int { return s.n }
    `
  with_files(program(code) + [("ops/off.go", off), ("ops/on.go", on)], () => {
    expect printed("ops --write") == `
      Event (ev.go:3): 2 types, 2 switches

                              Delay   Cancel  nil
        delays (main.go:6)    case 1  -       -
        cancels (main.go:17)  -       case 1  -

        delays (main.go:6) stays: s doesn't have the same type in every build (main.go:8)
        cancels (main.go:17) moves to the method cancels

      Rewrote ev.go, main.go.
      `
  })
}

test "a switch stays if its counts are a map in one build and an array in another" {
  code = `
    package main

    func tally(e Event) int {
      c := counts{}
      switch e.(type) {
      case Delay:
        c[0]++
      }
      return c[0]
    }

    func main() { println(tally(Delay{}), tally(Cancel{})) }
    `
  off = `
    //go:build !debug

    package main

    type counts map[int]int
    `
  on = `
    //go:build debug

    package main

    type counts [2]int
    `
  with_files(program(code) + [("ops/off.go", off), ("ops/on.go", on)], () => {
    expect printed("ops --write") == `
      Event (ev.go:3): 2 types, 1 switch

                           Delay   Cancel  nil
        tally (main.go:5)  case 1  -       -

        tally (main.go:5) stays: c doesn't have the same type in every build (main.go:7)
      `
  })
}

test "a type that only another platform has keeps its family's switches" {
  storm = "package main\n\ntype Storm struct\{ Delay }\n"
  with_files(program(ranking) + [("ops/storm_plan9.go", storm)], () => {
    expect printed(each("ops --write", "ops --whole-module --write")) == `
      Event (ev.go:3): 2 types, 1 switch

                          Delay   Cancel  nil
        rank (main.go:4)  case 1  -       -

        rank (main.go:4) stays: storm_plan9.go isn't built on this platform, so it could add a type to the family unseen (ev.go:3)
      `
  })
}
